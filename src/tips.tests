import random
import ./deals { DealNumber }
import ./game { position, shift }

// Follows the tips, which have to win without passing through a position twice.
fn moves_from(start: Game, book: Book) -> List<Move> {
  var played = copy start, seen = Set<Layout>(), moves = List<Move>()
  while played.filed.size < 40 {
    expect seen.add(played.layout())
    move = book.tip(played) else panic("the tips stop short")
    played.play(move)
    moves.push(move)
  }

  moves
}

test "an opening has tips that win" (number: DealNumber) {
  var book = Book.new()
  expect book.study(deals.opening_of(number))
    and moves_from(deals.opening_of(number), book).size >= 47
}

test "a lost or a won position has no tip, however often it's studied" {
  start = position(each("51 63 | 53 66 | 56 68 | 58 61", "|||"))
  var book = Book.new()
  for _ in 0..2 { expect not book.study(start) and book.tip(start) is none }
}

test "a position has its tip whichever card was filed first" {
  var one = position("61 | 63 | 66 |"), other = copy one, book = Book.new()
  for column in [0, 1] { one.play(:file(column)) }
  for column in [1, 0] { other.play(:file(column)) }
  expect one != other and book.study(one) and book.tip(other) == :file(2)
}

test "a win that doubles back is learned without its circle" {
  start = position("61 |||")
  var book = Book.new()
  book.learn(start, [shift(0, 1, 1), shift(1, 1, 0), :file(0)])
  expect moves_from(start, book) == [:file(0)]
}

test "two wins that cross in opposite directions make no circle" {
  (left, right) = (position("61 |||"), position("| 61 ||"))
  var book = Book.new()
  book.learn(left, [shift(0, 1, 1), :file(1)])
  book.learn(position("|| 61 |"), [shift(2, 1, 1), shift(1, 1, 0), :file(0)])
  expect moves_from(left, book) == [shift(0, 1, 1), :file(1)]
    and moves_from(right, book) == [:file(1)]
}

test "a player who keeps straying from the tips leaves each earlier one as it was" {
  set_time_limit(120s)
  number = each(1..=4)
  var rng = random.new(number), played = deals.opening_of(number), book = Book.new()
  var given = List<(Game, List<Move>)>()
  while book.study(played) and given.size < 100 {
    moves = moves_from(played, book)
    given.push((played, moves))
    var strayed = copy played
    strayed.play(shift(rng.below(4), 1, rng.below(4))) catch _ {}
    if strayed != played and book.study(strayed) { played = strayed } else { played.play(moves[0]) }
  }

  expect given.size >= 47
  for (start, moves) in given { expect moves_from(start, book) == moves }
}
