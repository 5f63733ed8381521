import random
import tasks
import ./deals
import ./game { files_the_deck, position, shift, years_of }

test "it digs out a buried card" {
  start = position("51 91 61 | 53 71 | 56 63 | 58 66")
  expect solve(start) is some(moves) and files_the_deck(start, moves)
}

test "it finds nothing where no card can move" {
  expect solve(position("51 63 | 53 66 | 56 68 | 58 61")) is none
}

test "it holds the calendar back when a draw would lose" {
  // The sixties can be filed only while they're earlier than the cards beneath them.
  start = position("81 | 83 | 86 | 88", stock: "63 66 68 61")
  expect solve(start)?.first() == :hold
}

test "a game is at a dead end even if cards can still be shifted to and fro" {
  expect is_dead_end(position("51 63 | 53 66 | 56 68 | 58 61"))
  expect is_dead_end(position("51 93 63 | 56 76 83 | 53 68 | 58 61"))
}

test "a game isn't at a dead end while there's a draw, a card to dig out, or a win" {
  expect not is_dead_end(position("51 63 | 53 66 | 56 68 | 58 61", stock: "71 73 76 78"))
  expect not is_dead_end(position("51 63 | 53 73 | 56 68 | 58 61"))
  expect not is_dead_end(position("|||"))
}

// A slow model of the search. It counts the positions that shifts can reach, by trying every shift
// in each of them, and gives none if a card can be filed in any.
fn dead_end_size(start: Game) -> Int? {
  var reached: List<Game> = [start], seen = Set.of([start.columns]), done = 0
  while done < reached.size {
    current = copy reached[done]
    done += 1
    for from in 0..4 {
      if current.refusal(:file(from)) is none { return none }
      for count in 1..=current.columns[from].size {
        for to in 0..4 {
          var next = copy current
          next.play(shift(from, count, to)) catch _ { continue }
          if seen.add(next.columns) { reached.push(next) }
        }
      }
    }
  }

  reached.size
}

// Some of the deck, heaped on the columns after the last draw. About a quarter are dead ends.
fn endgame(seed: Int) -> Game {
  var rng = random.new(seed), order = cards.deck(), piles = List.filled(4, Text())
  rng.shuffle(edit order)
  for card in order[..12 + rng.below(29)] { piles[rng.below(4)] += " {card.digits}" }
  position(piles.join("|"), cutoff: 2030 + 20 * rng.below(4))
}

test "a dead end is noticed exactly when a slow model finds one" {
  var dead_ends = 0, ways_out = 0
  for seed in 0..400 {
    start = endgame(seed)
    size = dead_end_size(start)
    expect is_dead_end(start) == (size is some(positions) and positions <= 20_000)
    if size is none { ways_out += 1 } else { dead_ends += 1 }
  }

  expect dead_ends >= 50 and ways_out >= 50
}

test "a dead end of thousands of positions is noticed" {
  one_suit_moves = position("51 53 56 58 63 66 68 73 11 01 91 81 71 61 |||")
  expect dead_end_size(one_suit_moves) == 1951 and is_dead_end(one_suit_moves)
  two_suits_move = position("51 53 56 58 63 66 68 13 03 93 83 73 | 01 91 81 71 61 ||")
  expect dead_end_size(two_suits_move) == 2025 and is_dead_end(two_suits_move)
}

test "the search gives up only beyond 20,000 positions" {
  at_limit =
    position("03 23 38 98 56 08 21 51 78 53 28 73 11 | 31 16 46 | 81 06 96 | 71 36 01 76 61 86 91")
  expect dead_end_size(at_limit) == 20_000 and is_dead_end(at_limit)
  over = position(
    "83 23 66 58 03 96 38 | 08 78 28 41 88 91 11 | 71 21 68 01 61 81 18"
      + " | 56 36 06 51 93 43 13 33 46 98 76 86 48"
  )
  expect dead_end_size(over) == 20_001 and not is_dead_end(over)
}

// A slow model of the search for a win, which tries every move in every position until one is won.
fn has_a_win(start: Game) -> Bool {
  var moves: List<Move> = [:draw, :hold]
  for from in 0..4 {
    for count in 1..=10 {
      for to in 0..4 { moves.push(shift(from, count, to)) }
    }
  }

  // These come last so that they're followed first, or it would take too long to win.
  for from in 0..4 { moves.push(:file(from)) }

  var open: List<Game> = [start], seen = Set<([List<Card>; 4], Int, Int)>()
  while open.pop() is some(current) {
    if current.filed.size == 40 { return true }
    for move in moves {
      if current.refusal(move) is not none { continue }
      var next = copy current
      next.play(move)
      if seen.add((next.columns, next.stock.size, next.cutoff)) { open.push(next) }
    }
  }

  false
}

// Some of the deck, with up to two draws to come.
fn late_game(seed: Int) -> Game {
  var rng = random.new(seed), order = cards.deck(), piles = List.filled(4, Text())
  rng.shuffle(edit order)
  for card in order[..12 + rng.below(12)] { piles[rng.below(4)] += " {card.digits}" }
  draws = rng.below(3)
  stock = years_of(order.last_items(4 * draws))
  position(piles.join("|"), stock: stock, cutoff: 2030 + 20 * (rng.below(4) - draws))
}

test "late in a game, the search finds a win exactly when a slow model does" {
  set_time_limit(120s)
  var won = 0, lost = 0
  for seed in 0..300 {
    start = late_game(seed)
    if has_a_win(start) {
      expect search(start, 20_000) is some(moves) and files_the_deck(start, moves)
      won += 1
    } else {
      expect find_win(start) is none
      lost += 1
    }
  }

  expect won >= 40 and lost >= 40
}

test "no win is found where a slow model finds none, though there are draws left" {
  var lost = deals.deal(20)
  for move in [Move.hold, :hold, :hold, shift(0, 1, 2)] { lost.play(move) }

  expect not has_a_win(lost) and find_win(lost) is none
}

test "a win is found even if it takes nearly 20,000 positions" {
  set_time_limit(120s)
  start = position(
    "18 23 13 36 83 43 06 11 | 63 46 41 21 88 76 26 51 33 | 93 38 56 78 68 | 48 01 53 28",
    stock: "96 81 31 61 03 86 58 66 98 91 08 16",
    cutoff: 2030,
  )
  expect solve(start) is none and search(start, 19_500) is none
  expect find_win(start) is some(moves) and files_the_deck(start, moves)
}

// A named deal's 200,000 positions have to fit in 250 MB.
fn expect_small_search(start: Game) {
  limits = tasks.Limits { memory: 5000 * 1000 }
  expect tasks.isolated(limits: limits, () => search(start, 5000)) succeeds
}

test "a search takes under 1,000 bytes for each position that it may try" (
  number: deals.DealNumber,
  holds: game.Holds,
) {
  set_time_limit(120s)
  expect_small_search(deals.deal(number).with_holds(holds))
}

test "a search is as small where each position has many moves" {
  (number, holds) = each((361_273, 0), (862_802, 2))
  expect_small_search(deals.deal(number).with_holds(holds))
}
