import random
import tasks
import ./cards { Card }
import ./deals
import ./game { files_the_deck, position, scattered, shift, years_of }
import ./quick_search { quick_win }
import ./tips { search_for_tip }

// A slow model of the search for a win, which tries every move in every position until one is won.
fn has_a_win(start: Game) -> Bool {
  var moves: List<Move> = [:draw, :hold]
  for from in 0..4 {
    for count in 1..=10 {
      for to in 0..4 { moves.push(shift(from, count, to)) }
    }
  }

  // These come last so that they're followed first, or it would take too long to win.
  for from in 0..4 { moves.push(:file(from)) }

  var open: List<Game> = [start], seen = Set<([List<Card>; 4], Int, Int)>()
  while open.pop() is some(current) {
    if current.filed.size == 40 { return true }
    for move in moves {
      if current.refusal(move) is not none { continue }
      var next = copy current
      next.play(move)
      if seen.add((next.columns, next.stock.size, next.cutoff)) { open.push(next) }
    }
  }

  false
}

// Some of the deck, with up to two draws to come.
fn late_game(seed: Int) -> Game {
  var rng = random.new(seed), order = cards.deck()
  rng.shuffle(edit order)
  columns = scattered(order[..12 + rng.below(12)], edit rng)
  draws = rng.below(3)
  stock = years_of(order.last_items(4 * draws))
  position(columns, stock: stock, cutoff: 2030 + 20 * (rng.below(4) - draws))
}

test "late in a game, the search finds a win exactly when a slow model does" {
  set_time_limit(120s)
  var won = 0, lost = 0
  for seed in 0..300 {
    start = late_game(seed)
    if has_a_win(start) {
      expect deep_win(start, 20_000) is some(moves) and files_the_deck(start, moves)
      won += 1
    } else {
      expect search_for_tip(start) is none
      lost += 1
    }
  }

  expect won >= 40 and lost >= 40
}

test "no win is found where a slow model finds none, though there are draws left" {
  var lost = deals.opening_of(20)
  for move in [Move.hold, :hold, :hold, shift(0, 1, 2)] { lost.play(move) }

  expect not has_a_win(lost) and search_for_tip(lost) is none
}

test "a win is found even if it takes nearly 20,000 positions" {
  set_time_limit(120s)
  start = position(
    "18 23 13 36 83 43 06 11 | 63 46 41 21 88 76 26 51 33 | 93 38 56 78 68 | 48 01 53 28",
    stock: "96 81 31 61 03 86 58 66 98 91 08 16",
    cutoff: 2030,
  )
  expect quick_win(start) is none and deep_win(start, 19_500) is none
  expect search_for_tip(start) is some(moves) and files_the_deck(start, moves)
}

// A named deal's 200,000 positions have to fit in 250 MB.
fn expect_small_search(start: Game) {
  limits = tasks.Limits { memory: 5000 * 1000 }
  expect tasks.isolated(limits: limits, () => deep_win(start, 5000)) succeeds
}

test "a search takes under 1,000 bytes for each position that it may try" (
  number: deals.DealNumber,
  holds: game.Holds,
) {
  set_time_limit(120s)
  expect_small_search(deals.opening_of(number).with_holds(holds))
}

test "a search is as small where each position has many moves" {
  (number, holds) = each((361_273, 0), (862_802, 2))
  expect_small_search(deals.opening_of(number).with_holds(holds))
}
