import random
import ./cards
import ./game { position, scattered, shift }

test "a game is at a dead end even if cards can still be shifted to and fro" {
  expect is_dead_end(position("51 63 | 53 66 | 56 68 | 58 61"))
  expect is_dead_end(position("51 93 63 | 56 76 83 | 53 68 | 58 61"))
}

test "a game isn't at a dead end while there's a draw, a card to dig out, or a win" {
  expect not is_dead_end(position("51 63 | 53 66 | 56 68 | 58 61", stock: "71 73 76 78"))
  expect not is_dead_end(position("51 63 | 53 73 | 56 68 | 58 61"))
  expect not is_dead_end(position("|||"))
}

// A slow model of the search. It counts the positions that shifts can reach, by trying every shift
// in each of them, and gives none if a card can be filed in any.
fn dead_end_size(start: Game) -> Int? {
  var reached: List<Game> = [start], seen = Set.of([start.columns]), done = 0
  while done < reached.size {
    current = copy reached[done]
    done += 1
    for from in 0..4 {
      if current.refusal(:file(from)) is none { return none }
      for count in 1..=current.columns[from].size {
        for to in 0..4 {
          var next = copy current
          next.play(shift(from, count, to)) catch _ { continue }
          if seen.add(next.columns) { reached.push(next) }
        }
      }
    }
  }

  reached.size
}

// Some of the deck, heaped on the columns after the last draw. About a quarter are dead ends.
fn endgame(seed: Int) -> Game {
  var rng = random.new(seed), order = cards.deck()
  rng.shuffle(edit order)
  columns = scattered(order[..12 + rng.below(29)], edit rng)
  position(columns, cutoff: 2030 + 20 * rng.below(4))
}

test "a dead end is noticed exactly when a slow model finds one" {
  var dead_ends = 0, ways_out = 0
  for seed in 0..400 {
    start = endgame(seed)
    size = dead_end_size(start)
    expect is_dead_end(start) == (size is some(positions) and positions <= 20_000)
    if size is none { ways_out += 1 } else { dead_ends += 1 }
  }

  expect dead_ends >= 50 and ways_out >= 50
}

test "a dead end of thousands of positions is noticed" {
  one_suit_moves = position("51 53 56 58 63 66 68 73 11 01 91 81 71 61 |||")
  expect dead_end_size(one_suit_moves) == 1951 and is_dead_end(one_suit_moves)
  two_suits_move = position("51 53 56 58 63 66 68 13 03 93 83 73 | 01 91 81 71 61 ||")
  expect dead_end_size(two_suits_move) == 2025 and is_dead_end(two_suits_move)
}

test "the search gives up only beyond 20,000 positions" {
  at_limit =
    position("03 23 38 98 56 08 21 51 78 53 28 73 11 | 31 16 46 | 81 06 96 | 71 36 01 76 61 86 91")
  expect dead_end_size(at_limit) == 20_000 and is_dead_end(at_limit)
  over = position(
    "83 23 66 58 03 96 38 | 08 78 28 41 88 91 11 | 71 21 68 01 61 81 18"
      + " | 56 36 06 51 93 43 13 33 46 98 76 86 48"
  )
  expect dead_end_size(over) == 20_001 and not is_dead_end(over)
}
