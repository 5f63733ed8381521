// Numbered deals, all of which can be won.
import random
import ./cards
import ./game { Game, Move }
import ./solver

// Short enough to read out to a friend.
const last_number = 999_999

pub type DealNumber = Int where 1 <= it <= last_number

pub fn random_number() -> DealNumber { 1 + Random.below(last_number) }

// The same number always gives the same deal.
pub fn deal(number: DealNumber) -> Game { winnable_deal(number).0 }

// Shuffles until the solver finds a win. Its moves are replayed under the real rules, so a mistake
// in the solver can't pass off a deal that's impossible.
fn winnable_deal(number: DealNumber) -> (Game, List<Move>) {
  claim wins(result.0, result.1)

  var rng = random.new(number), order = cards.deck()
  loop {
    invariant cards.is_whole_deck(order)

    rng.shuffle(edit order)
    opening = Game.new(order)
    moves = solver.solve(opening) else continue
    if not wins(opening, moves) { panic("the solver's moves don't win") }
    return (opening, moves)
  }
}

fn wins(opening: Game, moves: [Move]) -> Bool {
  var played = copy opening
  for move in moves {
    played.play(move) catch _ { return false }
  }

  played.is_won()
}
