// Numbered deals, all of which can be won.
import random
import ./cards
import ./game { Game, Move, Route, can_be_won }
import ./solver

// Short enough to read out to a friend.
const last_number = 999_999

pub type DealNumber = Int where 1 <= it <= last_number

// A numbered deal. It keeps the win that was found for it, so that its opening always has a tip.
pub type Deal {
  pub readonly number: DealNumber,
  pub readonly opening: Game,
  pub readonly win: List<Move>,
}
  claim can_be_won(@opening)
  claim @opening == deal(@number)

// A deal is shared by all the positions that are remembered from it.
pub fn Deal.new(number: DealNumber) -> Frozen<Deal> {
  claim result.number == number

  (opening, win) = winnable_deal(number)
  Frozen.of(Deal { number, opening, win })
}

pub fn random_number() -> DealNumber { 1 + Random.below(last_number) }

// The same number always gives the same deal.
pub fn deal(number: DealNumber) -> Game {
  claim can_be_won(result) and solver.is_solved(result)
  claim result.stock.size == 28 and result.filed.is_empty()
  claim result.cutoff == 1950 and result.holds_left == 3

  winnable_deal(number).0
}

// Shuffles until the solver finds a win. Its moves are replayed under the real rules, so a mistake
// in the solver can't pass off a deal that's impossible.
fn winnable_deal(number: DealNumber) -> (Game, List<Move>) {
  claim wins(result.0, result.1) and solver.is_solved(result.0)

  var rng = random.new(number), order = cards.deck()
  loop {
    rng.shuffle(edit order)
    opening = Game.new(order)
    moves = solver.solve(opening) else continue
    if not wins(opening, moves) { panic("the solver's moves don't win") }
    return (opening, moves)
  }
}

fn wins(opening: Game, moves: [Move]) -> Bool {
  claim if result { can_be_won(opening) }

  var played = copy opening
  spec var route = Route { positions: [opening] }
  for move in moves {
    invariant game.leads(route, opening, played)

    played.play(move) catch _ { return false }
    spec route = Route { positions: route.positions + [played] }
  }

  // The positions that the replay went through are the route to the win.
  prove game.can_reach(opening, played)
  played.is_won()
}
