// Numbered deals, all of which can be won.
import random
import ./cards
import ./deep_search { deep_win }
import ./game { Game, Holds, Move, Route, can_be_won }
import ./quick_search { has_quick_win, quick_win }

// Short enough to read out to a friend.
const last_number = 999_999

// How hard to look for a win, with each number of holds, before a deal that the player named is
// refused. One such search takes about half a second and 100 MB.
const opening_positions = 200_000

pub type DealNumber = Int where 1 <= it <= last_number

// A numbered deal. It keeps the win that was found for it, so that its opening always has a tip.
pub type Deal {
  pub readonly number: DealNumber,
  pub readonly opening: Game,
  pub readonly win: List<Move>,
}
  claim can_be_won(@opening)
  claim @opening.filed.is_empty() and @opening.cutoff == 1950
  claim @opening.holds_left == @opening.holds_at_start

  // A number never stands for different cards.
  claim @opening.columns == deal(@number).columns and @opening.stock == deal(@number).stock

// The shuffles are chosen for three holds, and some can't be won with fewer. Returns none if no
// win is found.
pub fn Deal.find(number: DealNumber, holds: Holds) -> Frozen<Deal>? {
  claim if result is some(found) { found.number == number and found.opening.holds_left == holds }
  claim if holds == 3 { result is not none }
  claim (result is not none) == any spendable in 0..=holds {
    opening_and_win(number, spendable, opening_positions) is not none
  }

  // A hold needn't be spent, and a search with fewer may find a win that the others miss.
  for spendable in reverse 0..holds + 1 {
    if Deal.attempt(number, holds, spendable, opening_positions) is some(found) { return found }
  }

  none
}

// A deal that can be played with fewer holds is never refused with more.
pub proof fn more_holds_never_hurt(number: DealNumber, fewer: Holds, more: Holds) {
  require fewer <= more
  claim if Deal.find(number, fewer) returns some(_) and Deal.find(number, more) returns found {
    found is not none
  }
}

// Drawing another number is quicker than searching, so this goes by the quick search alone. It
// doesn't try fewer holds, so that it keeps the same win, and the same tips, as `Deal.find` would.
pub fn Deal.random(holds: Holds) -> Frozen<Deal> {
  claim result.opening.holds_left == holds

  loop {
    number = 1 + Random.below(last_number)
    if Deal.attempt(number, holds, spendable: holds, limit: 0) is some(found) { return found }
  }
}

// Looks for a win that spends at most `spendable` of the holds.
fn Deal.attempt(number: DealNumber, holds: Holds, spendable: Holds, limit: Size) -> Frozen<Deal>? {
  require spendable <= holds
  claim if result is some(found) { found.number == number and found.opening.holds_left == holds }
  claim if spendable == 3 { result is not none }
  claim (result is not none) == (opening_and_win(number, spendable, limit) is not none)

  (searched, win) = try opening_and_win(number, spendable, limit)
  opening = searched.with_holds(holds)
  if not wins(opening, win) { panic("the search's moves don't win") }
  Frozen.of(Deal { number, opening, win })
}

// Tries the dealer's own win, then the quick search, and then a search of `limit` positions.
fn opening_and_win(number: DealNumber, holds: Holds, limit: Size) -> (Game, List<Move>)? {
  (full, full_win) = winnable_deal(number)
  opening = full.with_holds(holds)
  if wins(opening, full_win) { return (opening, full_win) }
  (opening, try (quick_win(opening) else deep_win(opening, limit)))
}

// The same number always gives the same deal.
pub fn deal(number: DealNumber) -> Game {
  claim can_be_won(result) and has_quick_win(result)
  claim result.stock.size == 28 and result.filed.is_empty()
  claim result.cutoff == 1950 and result.holds_left == 3

  winnable_deal(number).0
}

// Shuffles until the search finds a win. Its moves are replayed under the real rules, so a mistake
// in the search can't pass off a deal that's impossible.
fn winnable_deal(number: DealNumber) -> (Game, List<Move>) {
  claim wins(result.0, result.1) and has_quick_win(result.0)

  var rng = random.new(number), order = cards.deck()
  loop {
    rng.shuffle(edit order)
    opening = Game.new(order)
    moves = quick_win(opening) else continue
    if not wins(opening, moves) { panic("the search's moves don't win") }
    return (opening, moves)
  }
}

fn wins(opening: Game, moves: [Move]) -> Bool {
  claim if result { can_be_won(opening) }

  var played = copy opening
  spec var route = Route { positions: [opening] }
  for move in moves {
    invariant game.leads(route, opening, played)

    played.play(move) catch _ { return false }
    spec route = Route { positions: route.positions + [played] }
  }

  // The positions that the replay went through are the route to the win.
  prove game.can_reach(opening, played)
  played.is_won()
}
