// Numbered deals, all of which can be won.
import random
import ./cards
import ./deep_search { deep_win }
import ./game { Game, Holds, Move, Route, can_be_won }
import ./quick_search { has_quick_win, quick_win }

// Short enough to read out to a friend.
const last_number = 999_999

// How hard to look for a win, with each number of holds, before a deal that the player named is
// refused. One such search takes about half a second and 100 MB.
const opening_positions = 200_000

pub type DealNumber = Int where 1 <= it <= last_number

// A numbered deal. It keeps the win that was found for it, so that its opening always has a tip.
pub type Deal {
  pub readonly number: DealNumber,
  pub readonly opening: Game,
  pub readonly win: List<Move>,
}
  claim can_be_won(@opening)
  claim @opening.filed.is_empty() and @opening.cutoff == 1950
  claim @opening.holds_left == @opening.holds_at_start

  // A number never stands for different cards.
  claim @opening.columns == opening_of(@number).columns
    and @opening.stock == opening_of(@number).stock

// The shuffles are chosen for three holds, and some can't be won with fewer. Returns none if no
// win is found.
pub fn Deal.find(number: DealNumber, holds: Holds) -> Frozen<Deal>? {
  claim if result is some(found) { found.number == number and found.opening.holds_left == holds }
  claim if holds == 3 { result is not none }
  claim (result is not none)
    == any fewer in 0..=holds { Shuffle.numbered(number).thorough_win(fewer) is not none }

  // A hold needn't be spent, and a search with fewer may find a win that the others miss.
  shuffle = Shuffle.numbered(number)
  for fewer in reverse 0..holds + 1 {
    if shuffle.thorough_win(fewer) is some(win) { return shuffle.to_deal(holds, win) }
  }

  none
}

// A deal that can be played with fewer holds is never refused with more.
pub proof fn more_holds_never_hurt(number: DealNumber, fewer: Holds, more: Holds) {
  require fewer <= more
  claim if Deal.find(number, fewer) returns some(_) and Deal.find(number, more) returns found {
    found is not none
  }
}

// Drawing another number is quicker than a deep search. This doesn't try fewer holds, so that it
// keeps the same win, and the same tips, as `Deal.find` would.
pub fn Deal.random(holds: Holds) -> Frozen<Deal> {
  claim result.opening.holds_left == holds

  loop {
    shuffle = Shuffle.numbered(1 + Random.below(last_number))
    if shuffle.easy_win(holds) is some(win) { return shuffle.to_deal(holds, win) }
  }
}

// The cards that a number stands for, with three holds.
pub fn opening_of(number: DealNumber) -> Game {
  claim can_be_won(result) and has_quick_win(result)
  claim result.stock.size == 28 and result.filed.is_empty()
  claim result.cutoff == 1950 and result.holds_left == 3

  Shuffle.numbered(number).opening
}

// A number's cards with three holds, and the win that they were chosen for.
type Shuffle { number: DealNumber, opening: Game, win: List<Move> }
  claim @opening.stock.size == 28 and @opening.filed.is_empty()
  claim @opening.cutoff == 1950 and @opening.holds_left == 3

// Shuffles until the quick search finds a win. Any change to how it shuffles, or to the order of
// `cards.deck`, changes the cards of numbered deals.
fn Shuffle.numbered(number: DealNumber) -> Shuffle {
  claim wins(result.opening, result.win) and has_quick_win(result.opening)

  var rng = random.new(number), order = cards.deck()
  loop {
    rng.shuffle(edit order)
    opening = Game.new(order)
    win = quick_win(opening) else continue
    if not wins(opening, win) { panic("the search's moves don't win") }
    return Shuffle { number, opening, win }
  }
}

// Tries the shuffle's own win with this many holds, and then the quick search.
fn Shuffle.easy_win(self, holds: Holds) -> List<Move>? {
  start = @opening.with_holds(holds)
  if wins(start, @win) { @win } else { quick_win(start) }
}

// Goes on to the deep search, if there's no easy win.
fn Shuffle.thorough_win(self, holds: Holds) -> List<Move>? {
  @easy_win(holds) else deep_win(@opening.with_holds(holds), opening_positions)
}

// The win is replayed under the real rules, so a mistake in a search can't pass off a deal that's
// impossible.
fn Shuffle.to_deal(self, holds: Holds, take win: List<Move>) -> Frozen<Deal> {
  proved require @opening == opening_of(@number)

  opening = @opening.with_holds(holds)
  if not wins(opening, win) { panic("the search's moves don't win") }
  Frozen.of(Deal { number: @number, opening, win })
}

fn wins(opening: Game, moves: [Move]) -> Bool {
  claim if result { can_be_won(opening) }

  var played = copy opening
  spec var route = Route { positions: [opening] }
  for move in moves {
    invariant game.leads(route, opening, played)

    played.play(move) catch _ { return false }
    spec route = Route { positions: route.positions + [played] }
  }

  // The positions that the replay went through are the route to the win.
  prove game.can_reach(opening, played)
  played.is_won()
}
