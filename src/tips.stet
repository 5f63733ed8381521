// The wins that have been found in one deal. Tips are read from these, since a fresh search after
// each move could miss the win, or lead back to where the player has just been.
part tips_proofs

import ./cards { is_whole_deck }
import ./deep_search { deep_win }
import ./game { Game, Layout, Move, Route, is_legal, is_outcome }
import ./moves { after, move_between }
import ./quick_search { has_quick_win, quick_win }

// The way back may try this many for each move that it looks through, in a fifth of a second.
const tip_positions = 20_000

pub fn search_for_tip(start: Game) -> List<Move>? {
  claim if has_quick_win(start) { result is not none }

  quick_win(start) else deep_win(start, tip_positions)
}

data Step { move: Move, moves_to_win: Int }

pub type Book {
  steps: Map<Layout, Step> = Map(),
  // Where a search has found no win, so that the way back can go on from the position before.
  // This goes by Game, and not by Layout, for the claim below: a search is given a Game, and it
  // isn't proved to ignore the order of the filed cards.
  pub readonly given_up: Set<Game> = Set(),
  // Where the player has been given a tip or the way back.
  pub readonly answered: Set<Layout> = Set(),
}
  // Each tip is a legal move, which wins or leads to a tip that's one move nearer to a win.
  claim every position: Game { is_sound(@steps, position) }

  claim every position: Game {
    if @given_up.has(position) {
      search_for_tip(position) is none and not has_quick_win(position)
    }
  }

  // A tip is never lost or changed.
  claim every method { keeps_tips(old self, self) }

pub fn Book.new() -> Book { Book {} }

pub fn Book.tip(self, position: Game) -> Move? { @steps.get(position.layout())?.move }

pub fn Book.count_answer(edit self, position: Game) { @answered.add(position.layout()) }

// Looks for a win, unless one is known already. Returns whether this position now has a tip.
pub fn Book.study(edit self, position: Game) -> Bool {
  claim result == (@tip(position) is not none) and identical(@answered, old @answered)
  claim if search_for_tip(position) is not none { result or position.is_won() }
  claim if has_quick_win(position) { result or position.is_won() }

  if @tip(position) is none and not @given_up.has(position) {
    if search_for_tip(position) is some(moves) {
      @learn(position, moves)
    } else {
      @given_up.add(position)
    }
  }

  @tip(position) is not none
}

// Replays a win under the real rules, and then records it from its end. A position that has a tip
// keeps it, so tips can't lead in a circle.
pub fn Book.learn(edit self, start: Game, moves: [Move]) {
  claim @tip(start) is not none or start.is_won()
  claim identical(@answered, old @answered)

  var route: List<Game> = [start]
  for at, move in moves {
    invariant route.size == at + 1 and route[0] == start
    invariant every done in 0..at {
      is_legal(route[done], moves[done]) and is_outcome(route[done], moves[done], route[done + 1])
    }

    route.push(after(route[at], move))
  }

  if not route[moves.size].is_won() { panic("the search's moves don't win") }

  var moves_to_win = 0
  for at, move in reverse moves {
    invariant every position: Game { is_sound(@steps, position) }
    invariant wins_in(@steps, route[at], moves_to_win) and keeps_steps(old @steps, @steps)

    step = Step { move, moves_to_win: moves_to_win + 1 }
    spec before = @steps
    moves_to_win = @steps.get_or_insert(route[at].layout(), step).moves_to_win
    prove every position: Game { is_sound(@steps, position) } by {
      stays_sound(before, @steps, route[at], step, route[at + 1], position)
    }
  }
}

// Gives `from` a tip if one legal move leads to `to`, which has one. Returns whether there's such a
// move.
pub fn Book.connect(edit self, from: Game, to: Game) -> Bool {
  proved require @tip(to) is not none
  claim result == game.follows(from, to) and identical(@answered, old @answered)
  claim if result { @tip(from) is not none } else { identical(self, old self) }

  move = move_between(from, to) else return false
  onward = @steps.get(to.layout()) else panic("it has a tip")
  step = Step { move, moves_to_win: onward.moves_to_win + 1 }
  spec before = @steps
  _ = @steps.get_or_insert(from.layout(), step)
  prove every position: Game { is_sound(@steps, position) } by {
    stays_sound(before, @steps, from, step, to, position)
  }

  true
}
