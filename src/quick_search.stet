// The quick search for a win, which follows just a few attempts past each draw. It sees the stock.
//
// A deal's number stands for the first shuffle that this search wins. So any change to what it
// finds, even to its limits or to how it breaks a tie, changes the cards of numbered deals.
import ./clutter { Ranked, clutter_of, is_tidier }
import ./fingerprints { fingerprint }
import ./game { Game, Move }
import ./moves { after, table_moves }

const positions_between_draws = 120
const attempts_kept_at_a_draw = 6

// A position, and the moves that led to it.
type Attempt { game: Game, moves: List<Move> }

fn ranked(take attempt: Attempt) -> Ranked<Attempt> {
  Ranked { clutter: clutter_of(attempt.game), item: attempt }
}

fn Attempt.then(self, move: Move) -> Ranked<Attempt>? {
  if @game.refusal(move) is not none { return none }
  ranked(Attempt { game: after(@game, move), moves: @moves + [move] })
}

// Returns moves that win. The search isn't complete, so none doesn't mean that there aren't any.
pub fn quick_win(start: Game) -> List<Move>? {
  var attempts: List<Ranked<Attempt>> = [ranked(Attempt { game: start, moves: [] })]
  while not attempts.is_empty() {
    tidiest = explore(attempts).sorted_by(attempt => attempt.clutter)
    if tidiest.first_where(attempt => attempt.item.game.is_won()) is some(won) {
      return won.item.moves
    }

    attempts = tidiest.first_items(attempts_kept_at_a_draw).flat_map(attempt => {
      [Move.draw, :hold].filter_map(move => attempt.item.then(move))
    })
  }

  none
}

// This is true of every deal's opening, with three holds.
pub spec fn has_quick_win(start: Game) -> Bool { quick_win(start) is not none }

// Returns positions that can be reached without drawing, following the least cluttered first.
fn explore(take starts: List<Ranked<Attempt>>) -> List<Ranked<Attempt>> {
  var open = Heap.of(starts, is_tidier), seen = Set<List<u8>>(), visited = List<Ranked<Attempt>>()
  while visited.size < positions_between_draws {
    attempt = open.pop(is_tidier) else break
    if attempt.item.game.is_won() { return [attempt] }
    for move in table_moves(attempt.item.game) {
      if attempt.item.then(move) is some(next) and seen.add(fingerprint(next.item.game)) {
        open.push(next, is_tidier)
      }
    }

    visited.push(attempt)
  }

  visited
}
