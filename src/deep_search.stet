// The deep search for a win, for when the quick one finds none. It sees the stock too.
//
// No number's cards depend on it. But changing the order in which it tries positions changes some
// tips, and which named deals start with fewer than three holds.
import ./clutter { Ranked, clutter_of, is_tidier }
import ./fingerprints { fingerprint }
import ./game { Game, Move }
import ./moves { after, legal_moves }

// How a position was reached: by a move from one that has been tried. Those are numbered in order,
// from 0 for the start.
type Origin { parent: Size, move: Move }

// A position that's waiting to be tried, which is its origin's move on from `before`, or else the
// start. The candidates from one position share it, so it's dropped with the last of them.
type Candidate { before: Frozen<Game>, origin: Origin? }

fn Candidate.position(self) -> Frozen<Game> {
  if @origin is some(origin) { Frozen.of(after(@before, origin.move)) } else { @before }
}

// The positions that have the same number of draws left.
type Stage { open: Heap<Ranked<Candidate>> = Heap(), seen: Set<List<u8>> = Set() }

fn Stage.add(edit self, position: Game, before: Frozen<Game>, origin: Origin?) {
  if @seen.add(fingerprint(position)) {
    candidate = Candidate { before, origin }
    @open.push(Ranked { clutter: clutter_of(position), item: candidate }, is_tidier)
  }
}

// Returns moves that win. It gives up only after trying every move in `limit` different positions,
// or in all that there are.
pub fn deep_win(start: Game, limit: Size) -> List<Move>? {
  var stages = List.filled(start.draws_left() + 1, Stage {}), tried = List<Origin?>()
  stages[start.draws_left()].add(start, Frozen.of(start), none)
  while tried.size < limit and stages.any(stage => not stage.open.is_empty()) {
    // The stages take turns. A draw adds clutter, so with one heap it would always be put off.
    for turn in reverse 0..stages.size {
      tidiest = stages[turn].open.pop(is_tidier) else continue
      position = tidiest.item.position()
      if position.is_won() { return moves_to(tidiest.item, tried) }
      for move in legal_moves(position) {
        next = after(position, move)
        stage = next.draws_left()
        stages[stage].add(next, position, Origin { parent: tried.size, move })
      }

      tried.push(tidiest.item.origin)
    }
  }

  none
}

// Follows the origins back to the start. `tried` has the origin of each position that was tried.
fn moves_to(candidate: Candidate, tried: [Origin?]) -> List<Move> {
  var backward = List<Move>(), last = candidate.origin
  while last is some(origin) {
    backward.push(origin.move)
    last = tried[origin.parent]
  }

  backward.reversed()
}
