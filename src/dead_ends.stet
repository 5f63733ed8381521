// The search that decides when the status line says "Stuck". No deal or tip depends on it.
part dead_ends_proofs

import ./fingerprints { differs_only_in_columns, fingerprint, key_of, keys_tell_positions_apart }
import ./game { Game, Move, Route, can_be_won, can_reach, is_legal, is_outcome, leads }
import ./moves { after, table_moves }

// This search runs after every move, so it has to be short.
const dead_end_positions = 20_000

// Whether the stock is empty, and no way of shifting the cards would let another be filed. If there
// are too many ways to try, this gives the player the benefit of the doubt.
pub fn is_dead_end(start: Game) -> Bool {
  claim if result {
    start.stock.is_empty() and every end: Game {
      if can_reach(start, end) { end.filed == start.filed }
    }
  }

  // Nobody is told to give up on a game that could still be won.
  claim if result { not can_be_won(start) }

  if start.draws_left() > 0 or start.is_won() { return false }

  // The search goes by fingerprints, so each has to stand for just one position.
  prove every other: Game {
    if differs_only_in_columns(other, start) and key_of(other) == key_of(start) { other == start }
  } by {
    keys_tell_positions_apart(other, start)
  }

  var open: List<Game> = [start], seen = Set.of([fingerprint(start)])
  while open.pop() is some(position) {
    invariant is_seen(start, start, seen)
    invariant every waiting in open { differs_only_in_columns(waiting, start) }
    invariant every other: Game {
      if is_seen(other, start, seen) { open.has(other) or is_explored(other, start, seen) }
    }

    if seen.size > dead_end_positions { return false }
    moves = table_moves(position)
    for at, move in moves {
      invariant is_seen(start, start, seen)
      invariant every waiting in open { differs_only_in_columns(waiting, start) }
      invariant every tried in moves[..at] { stays_within(position, tried, start, seen) }
      invariant every other: Game {
        if is_seen(other, start, seen) {
          other == position or open.has(other) or is_explored(other, start, seen)
        }
      }

      if move is :file(_) { return false }
      next = after(position, move)
      prove every other: Game {
        if differs_only_in_columns(other, next) and key_of(other) == key_of(next) { other == next }
      } by {
        keys_tell_positions_apart(other, next)
      }

      if seen.add(fingerprint(next)) { open.push(next) }
    }
  }

  // Nothing is open, so no route leads outside what has been seen.
  prove every end: Game {
    every route: Route {
      if leads(route, start, end) { is_seen(end, start, seen) }
    }
  } by {
    no_route_leaves(route, start, end, seen)
  }

  true
}
