// Why `is_dead_end` is right: when its search runs out, no legal move leaves the positions that it
// has seen, and none of them has a card to file.
part of dead_ends

spec fn is_seen(position: Game, start: Game, seen: Set<List<u8>>) -> Bool {
  differs_only_in_columns(position, start) and seen.has(key_of(position))
}

spec fn stays_within(position: Game, move: Move, start: Game, seen: Set<List<u8>>) -> Bool {
  move is :shift(_) and every next: Game {
    if is_outcome(position, move, next) { is_seen(next, start, seen) }
  }
}

// Every legal move is a shift to a position that has been seen.
spec fn is_explored(position: Game, start: Game, seen: Set<List<u8>>) -> Bool {
  every move: Move {
    if is_legal(position, move) { stays_within(position, move, start, seen) }
  }
}

proof fn no_route_leaves(route: Route, start: Game, end: Game, seen: Set<List<u8>>) {
  require leads(route, start, end), is_seen(start, start, seen)
  require every position: Game {
    if is_seen(position, start, seen) { is_explored(position, start, seen) }
  }

  claim is_seen(end, start, seen)
  decreases route.positions.size

  size = route.positions.size
  if size > 1 {
    shorter = Route { positions: route.positions[..size - 1] }
    no_route_leaves(shorter, start, route.positions[size - 2], seen)
  }
}
