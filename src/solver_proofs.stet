// Why `is_dead_end` is right: when its search runs out, no legal move leaves the positions that it
// has seen, and none of them has a card to file.
part of solver

spec fn pile_key(pile: [Card]) -> [u8] { pile.map(card => card.digits) + [100] }

// What `fingerprint` returns.
spec fn key_of(position: Game) -> [u8] {
  [u8(position.holds_left)] + position.columns[..].flat_map(pile => pile_key(pile))
}

spec fn differs_only_in_columns(position: Game, start: Game) -> Bool {
  position.stock == start.stock
    and position.filed == start.filed
    and position.cutoff == start.cutoff
    and position.holds_left == start.holds_left
}

spec fn is_seen(position: Game, start: Game, seen: Set<List<u8>>) -> Bool {
  differs_only_in_columns(position, start) and seen.has(key_of(position))
}

spec fn stays_within(position: Game, move: Move, start: Game, seen: Set<List<u8>>) -> Bool {
  move is :shift(_) and every next: Game {
    if is_outcome(position, move, next) { is_seen(next, start, seen) }
  }
}

// Every legal move is a shift to a position that has been seen.
spec fn is_explored(position: Game, start: Game, seen: Set<List<u8>>) -> Bool {
  every move: Move {
    if is_legal(position, move) { stays_within(position, move, start, seen) }
  }
}

// No card's digits are 100, which ends a column, and the digits of a card in the deck give its
// suit.
proof fn pile_key_reads_back(a: [Card], b: [Card], after_a: [u8], after_b: [u8]) {
  require pile_key(a) + after_a == pile_key(b) + after_b
  require a.all(card => is_in_deck(card)), b.all(card => is_in_deck(card))
  claim a == b and after_a == after_b
}

proof fn keys_tell_positions_apart(a: Game, b: Game) {
  require differs_only_in_columns(a, b), key_of(a) == key_of(b)
  claim a == b

  x = a.columns.map(pile => pile_key(pile))
  y = b.columns.map(pile => pile_key(pile))
  prove every at in 0..4 { a.columns[at].all(card => is_in_deck(card)) }
  prove every at in 0..4 { b.columns[at].all(card => is_in_deck(card)) }
  pile_key_reads_back(a.columns[0], b.columns[0], x[1] + x[2] + x[3], y[1] + y[2] + y[3])
  pile_key_reads_back(a.columns[1], b.columns[1], x[2] + x[3], y[2] + y[3])
  pile_key_reads_back(a.columns[2], b.columns[2], x[3], y[3])
  pile_key_reads_back(a.columns[3], b.columns[3], [], [])
}

proof fn no_route_leaves(route: Route, start: Game, end: Game, seen: Set<List<u8>>) {
  require leads(route, start, end), is_seen(start, start, seen)
  require every position: Game {
    if is_seen(position, start, seen) { is_explored(position, start, seen) }
  }

  claim is_seen(end, start, seen)
  decreases route.positions.size

  size = route.positions.size
  if size > 1 {
    shorter = Route { positions: route.positions[..size - 1] }
    no_route_leaves(shorter, start, route.positions[size - 2], seen)
  }
}
