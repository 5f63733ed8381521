// A short key for a position, by which a search remembers where it has been.
import ./cards { Card, is_in_deck }
import ./game { Game }

// Tells apart the positions that arise between two draws. The cutoff follows from the holds.
pub fn fingerprint(position: Game) -> List<u8> {
  claim result == key_of(position)

  end_of_column: u8 = 100
  var bytes: List<u8> = [u8(position.holds_left)]
  for at, pile in position.columns {
    invariant bytes
      == [u8(position.holds_left)] + position.columns[..at].flat_map(done => pile_key(done))

    for card in pile { bytes.push(card.digits) }
    bytes.push(end_of_column)
  }

  bytes
}

spec fn pile_key(pile: [Card]) -> [u8] { pile.map(card => card.digits) + [100] }

// What `fingerprint` returns.
pub spec fn key_of(position: Game) -> [u8] {
  [u8(position.holds_left)] + position.columns[..].flat_map(pile => pile_key(pile))
}

pub spec fn differs_only_in_columns(position: Game, start: Game) -> Bool {
  position.stock == start.stock
    and position.filed == start.filed
    and position.cutoff == start.cutoff
    and position.holds_left == start.holds_left
}

// No card's digits are 100, which ends a column, and the digits of a card in the deck give its
// suit.
proof fn pile_key_reads_back(a: [Card], b: [Card], after_a: [u8], after_b: [u8]) {
  require pile_key(a) + after_a == pile_key(b) + after_b
  require a.all(card => is_in_deck(card)), b.all(card => is_in_deck(card))
  claim a == b and after_a == after_b
}

pub proof fn keys_tell_positions_apart(a: Game, b: Game) {
  require differs_only_in_columns(a, b), key_of(a) == key_of(b)
  claim a == b

  x = a.columns.map(pile => pile_key(pile))
  y = b.columns.map(pile => pile_key(pile))
  prove every at in 0..4 { a.columns[at].all(card => is_in_deck(card)) }
  prove every at in 0..4 { b.columns[at].all(card => is_in_deck(card)) }
  pile_key_reads_back(a.columns[0], b.columns[0], x[1] + x[2] + x[3], y[1] + y[2] + y[3])
  pile_key_reads_back(a.columns[1], b.columns[1], x[2] + x[3], y[2] + y[3])
  pile_key_reads_back(a.columns[2], b.columns[2], x[3], y[3])
  pile_key_reads_back(a.columns[3], b.columns[3], [], [])
}
