// The moves that can be played in a position, and where they lead. The searches try them in the
// order that they're listed here, so changing that order changes the cards of numbered deals.
import ./game { Game, Move, Shift, column_count, is_legal, is_outcome }

pub fn after(position: Game, legal_move: Move) -> Game {
  claim is_legal(position, legal_move) and is_outcome(position, legal_move, result)

  var next = copy position
  next.play(legal_move) catch _ { panic("the move is legal") }
  next
}

// The legal move that leads from one position to the other, if there is one.
pub fn move_between(from: Game, to: Game) -> Move? {
  claim if result is some(move) {
    is_legal(from, move) and is_outcome(from, move, to)
  } else {
    not game.follows(from, to)
  }

  for move in legal_moves(from) {
    if after(from, move) == to { return move }
  }

  none
}

pub fn legal_moves(position: Game) -> List<Move> {
  claim every move: Move { result.has(move) == is_legal(position, move) }

  table_moves(position) + [Move.draw, :hold].filter(move => position.refusal(move) is none)
}

// Every legal move apart from a draw or a hold.
pub fn table_moves(position: Game) -> List<Move> {
  claim every move: Move {
    result.has(move) == (is_legal(position, move) and move is :shift(_) | :file(_))
  }

  var moves = List<Move>()
  for from in 0..column_count {
    moves.push(:file(from))
    for count in 1..position.run_size(from) + 1 {
      for to in 0..column_count {
        invariant lists_moves_before(moves, position, from, count, to)

        moves.push(:shift(Shift { from, count, to }))
      }
    }
  }

  moves.filter(move => position.refusal(move) is none)
}

// `table_moves` goes column by column, and takes a filing to come before the shifts of one card.
spec fn lists_moves_before(moves: [Move], position: Game, from: Int, count: Int, to: Int) -> Bool {
  every move: Move {
    match move {
      :file(column) => if (column, 0) < (from, count) { moves.has(move) }
      :shift(shift) => if is_legal(position, move)
          and (shift.from, shift.count, shift.to) < (from, count, to) {
        moves.has(move)
      }
      :draw | :hold => not moves.has(move)
    }
  }
}
