// What the player's actions may do to the game, which the claims in app.stet hold the code to.
part of app

spec fn costs_nothing(before: App, after: App) -> Bool {
  after.game == before.game and after.deal == before.deal and after.history == before.history
}

// The position that was left is the next one for undo, and no earlier one is forgotten.
spec fn is_remembered(before: App, after: App) -> Bool {
  after.history == before.history + [Frozen.of(Snapshot { deal: before.deal, game: before.game })]
}

spec fn is_played(before: App, move: Move, after: App) -> Bool {
  is_legal(before.game, move)
    and is_outcome(before.game, move, after.game)
    and after.deal == before.deal
    and is_remembered(before, after)
}

spec fn is_played_if_legal(before: App, move: Move, after: App) -> Bool {
  if is_legal(before.game, move) {
    is_played(before, move, after)
  } else {
    costs_nothing(before, after) and after.notice is :refused(refused, _) and refused == move
  }
}

spec fn is_true_refusal(state: App) -> Bool {
  match state.notice {
    :refused(move, reason) =>
      not is_legal(state.game, move) and game.is_true_reason(state.game, move, reason)
    :nothing_to_lift(column) => state.game.columns[column].is_empty()
    :nothing_to_file => every column in 0..4 { not is_legal(state.game, :file(column)) }
    :nothing_to_undo => state.history.is_empty()
    else => true
  }
}

spec fn can_place(position: Game, hand: Hand, count: Size, to: Column) -> Bool {
  is_legal(position, :shift(Shift { from: hand.column, count, to }))
}

// `Game.run_size` has claims of its own, which leave it just one possible answer.
spec fn holds_whole_run(state: App, column: Column) -> Bool {
  if state.hand is some(hand) {
    hand.column == column and hand.count == state.game.run_size(column)
  } else {
    state.game.columns[column].is_empty() and state.notice == :nothing_to_lift(column)
  }
}

spec fn files_leftmost(before: App, after: App) -> Bool {
  if range_list(0, 4).first_where(column => is_legal(before.game, :file(column))) is some(column) {
    is_played(before, :file(column), after)
  } else {
    costs_nothing(before, after) and after.notice is :nothing_to_file
  }
}

// That many positions have been taken off the list, and the earliest of them is on the table.
spec fn is_rewound(before: App, moves: Int, after: App) -> Bool {
  left = before.history.size - moves
  0 <= left < before.history.size
    and after.history == before.history[..left]
    and after.game == before.history[left].game
    and after.deal == before.history[left].deal
    and after.hand is none
    and after.notice is :undone
}

// The first `size` items of `history` led to this position.
spec fn comes_after(
  history: [Frozen<Snapshot>],
  size: Int,
  deal: Frozen<Deal>,
  position: Game,
) -> Bool {
  position == deal.opening
    or (history.get(size - 1) is some(before) and before.deal == deal and not before.game.is_won())
}
