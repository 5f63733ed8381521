// What the player's actions may do to the game, which the claims in app.stet hold the code to.
part of app

spec fn costs_nothing(before: App, after: App) -> Bool {
  after.game == before.game and after.deal == before.deal and after.history == before.history
}

// The position that was left is the next one for undo, and no earlier one is forgotten.
spec fn is_remembered(before: App, after: App) -> Bool {
  after.history == before.history + [Frozen.of(Snapshot { deal: before.deal, game: before.game })]
}

spec fn is_played(before: App, move: Move, after: App) -> Bool {
  is_legal(before.game, move)
    and is_outcome(before.game, move, after.game)
    and after.deal == before.deal
    and is_remembered(before, after)
}

spec fn is_played_if_legal(before: App, move: Move, after: App) -> Bool {
  if is_legal(before.game, move) {
    is_played(before, move, after)
  } else {
    costs_nothing(before, after) and after.notice is :refused(refused, _) and refused == move
  }
}

spec fn is_true_refusal(state: App) -> Bool {
  match state.notice {
    :refused(move, reason) =>
      not is_legal(state.game, move) and game.is_true_reason(state.game, move, reason)
    :nothing_to_file => every column in 0..4 { not is_legal(state.game, :file(column)) }
    :nothing_to_undo => state.history.is_empty()
    else => true
  }
}

spec fn can_place(position: Game, hand: Hand, count: Size, to: Column) -> Bool {
  is_legal(position, :shift(Shift { from: hand.column, count, to }))
}

// `Game.run_size` has claims of its own, which leave it just one possible answer.
spec fn holds_whole_run(state: App, column: Column) -> Bool {
  if state.hand is some(hand) {
    hand.column == column and hand.count == state.game.run_size(column)
  } else {
    state.game.columns[column].is_empty() and state.notice is :refused(_, :no_card)
  }
}

spec fn files_leftmost(before: App, after: App) -> Bool {
  if range_list(0, 4).first_where(column => is_legal(before.game, :file(column))) is some(column) {
    is_played(before, :file(column), after)
  } else {
    costs_nothing(before, after) and after.notice is :nothing_to_file
  }
}

// That many positions have been taken off the list, and the earliest of them is on the table.
spec fn is_rewound(before: App, moves: Int, after: App) -> Bool {
  left = before.history.size - moves
  0 <= left < before.history.size
    and after.history == before.history[..left]
    and after.game == before.history[left].game
    and after.deal == before.history[left].deal
    and after.hand is none
    and after.notice is :undone
}

// The first `size` items of `history` led to this position.
spec fn comes_after(
  history: [Frozen<Snapshot>],
  size: Int,
  deal: Frozen<Deal>,
  position: Game,
) -> Bool {
  position == deal.opening
    or (history.get(size - 1) is some(before) and before.deal == deal and not before.game.is_won())
}

spec fn is_sure_of_a_tip(deal: Deal, position: Game) -> Bool {
  position == deal.opening or solver.is_solved(position)
}

// There has been no retry or new deal since the position at `at`, as those lead to an opening.
spec fn has_only_moved_since(state: App, at: Int) -> Bool {
  0 <= at < state.history.size
    and not is_sure_of_a_tip(state.deal, state.game)
    and every later in at..state.history.size {
      state.history[later].deal == state.deal
        and (later == at or not is_sure_of_a_tip(state.deal, state.history[later].game))
    }
}

spec fn known_tip(state: App, position: Game) -> Move? {
  state.books.get(state.deal.number)?.tip(position)
}

// The way back is offered only where there's no tip, and ends at the latest position that has one.
spec fn is_true_answer(state: App) -> Bool {
  match state.notice {
    :tip(move) => known_tip(state, state.game) == move
    :way_back(moves) => {
      at = state.history.size - moves
      has_only_moved_since(state, at)
        and known_tip(state, state.game) is none
        and every later in at..state.history.size {
          (known_tip(state, state.history[later].game) is none) == (later > at)
        }
    }
    else => true
  }
}

// The way back ends at the latest tip, so this is the move that cost the player that tip. No legal
// move reverses it.
spec fn blames_no_harmless_move(state: App) -> Bool {
  :way_back(moves) = state.notice else return true
  at = state.history.size - moves
  state.history.get(at) is some(before)
    and not follows(state.history.get(at + 1)?.game else state.game, before.game)
}

spec fn was_answered(state: App, layout: game.Layout) -> Bool {
  state.books.get(state.deal.number) is some(book) and book.answered.has(layout)
}

// One more of this game's positions has been given up on, and none has been forgotten.
spec fn gives_up_on_another(before: Set<Game>, after: Set<Game>, state: App) -> Bool {
  (every position: Game {
    if before.has(position) { after.has(position) }
  })
    and ((after.has(state.game) and not before.has(state.game))
      or any earlier in state.history { after.has(earlier.game) and not before.has(earlier.game) })
}

// t is nearer to its answer, since the game has only so many positions. Nothing is counted yet.
spec fn has_looked_further(before: App, after: App) -> Bool {
  was = before.books.get(before.deal.number)?.value else Book.new()
  after.books.get(after.deal.number) is some(book)
    and gives_up_on_another(was.given_up, book.given_up, before)
    and identical(book.answered, was.answered)
}

// The position on the table counts once, and no other is added.
spec fn is_counted(before: App, after: App) -> Bool {
  here = before.game.layout()
  after.tips_taken() == before.tips_taken() + Int(not was_answered(before, here))
    and every layout: game.Layout {
      was_answered(after, layout) == (layout == here or was_answered(before, layout))
    }
}
