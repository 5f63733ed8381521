// What t's answers have to be, which the claims in app.stet and asking.stet hold the code to.
part of app

spec fn is_sure_of_a_tip(deal: Deal, position: Game) -> Bool {
  position == deal.opening or has_quick_win(position)
}

// There has been no retry or new deal since the position at `at`, as those lead to an opening.
spec fn has_only_moved_since(state: App, at: Int) -> Bool {
  0 <= at < state.history.size
    and not is_sure_of_a_tip(state.deal, state.game)
    and every later in at..state.history.size {
      state.history[later].deal == state.deal
        and (later == at or not is_sure_of_a_tip(state.deal, state.history[later].game))
    }
}

spec fn known_tip(state: App, position: Game) -> Move? {
  state.books.get(state.deal.number)?.tip(position)
}

// The way back is offered only where there's no tip, and ends at the latest position that has one.
spec fn is_true_answer(state: App) -> Bool {
  match state.notice {
    :tip(move) => known_tip(state, state.game) == move
    :way_back(moves) => {
      at = state.history.size - moves
      has_only_moved_since(state, at)
        and known_tip(state, state.game) is none
        and every later in at..state.history.size {
          (known_tip(state, state.history[later].game) is none) == (later > at)
        }
    }
    else => true
  }
}

// The way back ends at the latest tip, so this is the move that cost the player that tip. No legal
// move reverses it.
spec fn blames_no_harmless_move(state: App) -> Bool {
  :way_back(moves) = state.notice else return true
  at = state.history.size - moves
  state.history.get(at) is some(before)
    and not follows(state.history.get(at + 1)?.game else state.game, before.game)
}

spec fn was_answered(state: App, layout: game.Layout) -> Bool {
  state.books.get(state.deal.number) is some(book) and book.answered.has(layout)
}

// One more of this game's positions has been given up on, and none has been forgotten.
spec fn gives_up_on_another(before: Set<Game>, after: Set<Game>, state: App) -> Bool {
  (every position: Game {
    if before.has(position) { after.has(position) }
  })
    and ((after.has(state.game) and not before.has(state.game))
      or any earlier in state.history { after.has(earlier.game) and not before.has(earlier.game) })
}

// t is nearer to its answer, since the game has only so many positions. Nothing is counted yet.
spec fn has_looked_further(before: App, after: App) -> Bool {
  was = before.books.get(before.deal.number)?.value else Book.new()
  after.books.get(after.deal.number) is some(book)
    and gives_up_on_another(was.given_up, book.given_up, before)
    and identical(book.answered, was.answered)
}

// The position on the table counts once, and no other is added.
spec fn is_counted(before: App, after: App) -> Bool {
  here = before.game.layout()
  after.tips_taken() == before.tips_taken() + Int(not was_answered(before, here))
    and every layout: game.Layout {
      was_answered(after, layout) == (layout == here or was_answered(before, layout))
    }
}
