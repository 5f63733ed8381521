// t looks for a tip, or else for the way back to one, and Enter follows its answer.
part of app

// Looks for a win, and answers with its first move, or else with the way back to one. If its one
// search finds none, it sets `is_looking`, and has to be called again.
pub fn App.ask(edit self) {
  claim costs_nothing(old self, self)
  claim if @game.is_won() {
    identical(self, old self)
  } else if @is_looking {
    @notice is :quiet and @hand is none and has_looked_further(old self, self)
  } else {
    @notice is :tip(_) | :way_back(_) and @hand is none and is_counted(old self, self)
  }

  // No tip is lost or changed, and the other deals are left alone.
  claim every position: Game {
    if known_tip(old self, position) is some(move) { known_tip(self, position) == move }
  }

  claim every other: DealNumber {
    other == @deal.number or identical(@books.get(other), (old @books).get(other))
  }

  if @game.is_won() { return }
  var book = copy @books.get(@deal.number)?.value else Book.new()
  has_found_a_win = look_back(edit book, self)

  // The answer is read afterward, since a win from further back may pass through a later position.
  (@hand, @scroll, @notice, @is_looking) = (none, 0, :quiet, not has_found_a_win)
  if has_found_a_win {
    @notice = answer(edit book, @history, @game)
    book.count_answer(@game)
  }

  @books[@deal.number] = Frozen.of(book)
}

// Studies one more position, and returns whether it has a tip.
fn look_back(edit book: Book, state: App) -> Bool {
  require not state.game.is_won()
  claim tips.keeps_tips(old book, book) and identical(book.answered, (old book).answered)
  claim search_for_tip.calls.size <= 1 and deep_win.calls.size <= 1
  claim result or gives_up_on_another((old book).given_up, book.given_up, state)

  // It gets no further than the deal's opening.
  claim if result {
    book.tip(state.game) is not none or any at in 0..state.history.size {
      book.tip(state.history[at].game) is not none and has_only_moved_since(state, at)
    }
  }

  position = next_to_study(book, state)

  // The opening needs no search, since the deal keeps its win.
  if position == state.deal.opening and book.tip(position) is none {
    book.learn(position, state.deal.win)
  }

  has_tip = book.study(position)
  prove has_tip or book.given_up.has(position)
  prove has_tip or not (old book).given_up.has(position)
  has_tip
}

// Of the position on the table and those that undo would bring back, this is the latest that isn't
// ruled out.
fn next_to_study(book: Book, state: App) -> Game {
  claim result == state.game or any at in 0..state.history.size {
    result == state.history[at].game and has_only_moved_since(state, at)
  }

  if not is_ruled_out(book, state.deal, state.game) { return state.game }
  for at, before in reverse state.history {
    invariant at > 0 and has_only_moved_since(state, at - 1)

    if not is_ruled_out(book, state.deal, before.game) { return before.game }
  }

  panic("a deal's opening is never ruled out")
}

fn is_ruled_out(book: Book, deal: Deal, position: Game) -> Bool {
  book.given_up.has(position) and book.tip(position) is none and position != deal.opening
}

// A search can miss a win that's one move from a tip. So the latest tip is carried forward over
// each move that can be reversed, until it reaches the table or a move that can't.
fn answer(edit book: Book, history: [Frozen<Snapshot>], position: Game) -> Notice {
  proved require book.tip(position) is not none
    or history.any(before => book.tip(before.game) is not none)
  claim result is :tip(_) | :way_back(_)

  loop {
    invariant tips.keeps_tips(old book, book) and identical(book.answered, (old book).answered)

    if book.tip(position) is some(move) { return :tip(move) }
    moves = way_back(book, history)
    latest = history.size - moves
    next = history.get(latest + 1)?.game else position
    if not book.connect(next, history[latest].game) { return :way_back(moves) }
  }
}

// How many moves ago there was last a position that has a tip.
fn way_back(book: Book, history: [Frozen<Snapshot>]) -> Size {
  proved require history.any(before => book.tip(before.game) is not none)

  latest = history.find_last_where(before => book.tip(before.game) is not none)
    else panic("a deal's opening has a tip")
  history.size - latest
}

// Does what the answer that's standing offers, if there is one.
pub fn App.accept(edit self) {
  claim match old @notice {
    :tip(move) => is_played(old self, move, self)
    :way_back(moves) => is_rewound(old self, moves, self) and @deal == old @deal
    else => identical(self, old self)
  }

  // Nobody who takes the help is left without a tip.
  claim if old @notice is :tip(_) | :way_back(_) {
    known_tip(self, @game) is not none or cards.is_whole_deck(@game.filed)
  }

  match @notice {
    :tip(move) => @play(move)
    :way_back(moves) => @rewind(moves)
    else => {}
  }
}

// In how many positions of this deal the player has been given either answer.
pub fn App.tips_taken(self) -> Size { @books.get(@deal.number)?.answered.size else 0 }
