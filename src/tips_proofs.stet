// Why following the tips wins: each is one move nearer to a win than the one before.
part of tips

spec fn wins_in(steps: Map<Layout, Step>, position: Game, moves: Int) -> Bool {
  if moves > 0 {
    steps.get(position.layout()) is some(step) and step.moves_to_win == moves
  } else {
    moves == 0 and position.is_won()
  }
}

spec fn is_sound(steps: Map<Layout, Step>, position: Game) -> Bool {
  step = steps.get(position.layout()) else return true
  is_legal(position, step.move) and step.moves_to_win > 0 and every next: Game {
    if is_outcome(position, step.move, next) { wins_in(steps, next, step.moves_to_win - 1) }
  }
}

spec fn keeps_steps(before: Map<Layout, Step>, after: Map<Layout, Step>) -> Bool {
  every layout: Layout {
    if before.has(layout) { after.get(layout) == before.get(layout) }
  }
}

pub spec fn keeps_tips(before: Book, after: Book) -> Bool {
  every position: Game {
    if before.tip(position) is some(move) { after.tip(position) == move }
  }
}

// A move does the same in two games that differ only in the order of their filed cards.
proof fn layout_decides(a: Game, b: Game, move: Move, after_a: Game) {
  require a.layout() == b.layout(), is_legal(a, move), is_outcome(a, move, after_a)
  claim is_legal(b, move)
  claim every after_b: Game {
    if is_outcome(b, move, after_b) {
      after_b.layout() == after_a.layout() and after_b.is_won() == after_a.is_won()
    }
  }
}

// `after` is `before` with a step for `from`, unless that had one.
proof fn stays_sound(
  before: Map<Layout, Step>,
  after: Map<Layout, Step>,
  from: Game,
  step: Step,
  to: Game,
  position: Game,
) {
  require is_legal(from, step.move), is_outcome(from, step.move, to)
  require wins_in(before, to, step.moves_to_win - 1), keeps_steps(before, after)
  require is_sound(before, position)
  require after.get(position.layout()) == before.get(position.layout())
    or (position.layout() == from.layout() and after.get(position.layout()) == step)
  claim is_sound(after, position)

  if position.layout() == from.layout() { layout_decides(from, position, step.move, to) }
}

// The player follows a tip at each step of this route.
pub spec fn follows_tips(book: Book, route: Route) -> Bool {
  every at in 1..route.positions.size {
    book.tip(route.positions[at - 1]) is some(move)
      and is_outcome(route.positions[at - 1], move, route.positions[at])
  }
}

pub spec fn distance(book: Book, position: Game) -> Int {
  book.steps.get(position.layout())?.moves_to_win else 0
}

// However far the tips have been followed, there's a legal one to follow next, until the deck is
// filed. That takes a number of moves that was fixed at the start, and no position comes up twice.
pub proof fn following_the_tips_wins(book: Book, route: Route, moves: Int) {
  require follows_tips(book, route), 0 <= moves < route.positions.size
  require book.tip(route.positions[0]) is not none
  claim if moves < distance(book, route.positions[0]) {
    book.tip(route.positions[moves]) is some(move) and is_legal(route.positions[moves], move)
  } else {
    is_whole_deck(route.positions[moves].filed)
  }

  claim every earlier in 0..moves {
    route.positions[earlier].layout() != route.positions[moves].layout()
  } by {
    counts_down(book, route, earlier)
  }

  counts_down(book, route, moves)
  prove is_sound(book.steps, route.positions[moves])
}

proof fn counts_down(book: Book, route: Route, moves: Int) {
  require follows_tips(book, route), 0 <= moves < route.positions.size
  require book.tip(route.positions[0]) is not none
  claim wins_in(book.steps, route.positions[moves], distance(book, route.positions[0]) - moves)
  decreases moves

  if moves > 0 { counts_down(book, route, moves - 1) }
}
