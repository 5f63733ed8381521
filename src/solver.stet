// Searches for a way to win, with the stock in view.
import ./fingerprints { fingerprint }
import ./game { Game, Move }
import ./moves { after, legal_moves, table_moves }

// These decide which shuffles are solved, so changing them or `clutter` changes numbered deals.
const positions_between_draws = 120
const lines_kept_at_a_draw = 6

// The way back may try this many for each move that it looks through, in a fifth of a second.
const tip_positions = 20_000

// A position, and the moves that led to it.
type Line { game: Game, moves: List<Move>, clutter: Int }

fn Line.then(self, move: Move) -> Line? {
  if @game.refusal(move) is not none { return none }
  next = after(@game, move)
  Line { clutter: clutter(next), game: next, moves: @moves + [move] }
}

// Returns moves that win. The search isn't complete, so none doesn't mean that there aren't any.
pub fn solve(start: Game) -> List<Move>? {
  var lines: List<Line> = [Line { game: start, moves: [], clutter: clutter(start) }]
  while not lines.is_empty() {
    tidiest = explore(lines).sorted_by(line => line.clutter)
    if tidiest.first_where(line => line.game.is_won()) is some(won) { return won.moves }
    lines = tidiest.first_items(lines_kept_at_a_draw)
      .flat_map(line => { [Move.draw, :hold].filter_map(move => line.then(move)) })
  }

  none
}

// Returns positions that can be reached without drawing, following the least cluttered first.
fn explore(take starts: List<Line>) -> List<Line> {
  var open = Heap.of(starts, is_tidier), seen = Set<List<u8>>(), visited = List<Line>()
  while visited.size < positions_between_draws {
    line = open.pop(is_tidier) else break
    if line.game.is_won() { return [line] }
    for move in table_moves(line.game) {
      if line.then(move) is some(next) and seen.add(fingerprint(next.game)) {
        open.push(next, is_tidier)
      }
    }

    visited.push(line)
  }

  visited
}

fn is_tidier(a: Line, b: Line) -> Bool { a.clutter < b.clutter }

// This is true of every deal's opening, with three holds.
pub spec fn is_solved(start: Game) -> Bool { solve(start) is not none }

// Looks harder than `solve`.
pub fn find_win(start: Game, limit: Size = tip_positions) -> List<Move>? {
  claim if is_solved(start) { result is not none }

  solve(start) else search(start, limit)
}

// A move from a position that a search has tried. Those are numbered in order, from 0 for the
// start.
type Link { from: Size, move: Move }

// A position that's waiting to be tried, which is `link`'s move on from `before`, or else the
// start. The leads from one position share it, so it's dropped with the last of them.
type Lead { before: Frozen<Game>, link: Link?, clutter: Int }

fn Lead.position(self) -> Frozen<Game> {
  if @link is some(link) { Frozen.of(after(@before, link.move)) } else { @before }
}

fn is_likelier(a: Lead, b: Lead) -> Bool { a.clutter < b.clutter }

// The positions of a search that have the same number of draws left.
type Stage { open: Heap<Lead> = Heap(), seen: Set<List<u8>> = Set() }

// Gives up only after trying every move in `limit` different positions, or in all that there are.
// Changing the order in which it tries them changes which named deals start.
fn search(start: Game, limit: Size) -> List<Move>? {
  var stages = List.filled(start.draws_left() + 1, Stage {}), tried = List<Link?>()
  stages[start.draws_left()].add(start, Frozen.of(start), none)
  while tried.size < limit and stages.any(stage => not stage.open.is_empty()) {
    // The stages take turns. A draw adds clutter, so with one heap it would always be put off.
    for turn in reverse 0..stages.size {
      lead = stages[turn].open.pop(is_likelier) else continue
      position = lead.position()
      if position.is_won() { return moves_to(lead, tried) }
      for move in legal_moves(position) {
        next = after(position, move)
        stage = next.draws_left()
        stages[stage].add(next, position, Link { from: tried.size, move })
      }

      tried.push(lead.link)
    }
  }

  none
}

fn Stage.add(edit self, position: Game, before: Frozen<Game>, link: Link?) {
  if @seen.add(fingerprint(position)) {
    @open.push(Lead { before, link, clutter: clutter(position) }, is_likelier)
  }
}

// Follows the links back to the start. `tried` has the link that led to each position.
fn moves_to(lead: Lead, tried: [Link?]) -> List<Move> {
  var moves = List<Move>(), last = lead.link
  while last is some(link) {
    moves.push(link.move)
    last = tried[link.from]
  }

  moves.reversed()
}

// A guess at how much work is left. Each run costs as much as three cards, and a gap within a run
// costs a little, since the missing cards will have to be slotted in.
fn clutter(position: Game) -> Int {
  var total = -40 * position.holds_left
  for pile in position.columns {
    for at, card in pile {
      total += 50
      if at > 0 and card.fits_on(pile[at - 1], position.cutoff) {
        total += pile[at - 1].year(position.cutoff) - card.year(position.cutoff)
      } else {
        total += 150
      }
    }
  }

  total
}
