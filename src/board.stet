// Draws the columns. A run is drawn as one box, so an edge appears where a rollover breaks it.
import colors { ColorSupport }
import extra/tui { Color, Frame, Style }
import ./app { App }
import ./cards { Card, Suit }
import ./game { Column, Game, column_count }

const column_width = 12
pub const width = column_count * column_width

// Plain blue is too dark to read on black.
const bright_blue: Color = :numbered(12)

// A terminal with 16 colors has rows of its own, since its nearest to both ♠ and ♣ would be a cyan.
pub table suit_color(suit: Suit, palette: ColorSupport) -> Color {
  :spades   | :ansi16 => bright_blue
  :hearts   | :ansi16 => :red
  :clubs    | :ansi16 => :green
  :diamonds | :ansi16 => :yellow
  :spades   | _       => :numbered(33)
  :hearts   | _       => :numbered(197)
  :clubs    | _       => :numbered(35)
  :diamonds | _       => :numbered(172)
}

// A column takes a row for each card, one for its heading and two for the foot of its last card.
fn overflow(pile: [Card], rows: Size) -> Size { max(pile.size + 3 - rows, 0) }

// How far the longest column can be scrolled on a board of this height.
pub fn scroll_limit(position: Game, rows: Size) -> Size {
  position.columns.map(pile => overflow(pile, rows)).max() else panic("there are columns")
}

pub fn draw(edit frame: Frame, state: App, palette: ColorSupport) {
  if state.game.is_won() { return draw_stamp(edit frame, state.game) }
  for column in 0..column_count {
    // A long column loses its buried end, since the uncovered one is where the play is.
    too_long_by = overflow(state.game.columns[column], frame.rows)
    hidden = max(too_long_by - state.scroll, 0)
    draw_column(edit frame, state, column, palette, top: 1 - hidden)
    draw_heading(edit frame, state, column, hidden)
    if hidden < too_long_by {
      frame.put(column * column_width, frame.rows - 1, "  ↓ more   ", Style {})
    }
  }
}

const stamp = [
  "╔═══════════════════════════╗",
  "║                           ║",
  "║     ┏━╸ ╻ ╻   ┏━╸ ┳━┓     ║",
  "║     ┣╸  ┃ ┃   ┣╸  ┃ ┃     ║",
  "║     ╹   ╹ ┗━╸ ┗━╸ ┻━┛     ║",
  "║                           ║",
  "║                           ║",
  "╚═══════════════════════════╝",
]

// The office's rubber stamp, which takes the place of the empty columns.
fn draw_stamp(edit frame: Frame, position: Game) {
  (left, top) = (8, 4)
  ink = Style { color: :red, bold: true }
  for row, line in stamp { frame.put(left, top + row, line, ink) }
  frame.put(left + 3, top + 6, "RECORDS OFFICE  ·  {position.cutoff}", ink)
}

// Shows the column's key, and points to the column if the lifted cards can go there.
fn draw_heading(edit frame: Frame, state: App, column: Column, hidden: Size) {
  is_target = state.hand is some(hand)
    and state.game.refusal(:shift(app.longest_shift(state.game, hand, column))) is none
  heading = if is_target { "▼ {column + 1} ▼" } else { "  {column + 1}" }
  style = Style { bold: true, dim: state.hand is not none and not is_target }
  frame.put(column * column_width, 0, "   {heading}".pad_end(column_width), style)
  if hidden > 0 {
    frame.put(column * column_width + 8, 0, "↑{hidden}", Style {})
  }
}

fn draw_column(edit frame: Frame, state: App, column: Column, palette: ColorSupport, top: Int) {
  left = column * column_width
  pile = state.game.columns[column]
  top_card = pile.last() else {
    for row, line in ["╭╌╌╌╌╌╌╌╌╌╮", "╎         ╎", "╰╌╌╌╌╌╌╌╌╌╯"] {
      frame.put(left, top + row, line, Style { dim: true })
    }

    return
  }

  lifted = if state.hand is some(hand) and hand.column == column { hand.count } else { 0 }
  tipped = cards_in_tip(state.notice, column)
  for at, card in pile {
    is_lifted = at >= pile.size - lifted
    continues_run = at > 0 and card.fits_on(pile[at - 1], state.game.cutoff)
    style = Style { color: suit_color(card.suit, palette), reverse: is_lifted }
    frame.put(left, top + at, if continues_run { "│         │" } else { "╭─      ──╮" }, style)
    draw_face(edit frame, left + 1, top + at, state, card, style)
    if at >= pile.size - tipped {
      frame.put(left + column_width - 1, top + at, "◄", Style { bold: true })
    }
  }

  style = Style { color: suit_color(top_card.suit, palette), reverse: lifted > 0 }
  can_file = state.game.refusal(:file(column)) is none
  frame.put(left, top + pile.size, if can_file { "│  file!  │" } else { "│         │" }, style)
  frame.put(left, top + pile.size + 1, "╰─────────╯", style)
}

// How many cards the tip that's standing would take from the end of this column.
fn cards_in_tip(notice: app.Notice, column: Column) -> Size {
  match notice {
    :tip(:shift(shift)) if shift.from == column => shift.count
    :tip(:file(from)) if from == column => 1
    else => 0
  }
}

// The two digits that the calendar stores are bold, and the century that it guessed is not.
fn draw_face(edit frame: Frame, left: Int, row: Int, state: App, card: Card, style: Style) {
  year = card.year(state.game.cutoff)
  century_style = Style { ..style, reverse: style.reverse or state.has_just_rolled(card) }
  mark_style = Style { bold: true, reverse: style.reverse }
  if state.game.is_due(card) { frame.put(left, row, "▸", mark_style) }
  frame.put(left + 1, row, "{card.suit.symbol} ", style)
  frame.append("{year / 100}", century_style)
  frame.append("{(year % 100).zero_pad(2)} ", Style { ..style, bold: true })
  if state.game.is_about_to_roll(card) { frame.append("↻", mark_style) }
}
