// Draws the columns. A run is drawn as one box, so an edge appears where a rollover breaks it.
import extra/tui { Color, Frame, Style }
import ./app { App }
import ./cards { Card, Suit }
import ./game { Column, column_count }

const column_width = 12
pub const width = column_count * column_width

pub table suit_color(suit: Suit) -> Color {
  :spades   => :numbered(33)
  :hearts   => :numbered(197)
  :clubs    => :numbered(35)
  :diamonds => :numbered(172)
}

pub fn draw(edit frame: Frame, state: App) {
  for column in 0..column_count {
    draw_heading(edit frame, state, column)
    draw_column(edit frame, state, column)
  }
}

// Shows the column's key, and points to the column if the lifted cards can go there.
fn draw_heading(edit frame: Frame, state: App, column: Column) {
  is_target = state.hand is some(hand)
    and state.game.refusal(:shift(app.longest_shift(state.game, hand, column))) is none
  heading = if is_target { "▼ {column + 1} ▼" } else { "  {column + 1}" }
  style = Style { bold: true, dim: state.hand is not none and not is_target }
  frame.put(column * column_width + 3, 0, heading, style)
}

fn draw_column(edit frame: Frame, state: App, column: Column) {
  left = column * column_width
  pile = state.game.columns[column]
  top_card = pile.last() else {
    for row, line in ["╭╌╌╌╌╌╌╌╌╌╮", "╎         ╎", "╰╌╌╌╌╌╌╌╌╌╯"] {
      frame.put(left, 1 + row, line, Style { dim: true })
    }

    return
  }

  lifted = if state.hand is some(hand) and hand.column == column { hand.count } else { 0 }
  for at, card in pile {
    is_lifted = at >= pile.size - lifted
    continues_run = at > 0 and card.fits_on(pile[at - 1], state.game.cutoff)
    style = Style { color: suit_color(card.suit), reverse: is_lifted }
    frame.put(left, 1 + at, if continues_run { "│         │" } else { "╭─      ──╮" }, style)
    draw_face(edit frame, left + 1, 1 + at, state, card, style)
  }

  style = Style { color: suit_color(top_card.suit), reverse: lifted > 0 }
  can_file = state.game.refusal(:file(column)) is none
  frame.put(left, 1 + pile.size, if can_file { "│  file!  │" } else { "│         │" }, style)
  frame.put(left, 2 + pile.size, "╰─────────╯", style)
}

// The two digits that the calendar stores are bold, and the century that it guessed is not.
fn draw_face(edit frame: Frame, left: Int, row: Int, state: App, card: Card, style: Style) {
  year = card.year(state.game.cutoff)
  century_style = Style { ..style, reverse: style.reverse or state.has_just_rolled(card) }
  mark_style = Style { bold: true, reverse: style.reverse }
  if state.game.is_due(card) { frame.put(left, row, "▸", mark_style) }
  frame.put(left + 1, row, "{card.suit.symbol} ", style)
  frame.append("{year / 100}", century_style)
  frame.append("{(year % 100).zero_pad(2)} ", Style { ..style, bold: true })
  if state.game.is_about_to_roll(card) { frame.append("↻", mark_style) }
}
