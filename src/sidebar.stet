// Draws the calendar, and the cards of each suit in the order in which they'd be filed today.
import colors { ColorSupport }
import extra/tui { Frame, Style }
import ./board { suit_color }
import ./cards { Card, Suit, deck_size }
import ./game { Game, years_per_draw }

pub const width = 31
pub const height = 18

const faint = Style { dim: true }
const strong = Style { bold: true }

const large_digits = [
  "┏━┓╺┓ ╺━┓╺━┓╻ ╻┏━╸┏━╸╺━┓┏━┓┏━┓",
  "┃ ┃ ┃ ┏━┛ ━┫┗━┫┗━┓┣━┓  ┃┣━┫┗━┫",
  "┗━┛╺┻╸┗━╸╺━┛  ╹╺━┛┗━┛  ╹┗━┛╺━┛",
]

pub fn draw(edit frame: Frame, position: Game, palette: ColorSupport) {
  draw_cutoff(edit frame, position.cutoff)
  draw_stock(edit frame, 5, position)
  draw_files(edit frame, 11, position, palette)
}

fn draw_cutoff(edit frame: Frame, cutoff: Int) {
  frame.put(0, 0, "CUTOFF", faint)
  for row, line in large_digits {
    shapes = line.char_list()
    frame.put(0, 1 + row, "", strong)
    for place in [1000, 100, 10, 1] {
      digit = cutoff / place % 10
      for shape in shapes[3 * digit..3 * digit + 3] { frame.append("{shape}", strong) }
    }
  }

  (century, digits) = (cutoff / 100, cutoff % 100)
  frame.put(15, 1, "{digits.zero_pad(2)}–99 are {century}xx", Style {})
  if digits > 0 {
    frame.put(15, 2, "00–{(digits - 1).zero_pad(2)} are {century + 1}xx", Style {})
  }
}

fn draw_stock(edit frame: Frame, top: Int, position: Game) {
  (draws, holds) = (position.draws_left(), position.holds_left)
  frame.put(0, top, "DRAWS  ", faint)
  frame.append("{draws} {"▮".repeat(draws)}", Style {})
  frame.put(0, top + 1, "HOLDS  ", faint)
  frame.append("{holds} {"●".repeat(holds)}{"○".repeat(position.holds_at_start - holds)}", Style {})
  if draws == 0 {
    return frame.put(0, top + 3, "The calendar has stopped.", Style {})
  }

  (first, last) = (position.cutoff, position.cutoff + years_per_draw - 1)
  frame.put(0, top + 3, "NEXT DRAW", faint)
  frame.put(0, top + 4, "↻ ", strong)
  frame.append("{first}–{last} become {first + 100}–{last + 100}", Style {})
}

fn draw_files(edit frame: Frame, top: Int, position: Game, palette: ColorSupport) {
  frame.put(0, top, "FILED  ", faint)
  frame.append("{position.filed.size} of {deck_size}", Style {})
  frame.put(2, top + 1, "{position.cutoff} early", faint)
  frame.put(width - 9, top + 1, "late {position.cutoff + 99}", faint)

  timeline = cards.deck().sorted_by(card => card.year(position.cutoff))
  for suit in Suit.all {
    frame.put(0, top + 2 + Int(suit), suit.symbol, Style { color: suit_color(suit, palette) })
    for card in timeline.filter(each_card => each_card.suit == suit) {
      append_slot(edit frame, position, card, palette)
    }
  }

  frame.put(0, top + 6, " ▸due   ·· filed   dim in stock", faint)
}

fn append_slot(edit frame: Frame, position: Game, card: Card, palette: ColorSupport) {
  if position.filed.has(card) { return frame.append(" ··", faint) }
  frame.append(if position.is_due(card) { "▸" } else { " " }, strong)
  is_in_stock = position.stock.has(card)
  style = Style { color: suit_color(card.suit, palette), bold: not is_in_stock, dim: is_in_stock }
  frame.append(card.digits.zero_pad(2), style)
}
