// These read the sidebar off the screen after every key, and compare it with the position.
import ./app { playing }
import ./screens { Screen, Shot, Tour, counted_year, is_next_to_file, press }

const left_edge = 48
const top_row = 2

fn line_of(shot: Shot, row: Int) -> Text {
  shot.screen.text(left_edge, top_row + row, width).trim_end()
}

// The digits that a cutoff can have, written out again so that a slip in the font is noticed.
const figures = [
  ["0  ", "1  ", "2  ", "3  ", "5  ", "7  ", "9  "],
  ["┏━┓", "╺┓ ", "╺━┓", "╺━┓", "┏━╸", "╺━┓", "┏━┓"],
  ["┃ ┃", " ┃ ", "┏━┛", " ━┫", "┗━┓", "  ┃", "┗━┫"],
  ["┗━┛", "╺┻╸", "┗━╸", "╺━┛", "╺━┛", "  ╹", "╺━┛"],
]

fn read_large_digit(shot: Shot, left: Int) -> Str {
  for at, digit in figures[0] {
    if [1, 2, 3].all(row => shot.screen.text(left, top_row + row, 3) == figures[row][at]) {
      return digit.trim()
    }
  }

  "?"
}

test "the large cutoff is today's" {
  for shot in each(Tour.all).shots() {
    digits = List.filled_by(4, place => "{read_large_digit(shot, left_edge + 3 * place)}")
    expect digits.join("") == "{shot.state.game.cutoff}"
  }
}

test "the key to the centuries is today's" {
  for shot in each(Tour.all).shots() {
    year = "{shot.state.game.cutoff}"
    last_year = "{shot.state.game.cutoff + 99}"
    expect line_of(shot, 1).ends_with("   {year[2..]}–99 are {year[..2]}xx")
    expect line_of(shot, 2).ends_with("   00–{last_year[2..]} are {last_year[..2]}xx")
    expect line_of(shot, 12) == "  {year} early          late {last_year}"
  }
}

test "it counts the draws, the holds and the filed cards" {
  for shot in each(Tour.all).shots() {
    shown = shot.state.game
    (draws, holds) = (shown.stock.size / 4, shown.holds_left)
    expect line_of(shot, 5) == "DRAWS  {draws} {"▮".repeat(draws)}".trim_end()
    expect line_of(shot, 6) == "HOLDS  {holds} {"●".repeat(holds)}{"○".repeat(3 - holds)}"
    expect line_of(shot, 11) == "FILED  {shown.filed.size} of 40"
  }
}

test "it names the years that the next draw will roll over, until the stock is empty" {
  for shot in each(Tour.all).shots() {
    year = shot.state.game.cutoff
    if shot.state.game.stock.is_empty() {
      expect line_of(shot, 8) == "The calendar has stopped." and line_of(shot, 9) == ""
    } else {
      expect line_of(shot, 8) == "NEXT DRAW"
      expect line_of(shot, 9) == "↻ {year}–{year + 19} become {year + 100}–{year + 119}"
    }
  }
}

test "each suit's file is in today's order, with its due card marked and its stock dim" {
  for shot in each(Tour.all).shots() {
    shown = shot.state.game
    for card in cards.deck() {
      row = top_row + 13 + Int(card.suit)
      left = left_edge + 1 + 3 * ((counted_year(card, shown.cutoff) - shown.cutoff) / 10)
      expect shot.screen.text(left_edge, row, 1) == card.suit.symbol
      if shown.filed.has(card) {
        expect shot.screen.text(left, row, 3) == " ··"
        continue
      }

      mark = if is_next_to_file(card, shown) { "▸" } else { " " }
      expect shot.screen.text(left, row, 3) == "{mark}{card.digits.zero_pad(2)}"
      is_on_table = shown.columns.any(pile => pile.has(card))
      for cell in shot.screen.cells(left + 1, row, 2) {
        expect cell.style.bold == is_on_table and cell.style.dim != is_on_table
      }
    }
  }
}

test "it has a circle for each hold that the deal began with" {
  (holds, keys, expected) = each(
    (2, "", "HOLDS  2 ●●"),
    (2, "h", "HOLDS  1 ●○"),
    (2, "hdh", "HOLDS  0 ○○"),
    (1, "d", "HOLDS  1 ●"),
    (1, "hh", "HOLDS  0 ○"),
    (0, "h", "HOLDS  0"),
  )
  var state = playing(Game.new(cards.deck()).with_holds(holds))
  screen = Screen.of(press(edit state, keys))
  expect screen.text(left_edge, top_row + 6, width).trim_end() == expected
}
