// These read the columns off the screen after every key, and compare them with the position.
import ./app { dealt, expect_tips_to_win, playing }
import ./game { long_column }
import ./screens {
  Screen, Shot, Tour, counted_name, counted_year, enter, goes_on, is_next_to_file, press,
  tall_window, up,
}

const heading_row = 2
const first_card_row = 3

// Checks each column on each screen of the tours, apart from the stamp that ends a game.
fn for_each_column(check: fn(Shot, Column)) {
  for shot in each(Tour.all).shots() {
    if shot.state.game.filed.size == 40 { continue }
    for column in 0..4 { check(shot, column) }
  }
}

fn line_of(shot: Shot, column: Column, at: Int) -> Text {
  shot.screen.text(12 * column, first_card_row + at, 12)
}

// A card's row, such as "╭▸♠ 1961 ↻╮".
fn expected_face(shown: Game, pile: [Card], at: Int) -> Text {
  card = pile[at]
  year = counted_year(card, shown.cutoff)
  is_in_run = at > 0 and goes_on(card, pile[at - 1], shown.cutoff)
  (left, fill, right) = if is_in_run { ("│", " ", "│") } else { ("╭", "─", "╮") }
  due = if is_next_to_file(card, shown) { "▸" } else { fill }
  will_roll = not shown.stock.is_empty() and counted_year(card, shown.cutoff + 20) != year
  "{left}{due}{counted_name(card, shown)} {if will_roll { "↻" } else { fill }}{right}"
}

test "each card shows its year, its run's box, ▸ if it's due and ↻ if the next draw rolls it" {
  for_each_column((shot, column) => {
    pile = shot.state.game.columns[column]
    for at in 0..pile.size {
      expect line_of(shot, column, at) == "{expected_face(shot.state.game, pile, at)} "
    }
  })
}

test "a column ends in file! just when its last card can be filed, and nothing is below that" {
  for_each_column((shot, column) => {
    pile = shot.state.game.columns[column]
    foot: List<Text> = match pile.last() {
      none => ["╭╌╌╌╌╌╌╌╌╌╮", "╎         ╎", "╰╌╌╌╌╌╌╌╌╌╯"]
      some(card) if is_next_to_file(card, shot.state.game) => ["│  file!  │", "╰─────────╯"]
      some(_) => ["│         │", "╰─────────╯"]
    }

    for at, line in foot + [""] { expect line_of(shot, column, pile.size + at).trim() == line }
  })
}

test "▼ points to just the columns that would take some of the lifted cards" {
  for_each_column((shot, column) => {
    shown = shot.state.game
    is_target = shot.state.hand is some(hand)
      and hand.column != column
      and shown.columns[hand.column].last_items(hand.count).any(card => {
        if shown.columns[column].last() is some(below) {
          goes_on(card, below, shown.cutoff)
        } else {
          true
        }
      })

    expect shot.screen.text(12 * column, heading_row, 12).trim()
      == if is_target { "▼ {column + 1} ▼" } else { "{column + 1}" }
    number = shot.screen.rows[heading_row][12 * column + 5]
    expect number.style.dim == (shot.state.hand is not none and not is_target)
  })
}

test "just the lifted cards are highlighted, and the centuries that the last draw changed" {
  for_each_column((shot, column) => {
    pile = shot.state.game.columns[column]
    lifted = if shot.state.hand is some(hand) and hand.column == column { hand.count } else { 0 }
    for at, card in pile {
      is_lifted = pile.last_items(lifted).has(card)
      has_rolled =
        counted_year(card, shot.earlier_cutoff) != counted_year(card, shot.state.game.cutoff)
      for offset, cell in shot.screen.cells(12 * column, first_card_row + at, 11) {
        expect cell.style.reverse == (is_lifted or (has_rolled and offset is 4 | 5))
      }
    }

    expect shot.screen.rows[first_card_row + pile.size][12 * column].style.reverse == (lifted > 0)
  })
}

test "a long column shows the rows that it's scrolled to, and counts the cards above them" {
  start = playing(long_column(25, beside: 5))
  var whole = copy start, state = copy start
  full = Screen.of(press(edit whole, "", tall_window))
  scrolled = each(0..=8)
  screen = Screen.of(press(edit state, up.repeat(scrolled), (80, 24)))

  // The window has 19 rows for the 25 cards and the two rows of their foot.
  hidden = 8 - scrolled
  expect screen.text(8, heading_row, 4).trim() == if hidden > 0 { "↑{hidden}" } else { "" }
  expect screen.text(0, 21, 12).trim() == if scrolled > 0 { "↓ more" } else { "╰─────────╯" }
  for row in first_card_row..21 {
    expect screen.text(0, row, 12) == full.text(0, row + hidden, 12)
    expect screen.text(12, row, 36) == full.text(12, row, 36)
  }
}

test "a card is in the color of its suit, and each suit has its own" {
  expect Set.of(Suit.all.map(suit => suit_color(suit, :ansi256))).size == 4
  for_each_column((shot, column) => {
    for at, card in shot.state.game.columns[column] {
      symbol = shot.screen.rows[first_card_row + at][12 * column + 2]
      expect symbol.style.color == suit_color(card.suit, :ansi256)
    }
  })
}

test "the tours show every mark" {
  all_shots = Tour.all.flat_map(tour => tour.shots())
  for mark in ["file!", "▼", "↻", "▸", "╎"] {
    expect all_shots.any(shot => {
      List.filled_by(20, row => shot.screen.text(0, row, 48)).any(line => line.contains(mark))
    })
  }

  expect all_shots.any(shot => shot.state.hand is some(hand) and hand.count > 1)
  expect Set.of(all_shots.map(shot => shot.state.game.cutoff)).size == 8
}

// The cards that have ◄ beside them, as in "♠ 1961".
fn marked_faces(screen: Screen) -> List<Text> {
  var faces = List<Text>()
  for row, cells in screen.rows {
    for at, cell in cells {
      if cell.char == '◄' { faces.push(screen.text(at - 9, row, 6)) }
    }
  }

  faces
}

test "◄ marks just the cards that Enter takes from their column, and they don't look lifted" {
  var state = dealt(each(1, 590))
  expect_tips_to_win(edit state, (edit now) => {
    before = copy now.game
    screen = Screen.of(press(edit now, "1t", (79, 22)))
    expect screen.rows.all(cells => cells.all(cell => not cell.style.reverse))
    expect marked_faces(Screen.of(press(edit now, enter))).is_empty()
    var taken = List<Card>()
    for column, pile in before.columns {
      taken += pile.filter(card => not now.game.columns[column].has(card))
    }

    expect marked_faces(screen) == taken.map(card => counted_name(card, before))
  })
}

test "the mark goes with its tip, and the way back has none" {
  var state = dealt(20)
  expect marked_faces(Screen.of(press(edit state, "hhht"))) == ["♦ 1968"]
  expect marked_faces(Screen.of(press(edit state, each("\x1b", "2", "13t")))).is_empty()
}
