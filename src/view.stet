// The layout of the screen. It only reads the state.
import colors { ColorSupport }
import extra/term_ui as ui
import extra/tui { Style }
import ./app { App }
import ./board
import ./game { Game }
import ./help
import ./sidebar
import ./status

const key_hints = [
  ("1-4", "move"),
  ("f", "file"),
  ("d", "draw"),
  ("h", "hold"),
  ("t", "tip"),
  ("u", "undo"),
  ("r", "retry"),
  ("n", "new"),
  ("?", "help"),
  ("q", "quit"),
]

const quit_question = "Quit this game? Press y to quit, or any other key to play on."

const width = board.width + sidebar.width

// The title takes two rows, and the status and the keys one each.
const rows_around_board = 4
const least_height = sidebar.height + rows_around_board

pub data Window { columns: Size, rows: Size }

pub fn Window.is_too_small(self) -> Bool { @columns < width or @rows < least_height }

// How far the longest column can be scrolled, in a window that isn't too small.
pub fn Window.scroll_limit(self, position: Game) -> Size {
  board.scroll_limit(position, @rows - rows_around_board)
}

pub fn show(state: App, window: Window, palette: ColorSupport) {
  if window.is_too_small() {
    small_window(state)
  } else if state.shows_help {
    rules_page(state)
  } else {
    card_table(state, palette)
  }
}

// This wraps, so that a narrow window shows as much of it as fits.
fn question() { ui.text(quit_question, style: Style { bold: true }) }

fn small_window(state: App) {
  if state.asks_to_quit { return question() }
  ui.text("The game needs a window of {width} by {least_height}. Enlarge it, or press q to quit.")
}

fn rules_page(state: App) {
  ui.text(help.page(state.holds()))
  if state.asks_to_quit { question() }
}

fn card_table(state: App, palette: ColorSupport) {
  ui.column(width: :fixed(width), height: :fill, () => {
    title_bar(state)
    ui.row(height: :fill, () => {
      ui.canvas(width: :fixed(board.width), (edit frame) => board.draw(edit frame, state, palette))
      ui.canvas(width: :fixed(sidebar.width), (edit frame) => {
        sidebar.draw(edit frame, state.game, palette)
      })
    })

    status_line(state)
    key_line()
  })
}

fn title_bar(state: App) {
  taken = state.tips_taken()
  count = if taken > 0 { ", {taken.with_noun("tip", "tips")}" } else { "" }
  ui.row(height: :fixed(2), () => {
    ui.label("The Wrong Century Patience", style: Style { bold: true })
    ui.spacer()
    ui.label("Deal {state.deal.number}{count}", style: Style { dim: true })
  })
}

fn status_line(state: App) {
  if state.asks_to_quit { return question() }
  color: tui.Color = if state.game.is_won() {
    :green
  } else if state.notice.is_refusal() {
    :red
  } else {
    :usual
  }

  ui.label(status.message(state), style: Style { color, bold: state.game.is_won() })
}

fn key_line() {
  ui.row(height: :fixed(1), gap: 2, () => {
    for (key, action) in key_hints {
      ui.row(() => {
        ui.label(key, style: Style { bold: true })
        ui.label(" {action}", style: Style { dim: true })
      })
    }
  })
}
