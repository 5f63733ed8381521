// The layout of the screen, and what each key does.
import colors { ColorSupport }
import extra/term_ui as ui
import extra/tui { Style }
import ./app { App }
import ./board
import ./deals { Deal }
import ./game { column_count }
import ./help
import ./sidebar
import ./status

const key_hints = [
  ("1-4", "move"),
  ("f", "file"),
  ("d", "draw"),
  ("h", "hold"),
  ("t", "tip"),
  ("u", "undo"),
  ("r", "retry"),
  ("n", "new"),
  ("?", "help"),
  ("q", "quit"),
]

const quit_question = "Quit this game? Press y to quit, or any other key to play on."

const width = board.width + sidebar.width

// The title takes two rows, and the status and the keys one each.
const rows_around_board = 4
const least_height = sidebar.height + rows_around_board

// This runs again after every key, so it changes the state only inside a handler.
pub fn show(edit state: App, palette: ColorSupport) {
  ui.with_size((columns, rows) => {
    if columns < width or rows < least_height {
      small_window(state)
    } else if state.shows_help {
      rules_page(state)
      if ui.is_pressed(:char('?')) or ui.is_pressed(:escape) { state.toggle_help() }
    } else {
      card_table(state, palette)
      play_keys(edit state)
      arrow_keys(edit state, board_rows: rows - rows_around_board)
    }
  })

  if state.asks_to_quit {
    answer_keys(edit state)
  } else if ui.is_pressed(:char('q')) {
    if state.quit_or_ask() { ui.quit() }
  }
}

// This wraps, so that a narrow window shows as much of it as fits.
fn question() { ui.text(quit_question, style: Style { bold: true }) }

fn small_window(state: App) {
  if state.asks_to_quit { return question() }
  ui.text("The game needs a window of {width} by {least_height}. Enlarge it, or press q to quit.")
}

fn rules_page(state: App) {
  ui.text(help.page(state.holds()))
  if state.asks_to_quit { question() }
}

fn card_table(state: App, palette: ColorSupport) {
  ui.column(width: :fixed(width), height: :fill, () => {
    title_bar(state)
    ui.row(height: :fill, () => {
      ui.canvas(width: :fixed(board.width), (edit frame) => board.draw(edit frame, state, palette))
      ui.canvas(width: :fixed(sidebar.width), (edit frame) => {
        sidebar.draw(edit frame, state.game, palette)
      })
    })

    status_line(state)
    key_line()
  })
}

fn title_bar(state: App) {
  taken = state.tips_taken()
  count = if taken > 0 { ", {taken.with_noun("tip", "tips")}" } else { "" }
  ui.row(height: :fixed(2), () => {
    ui.label("The Wrong Century Patience", style: Style { bold: true })
    ui.spacer()
    ui.label("Deal {state.deal.number}{count}", style: Style { dim: true })
  })
}

fn status_line(state: App) {
  if state.asks_to_quit { return question() }
  color: tui.Color = if state.game.is_won() {
    :green
  } else if state.notice.is_refusal() {
    :red
  } else {
    :usual
  }

  ui.label(status.message(state), style: Style { color, bold: state.game.is_won() })
}

fn key_line() {
  ui.row(height: :fixed(1), gap: 2, () => {
    for (key, action) in key_hints {
      ui.row(() => {
        ui.label(key, style: Style { bold: true })
        ui.label(" {action}", style: Style { dim: true })
      })
    }
  })
}

// Takes each key before any other handler, so the one that withdraws the question does no more.
fn answer_keys(edit state: App) {
  ui.intercept_keys(event => {
    match event {
      :key(:char('c'), :ctrl) => return false  // `ui.run` ends at Ctrl-C only if nothing takes it.
      :key(:char('y' | 'Y'), :plain) => ui.quit()
      :key(_, _) => state.play_on()
      else => return false
    }

    true
  })
}

fn play_keys(edit state: App) {
  for column in 0..column_count {
    if ui.is_pressed(:char(Char(u8('1' + column)))) { state.choose(column) }
  }

  if ui.is_pressed(:char('f')) { state.file() }
  if ui.is_pressed(:char('d')) { state.play(:draw) }
  if ui.is_pressed(:char('h')) { state.play(:hold) }
  if ui.is_pressed(:char('t')) { state.ask() }
  if ui.is_pressed(:enter) { state.accept() }
  if ui.is_pressed(:char('u')) { state.undo() }
  if ui.is_pressed(:char('r')) { state.start(state.deal) }
  if ui.is_pressed(:char('n')) { state.start(Deal.random(state.holds())) }
  if ui.is_pressed(:char('?')) { state.toggle_help() }
  if ui.is_pressed(:escape) { state.put_back() }
}

fn arrow_keys(edit state: App, board_rows: Size) {
  limit = board.scroll_limit(state.game, board_rows)
  if ui.is_pressed(:up) {
    if state.hand is none { state.scroll_by(1, limit) } else { state.lift_more() }
  }

  if ui.is_pressed(:down) {
    if state.hand is none { state.scroll_by(-1, limit) } else { state.lift_fewer() }
  }
}
