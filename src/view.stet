// The layout of the screen, and what each key does.
import colors { ColorSupport }
import extra/term_ui as ui
import extra/tui { Style }
import ./app { App, Press }
import ./board
import ./deals { Deal }
import ./help
import ./sidebar
import ./status

const key_hints = [
  ("1-4", "move"),
  ("f", "file"),
  ("d", "draw"),
  ("h", "hold"),
  ("t", "tip"),
  ("u", "undo"),
  ("r", "retry"),
  ("n", "new"),
  ("?", "help"),
  ("q", "quit"),
]

const quit_question = "Quit this game? Press y to quit, or any other key to play on."

const width = board.width + sidebar.width

// The title takes two rows, and the status and the keys one each.
const rows_around_board = 4
const least_height = sidebar.height + rows_around_board

fn is_too_small(columns: Size, rows: Size) -> Bool { columns < width or rows < least_height }

// This runs again after every key, so it changes the state only inside a handler.
pub fn show(edit state: App, palette: ColorSupport) {
  ui.with_size((columns, rows) => {
    if is_too_small(columns, rows) {
      small_window(state)
    } else if state.shows_help {
      rules_page(state)
    } else {
      card_table(state, palette)
    }

    ui.intercept_keys(event => match event {
      :key(:char('c'), :ctrl) => false  // `ui.run` ends at Ctrl-C only if nothing takes it.
      :key(key, mods) => act_on(edit state, Press { key, mods, columns, rows })
      else => false
    })
  })
}

// This wraps, so that a narrow window shows as much of it as fits.
fn question() { ui.text(quit_question, style: Style { bold: true }) }

fn small_window(state: App) {
  if state.asks_to_quit { return question() }
  ui.text("The game needs a window of {width} by {least_height}. Enlarge it, or press q to quit.")
}

fn rules_page(state: App) {
  ui.text(help.page(state.holds()))
  if state.asks_to_quit { question() }
}

fn card_table(state: App, palette: ColorSupport) {
  ui.column(width: :fixed(width), height: :fill, () => {
    title_bar(state)
    ui.row(height: :fill, () => {
      ui.canvas(width: :fixed(board.width), (edit frame) => board.draw(edit frame, state, palette))
      ui.canvas(width: :fixed(sidebar.width), (edit frame) => {
        sidebar.draw(edit frame, state.game, palette)
      })
    })

    status_line(state)
    key_line()
  })
}

fn title_bar(state: App) {
  taken = state.tips_taken()
  count = if taken > 0 { ", {taken.with_noun("tip", "tips")}" } else { "" }
  ui.row(height: :fixed(2), () => {
    ui.label("The Wrong Century Patience", style: Style { bold: true })
    ui.spacer()
    ui.label("Deal {state.deal.number}{count}", style: Style { dim: true })
  })
}

fn status_line(state: App) {
  if state.asks_to_quit { return question() }
  color: tui.Color = if state.game.is_won() {
    :green
  } else if state.notice.is_refusal() {
    :red
  } else {
    :usual
  }

  ui.label(status.message(state), style: Style { color, bold: state.game.is_won() })
}

fn key_line() {
  ui.row(height: :fixed(1), gap: 2, () => {
    for (key, action) in key_hints {
      ui.row(() => {
        ui.label(key, style: Style { bold: true })
        ui.label(" {action}", style: Style { dim: true })
      })
    }
  })
}

// Returns false for a key that isn't the game's to handle, such as Ctrl-Z.
fn act_on(edit state: App, pressed: Press) -> Bool {
  if state.asks_to_quit {
    if pressed.key is :char('y' | 'Y') and pressed.mods is :plain {
      ui.quit()
    } else {
      state.play_on()
    }
  } else if pressed.mods is not :plain {
    return false
  } else if pressed.key is :char('q') {
    if state.quit_or_ask() { ui.quit() }
  } else if not is_too_small(pressed.columns, pressed.rows) {
    if not state.shows_help {
      play_key(edit state, pressed.key, board_rows: pressed.rows - rows_around_board)
    } else if pressed.key is :char('?') | :escape {
      state.toggle_help()
    }
  }

  true
}

fn play_key(edit state: App, key: tui.Key, board_rows: Size) {
  match key {
    :char(digit) if digit is '1'..='4' => state.choose(Int(digit) - '1')
    :char('f') => state.file()
    :char('d') => state.play(:draw)
    :char('h') => state.play(:hold)
    :char('t') => state.ask()
    :enter => state.accept()
    :char('u') => state.undo()
    :char('r') => state.start(state.deal)
    :char('n') => state.start(Deal.random(state.holds()))
    :char('?') => state.toggle_help()
    :escape => state.put_back()
    :up if state.hand is not none => state.lift_more()
    :down if state.hand is not none => state.lift_fewer()
    :up => state.scroll_by(1, board.scroll_limit(state.game, board_rows))
    :down => state.scroll_by(-1, board.scroll_limit(state.game, board_rows))
    else => {}
  }
}
