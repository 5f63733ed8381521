// The layout of the screen, and what each key does.
import colors { ColorSupport }
import screen_io { ScreenIo }
import extra/term_ui as ui
import extra/tui { Style }
import ./app { App, Press }
import ./board
import ./deals { Deal }
import ./help
import ./sidebar
import ./status

const key_hints = [
  ("1-4", "move"),
  ("f", "file"),
  ("d", "draw"),
  ("h", "hold"),
  ("t", "tip"),
  ("u", "undo"),
  ("r", "retry"),
  ("n", "new"),
  ("?", "help"),
  ("q", "quit"),
]

const quit_question = "Quit this game? Press y to quit, or any other key to play on."

const width = board.width + sidebar.width

// The title takes two rows, and the status and the keys one each.
const rows_around_board = 4
const least_height = sidebar.height + rows_around_board

// How long to go on with the keys that waited, before the screen is drawn again.
const time_between_frames = 50ms

fn is_too_small(columns: Size, rows: Size) -> Bool { columns < width or rows < least_height }

// This runs again after every key, so it changes the state only inside a handler.
pub fn show(edit state: App, palette: ColorSupport) {
  ui.with_size((columns, rows) => {
    if is_too_small(columns, rows) {
      small_window(state)
    } else if state.shows_help {
      rules_page(state)
    } else {
      card_table(state, palette)
    }

    ui.intercept_keys(event => {
      :key(key, mods) = event else return false

      // `ui.run` ends at Ctrl-C only if nothing takes it.
      if key is :char('c') and mods is :ctrl { return false }
      pressed = Press { key, mods, columns, rows }
      if state.is_busy() { state.keep_key(pressed) } else { act_on(edit state, pressed) }
      true
    })
  })

  if state.is_busy() and ui.every("catch up", 1ms) { catch_up(edit state) }
}

// This wraps, so that a narrow window shows as much of it as fits.
fn question() { ui.text(quit_question, style: Style { bold: true }) }

fn small_window(state: App) {
  if state.asks_to_quit { return question() }
  ui.text("The game needs a window of {width} by {least_height}. Enlarge it, or press q to quit.")
}

fn rules_page(state: App) {
  ui.text(help.page(state.holds()))
  if state.asks_to_quit { question() }
}

fn card_table(state: App, palette: ColorSupport) {
  ui.column(width: :fixed(width), height: :fill, () => {
    title_bar(state)
    ui.row(height: :fill, () => {
      ui.canvas(width: :fixed(board.width), (edit frame) => board.draw(edit frame, state, palette))
      ui.canvas(width: :fixed(sidebar.width), (edit frame) => {
        sidebar.draw(edit frame, state.game, palette)
      })
    })

    status_line(state)
    key_line()
  })
}

fn title_bar(state: App) {
  taken = state.tips_taken()
  count = if taken > 0 { ", {taken.with_noun("tip", "tips")}" } else { "" }
  ui.row(height: :fixed(2), () => {
    ui.label("The Wrong Century Patience", style: Style { bold: true })
    ui.spacer()
    ui.label("Deal {state.deal.number}{count}", style: Style { dim: true })
  })
}

fn status_line(state: App) {
  if state.asks_to_quit { return question() }
  color: tui.Color = if state.game.is_won() {
    :green
  } else if state.notice.is_refusal() {
    :red
  } else {
    :usual
  }

  ui.label(status.message(state), style: Style { color, bold: state.game.is_won() })
}

fn key_line() {
  ui.row(height: :fixed(1), gap: 2, () => {
    for (key, action) in key_hints {
      ui.row(() => {
        ui.label(key, style: Style { bold: true })
        ui.label(" {action}", style: Style { dim: true })
      })
    }
  })
}

// Looks a position further back, and once t has answered, acts on the keys that waited. The clock
// only decides when to pause for the screen and Ctrl-C, so it can't change the game.
fn catch_up(edit state: App) {
  pause_at = Clock.monotonic() + time_between_frames
  if state.notice is :looking { state.ask() }
  while Clock.monotonic() < pause_at and state.next_key() is some(pressed) {
    act_on(edit state, pressed)
  }
}

fn quit(edit state: App) {
  state.drop_keys()
  ui.quit()
}

fn act_on(edit state: App, pressed: Press) {
  match (pressed.key, pressed.mods) {
    (:char('y' | 'Y'), :plain) if state.asks_to_quit => quit(edit state)
    _ if state.asks_to_quit => state.play_on()
    (:char('q'), :plain) => if state.quit_or_ask() { quit(edit state) }

    // `ui.run` would do these two itself, but not for a key that has waited.
    (:char('l'), :ctrl) => ui.repaint()
    (:char('z'), :ctrl) => {
      _ = ScreenIo.suspend()
      ui.repaint()
    }

    _ if is_too_small(pressed.columns, pressed.rows) => {}
    (:char('?') | :escape, :plain) if state.shows_help => state.toggle_help()
    (key, :plain) if not state.shows_help =>
      play_key(edit state, key, board_rows: pressed.rows - rows_around_board)
    else => {}
  }
}

fn play_key(edit state: App, key: tui.Key, board_rows: Size) {
  match key {
    :char(digit) if digit is '1'..='4' => state.choose(Int(digit) - '1')
    :char('f') => state.file()
    :char('d') => state.play(:draw)
    :char('h') => state.play(:hold)
    :char('t') => state.ask()
    :enter => state.accept()
    :char('u') => state.undo()
    :char('r') => state.start(state.deal)
    :char('n') => state.start(Deal.random(state.holds()))
    :char('?') => state.toggle_help()
    :escape => state.put_back()
    :up if state.hand is not none => state.lift_more()
    :down if state.hand is not none => state.lift_fewer()
    :up => state.scroll_by(1, board.scroll_limit(state.game, board_rows))
    :down => state.scroll_by(-1, board.scroll_limit(state.game, board_rows))
    else => {}
  }
}
