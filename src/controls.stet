// What each key does, and when. While t is looking for a win, the other keys wait here.
import colors { ColorSupport }
import screen_io { ScreenIo }
import extra/term_ui as ui
import extra/tui
import ./app { App }
import ./deals { Deal }
import ./view { Window }

// How long to go on with the keys that waited, before the screen is drawn again.
const time_between_frames = 50ms

// A key, and the window as it was when the key was pressed.
data Press { key: tui.Key, mods: tui.Mods, window: Window }

pub type Controls {
  // The keys that are waiting for t's answer, or for their turn after it.
  waiting: Deque<Press> = Deque(),
}

pub fn Controls.new() -> Controls { Controls {} }

// Draws the game and responds to the player. `ui.run` calls this several times for each event, so
// it changes the state only inside a handler.
pub fn Controls.run_pass(edit self, edit state: App, palette: ColorSupport) {
  ui.with_size((columns, rows) => {
    window = Window { columns, rows }
    view.show(state, window, palette)
    ui.intercept_keys(event => {
      :key(key, mods) = event else return false

      // `ui.run` ends at Ctrl-C only if nothing takes it.
      if key is :char('c') and mods is :ctrl { return false }
      pressed = Press { key, mods, window }
      if @is_busy(state) { @waiting.push_back(pressed) } else { @act_on(edit state, pressed) }
      true
    })
  })

  if @is_busy(state) and ui.every("catch up", 1ms) { @catch_up(edit state) }
}

// Whether a key that's pressed now has to wait.
pub fn Controls.is_busy(self, state: App) -> Bool { state.is_looking or not @waiting.is_empty() }

// Has t look a position further back, and once it has answered, acts on the keys that waited. The
// clock only decides when to pause for the screen and Ctrl-C, so it can't change the game.
fn Controls.catch_up(edit self, edit state: App) {
  pause_at = Clock.monotonic() + time_between_frames
  if state.is_looking { state.ask() }
  while not state.is_looking and Clock.monotonic() < pause_at {
    pressed = @waiting.pop_front() else return
    @act_on(edit state, pressed)
  }
}

fn Controls.quit(edit self) {
  @waiting.clear()
  ui.quit()
}

fn Controls.act_on(edit self, edit state: App, pressed: Press) {
  match (pressed.key, pressed.mods) {
    (:char('y' | 'Y'), :plain) if state.asks_to_quit => @quit()
    _ if state.asks_to_quit => state.play_on()
    (:char('q'), :plain) => if state.quit_or_ask() { @quit() }

    // `ui.run` would do these two itself, but not for a key that has waited.
    (:char('l'), :ctrl) => ui.repaint()
    (:char('z'), :ctrl) => {
      _ = ScreenIo.suspend()
      ui.repaint()
    }

    _ if pressed.window.is_too_small() => {}
    (:char('?') | :escape, :plain) if state.shows_help => state.toggle_help()
    (key, :plain) if not state.shows_help => play_key(edit state, key, pressed.window)
    else => {}
  }
}

fn play_key(edit state: App, key: tui.Key, window: Window) {
  match key {
    :char(digit) if digit is '1'..='4' => state.choose(Int(digit) - '1')
    :char('f') => state.file()
    :char('d') => state.play(:draw)
    :char('h') => state.play(:hold)
    :char('t') => state.ask()
    :enter => state.accept()
    :char('u') => state.undo()
    :char('r') => state.start(state.deal)
    :char('n') => state.start(Deal.random(state.holds()))
    :char('?') => state.toggle_help()
    :escape => state.put_back()
    :up if state.hand is not none => state.lift_more()
    :down if state.hand is not none => state.lift_fewer()
    :up => state.scroll_by(1, window.scroll_limit(state.game))
    :down => state.scroll_by(-1, window.scroll_limit(state.game))
    else => {}
  }
}
