// Helpers that play games by their keys, and keep each screen with its styles. They also work
// out what the screen ought to say, slowly, and without the code that draws it.
import random
import extra/term_ui as ui
import extra/tui { Frame, Style }
import ./app { App, dealt, playing }
import ./cards { Card }
import ./controls { Controls }
import ./deals { DealNumber }
import ./game { Game, Move, shift }
import ./quick_search { quick_win }

pub const up = "\x1b[A"
pub const down = "\x1b[B"
pub const enter = "\r"

pub const question_line = "Quit this game? Press y to quit, or any other key to play on."
pub const stuck_line = "Stuck: no more cards can be filed. Press t for the way back, or r to retry."

pub fn offer(moves: Str) -> Text {
  "No win found from here. Press Enter to undo {moves}, to where there is one."
}

// Tall enough for a column of the whole deck.
pub const tall_window = (80, 47)

// Pressing keys

// A window with no terminal. It keeps the keys that are waiting, and whether the game has quit.
pub data Session { window: ui.Session, controls: Controls }

pub fn Session.new(size: (Int, Int) = (80, 24)) -> Session {
  Session { window: ui.Session.new(size), controls: Controls.new() }
}

pub fn Session.has_quit(self) -> Bool { @window.has_quit() }

pub fn Session.resize(edit self, size: (Int, Int)) { @window.resize(size) }

// This doesn't wait for t's answer.
pub fn Session.type_in(edit self, edit state: App, keys: Str) -> Frame {
  @window.send_keys(keys)
  @window.render((edit provider) => with ui.View = edit provider {
    @controls.run_pass(edit state, :ansi256)
  })
}

// Gives t time to look one position further back.
pub fn Session.tick(edit self, edit state: App) -> Frame {
  @window.advance(1ms)
  @type_in(edit state, "")
}

pub fn Session.press(edit self, edit state: App, keys: Str) -> Frame {
  var frame = @type_in(edit state, keys)
  while @controls.is_busy(state) { frame = @tick(edit state) }
  frame
}

pub fn press(edit state: App, keys: Str, size: (Int, Int) = (80, 24)) -> Frame {
  var session = Session.new(size)
  session.press(edit state, keys)
}

pub fn status_after(edit state: App, keys: Str) -> Text { status_of(press(edit state, keys)) }

pub fn title_after(edit state: App, keys: Str) -> Text { title_of(press(edit state, keys)) }

pub fn game_after(start: Game, keys: Str) -> Game {
  var state = playing(start)
  _ = press(edit state, keys)
  state.game
}

pub fn quits(start: App, keys: Str, size: (Int, Int) = (80, 24)) -> Bool {
  var session = Session.new(size), state = copy start
  _ = session.press(edit state, keys)
  session.has_quit()
}

pub fn press_t_and_enter(edit state: App) {
  expect status_after(edit state, "t").starts_with("Tip: ")
  _ = press(edit state, enter)
}

// In a long line of keys, v stands for the down arrow.
pub fn with_arrows(keys: Str) -> Text { keys.replace("v", down) }

pub fn key_list(keys: Str) -> List<Text> { keys.words().map(key => copy key) }

// The keys for a move, which lift the whole run and then put back what's to stay.
pub fn keys_for(start: Game, move: Move) -> List<Text> {
  match move {
    :shift(shift) => {
      var keys: List<Text> = ["{shift.from + 1}"]
      for _ in shift.count..start.run_size(shift.from) { keys.push(down) }
      keys + ["{shift.to + 1}"]
    }
    :file(column) => ["{column + 1}", "f"]
    :draw => ["d"]
    :hold => ["h"]
  }
}

// Reading the screen

pub fn status_of(frame: Frame) -> Text { frame.text().lines()[frame.rows - 2] }

// The right end of the title bar, as in "Deal 20, 1 tip".
pub fn title_of(frame: Frame) -> Text {
  frame.text().lines()[0].trim_prefix("The Wrong Century Patience").trim()
}

// The cards that the screen shows in a column, as in "♠ 1961".
pub fn faces_on_screen(screen: Str, column: Int) -> List<Text> {
  screen.lines().filter_map(line => {
    chars = line.char_list()
    left = column * 12 + 2
    if chars.size < left + 6 or not "│╭".char_list().has(chars[left - 2]) { return none }
    if not "♠♥♣♦".char_list().has(chars[left]) { return none }
    chars[left..left + 6].map(char => "{char}").join("")
  })
}

// Reads a tip as a player would, and returns the move that it names.
pub fn move_in(tip: Str, shown: Game) -> Move {
  var named = Map<Text, Move>.of_pairs([("draw", :draw), ("hold", :hold)])
  for from, pile in shown.columns {
    card = pile.last() else continue
    named["file {counted_name(card, shown)} from column {from + 1}"] = :file(from)
    for count in 1..=pile.size {
      amount = if count == 1 { "1 card" } else { "{count} cards" }
      for to in 0..4 {
        named["move {amount} from column {from + 1} to column {to + 1}"] = shift(from, count, to)
      }
    }
  }

  words = tip.strip_prefix("Tip: ")?.strip_suffix(". Press Enter to play it.") else panic("no tip")
  named.get(words) else panic("no such move")
}

pub data Cell { char: Char, style: Style }
pub data Screen { rows: List<List<Cell>> }

pub fn Screen.of(frame: Frame) -> Screen {
  rows = frame.runs().map(runs => {
    var cells = List<Cell>()
    for run in runs {
      for char in run.text.chars { cells.push(Cell { char, style: run.style }) }
    }

    cells.grow_to(frame.columns, Cell { char: ' ', style: Style {} })
    cells
  })

  Screen { rows }
}

pub fn Screen.cells(self, left: Int, row: Int, width: Int) -> [Cell] {
  @rows[row][left..left + width]
}

pub fn Screen.text(self, left: Int, row: Int, width: Int) -> Text {
  @cells(left, row, width).map(cell => "{cell.char}").join("")
}

// A slow model of the years

// Works a card's year out by counting up from the cutoff.
pub fn counted_year(card: Card, cutoff: Int) -> Int {
  var year = cutoff
  while year % 100 != card.digits { year += 1 }
  year
}

// A card's face, as in "♠ 1961".
pub fn counted_name(card: Card, shown: Game) -> Text {
  "{card.suit.symbol} {counted_year(card, shown.cutoff)}"
}

pub fn goes_on(card: Card, below: Card, cutoff: Int) -> Bool {
  card.suit == below.suit and counted_year(card, cutoff) < counted_year(below, cutoff)
}

pub fn is_next_to_file(card: Card, shown: Game) -> Bool {
  unfiled = cards.deck().filter(other => other.suit == card.suit and not shown.filed.has(other))
  unfiled.min_by(other => counted_year(other, shown.cutoff)) == card
}

// Tours of whole games

// What's on the screen after a key, and the cutoff from before the player's last action.
pub data Shot { state: App, screen: Screen, earlier_cutoff: Int }

fn shots(number: DealNumber, keys: [Text]) -> List<Shot> {
  var state = dealt(number), taken = List<Shot>(), earlier_cutoff: Int = state.game.cutoff
  for key in keys {
    before = state.game.cutoff
    screen = Screen.of(press(edit state, key, tall_window))
    if key != up and key != down {
      earlier_cutoff = if key == "d" { before } else { state.game.cutoff }
    }

    taken.push(Shot { state, screen, earlier_cutoff })
  }

  taken
}

fn winning_keys(number: DealNumber) -> List<Text> {
  var played = deals.opening_of(number), keys = List<Text>()
  for move in quick_win(played) else panic("every deal is solved") {
    keys.append(keys_for(played, move))
    played.play(move)
  }

  keys
}

fn idle_keys(seed: Int) -> List<Text> {
  keys = key_list("1 2 3 4 1 2 3 4 1 2 3 4 f f d d h u {up} {down} \x1b")
  var rng = random.new(seed)
  List.filled_by(100, _ => keys[rng.below(keys.size)])
}

pub type Tour = every_cutoff | a_win | aimless

// The screens of a few games. Between them they reach every cutoff, and every kind of mark.
pub fn Tour.shots(self) -> List<Shot> {
  match self {
    :every_cutoff => shots(2, key_list("d d d d d d d d u u r h h h h d d d d n"))
    :a_win => shots(3, winning_keys(3))
    :aimless => shots(4, idle_keys(1) + ["r"] + idle_keys(2))
  }
}
