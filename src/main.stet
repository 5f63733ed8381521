// wrong_century [--holds N] [DEAL]
//
// Plays patience on the terminal until the player quits.
import cli
import io
import screen_io { ScreenIo }
import terminal
import extra/term_ui as ui
import ./app { App }
import ./controls { Controls }
import ./deals { Deal, DealNumber }
import ./game { Holds, max_holds }

// A game of patience in which the years keep changing century.
data Options {
  deal: DealNumber?,         // a number from 1 to 999999, in place of a random deal
  holds: Holds = max_holds,  // how many holds each deal begins with
}

Options is cli.Cli { deal as "DEAL", holds as "--holds N" }

// How long the program has to finish after a signal such as SIGTERM.
const time_to_stop = 5s

// The game is played by single keys, so Esc and a quick second key are two keys, and not Alt.
const screen_options = ui.Options { uses_mouse: false, uses_alt: false }

// All that lasts from one key to the next.
data State { app: App, controls: Controls }

// Takes over the terminal, runs the game until it ends, and then puts the terminal back. The deal's
// number goes with the screen, so it's printed for a player who wants to try that deal again.
fn run_on_screen(edit state: State) -> ui.Ending {
  // `full_screen` only says this of redirected output.
  if not Terminal.is_terminal(:input) { fail terminal.NoTerminal {} }

  (ending, received) = terminal.full_screen(time_to_stop, screen => with ScreenIo = screen.io() {
    palette = ScreenIo.palette()
    ui.run(edit state, screen_options, (edit draft, edit provider) => with ui.View = edit provider {
      draft.controls.run_pass(edit draft.app, palette)
    })
  })

  match received {
    some(signal) => Signals.exit_with_signal(signal)  // This happens once main has returned.
    none => Console.print(farewell(state.app))
  }

  ending
}

fn farewell(app: App) -> Text {
  if app.holds() == max_holds { return "That was deal {app.deal.number}." }
  "That was deal {app.deal.number}, with {app.holds().with_noun("hold", "holds")}."
}

fn refuse(number: DealNumber, holds: Holds) -> u8 {
  io.report(
    2,
    "wrong_century: no win found for deal {number} with --holds {holds}. Try more holds, or another deal.",
  )
}

fn main() -> u8 {
  options = cli.read<Options>("wrong_century") catch e { return cli.report(e) }
  deal = match options.deal {
    none => Deal.random(options.holds)
    some(number) => Deal.find(number, options.holds) else return refuse(number, options.holds)
  }

  var state = State { app: App.new(deal), controls: Controls.new() }
  ending = run_on_screen(edit state) catch e {
    return io.report(1, "wrong_century: can't use the terminal: {e}")
  }

  match ending {
    :quit => 0
    :interrupted => 130  // as a shell reports Ctrl-C
  }
}
