// wrong_century [DEAL]
//
// Plays patience on the terminal until the player quits.
import cli
import io
import screen_io { ScreenIo }
import terminal
import extra/term_ui as ui
import ./app { App }
import ./deals { Deal, DealNumber }
import ./view

// A game of patience in which the years keep changing century.
data Options {
  deal: DealNumber?,  // a number from 1 to 999999, in place of a random deal
}

Options is cli.Cli { deal as "DEAL" }

// How long the program has to finish after a signal such as SIGTERM.
const time_to_stop = 5s

// The game is played by single keys, so Esc and a quick second key are two keys, and not Alt.
const screen_options = ui.Options { uses_mouse: false, uses_alt: false }

// Takes over the terminal, runs the view until it ends, and then puts the terminal back. The deal's
// number goes with the screen, so it's printed for a player who wants to try that deal again.
fn run_on_screen(edit app: App) -> ui.Ending {
  (ending, received) = terminal.full_screen(time_to_stop, screen => with ScreenIo = screen.io() {
    palette = ScreenIo.palette()
    ui.run(edit app, screen_options, (edit draft, edit provider) => with ui.View = edit provider {
      view.show(edit draft, palette)
    })
  })

  match received {
    some(signal) => Signals.exit_with_signal(signal)  // This happens once main has returned.
    none => Console.print("That was deal {app.deal.number}.")
  }

  ending
}

fn main() -> u8 {
  options = cli.read<Options>("wrong_century") catch e { return cli.report(e) }
  var app = App.new(Deal.new(options.deal else deals.random_number()))
  ending = run_on_screen(edit app) catch e {
    return io.report(1, "wrong_century: can't use the terminal: {e}")
  }

  match ending {
    :quit => 0
    :interrupted => 130  // as a shell reports Ctrl-C
  }
}
