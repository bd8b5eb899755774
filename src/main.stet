// pogo
//
// Plays Pogo Across the River on the terminal until the user quits.
import cli
import io
import screen_io { ScreenIo }
import terminal
import extra/term_ui as ui
import ./app { App }
import ./game { Game }
import ./round { Round, Water }
import ./trip { Mist }
import ./view

// Nothing in the program has a way to quit of its own.
claim before ui.quit() { App.ask_to_quit returned true }

// Deliver the mail across a misty river by pogo stick, and leave enough stones to get home.
data Options {
  river: u32?,           // play this river, and not a random one
  water: Water = :calm,  // how scarce and weak the stones are
  mist: Mist = :thin,    // how hard it is to see ahead
}

Options is cli.Cli { water as "--water", mist as "--mist" }

// A random river has a number that's short enough to remember.
const random_rivers = 10_000

// How long the program has to finish after a signal such as SIGTERM.
const time_to_stop = 5s

// Takes over the terminal, runs the view until it ends, and then puts the terminal back.
fn run_on_screen(edit app: App) -> ui.Ending {
  (ending, received) = terminal.full_screen(time_to_stop, screen => with ScreenIo = screen.io() {
    ui.run(
      edit app,
      view.screen_options,
      (edit draft, edit provider) => with ui.View = edit provider { view.show(edit draft) },
    )
  })

  // If a signal stopped the program, it exits by that signal once main has returned.
  if received is some(signal) { Signals.exit_with_signal(signal) }
  ending
}

fn main() -> u8 {
  options = cli.read<Options>("pogo") catch e { return cli.report(e) }
  number = options.river else u32(Random.below(random_rivers))
  var app = App { game: Game.new(Round.new(number, options.water)), mist: options.mist }
  ending = run_on_screen(edit app) catch e {
    return io.report(1, "pogo: can't use the terminal: {e}")
  }

  match ending {
    :quit => 0
    :interrupted => 130  // as a shell reports Ctrl-C
  }
}
