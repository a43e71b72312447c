// chimney [--seed N]
//
// Runs Chimney of Red Worms on the terminal until the player quits.
import cli
import colors { ColorSupport }
import io
import screen_io { ScreenIo }
import terminal
import extra/term_ui as ui
import ./app { App }
import ./ending { portrait }
import ./view

// Open and plug the vents of a seafloor chimney, to keep a colony of tube worms alive.
data Options {
  seed: u32?,  // play the same vent field again
}

Options is cli.Cli { seed as "--seed N" }

// A fresh seed is short, so that it's easy to type again.
const fresh_seeds = 100_000

// How long the program has to finish after a signal such as SIGTERM.
const time_to_stop = 5s

// Takes over the terminal, runs the view until it ends, and then puts the terminal back.
fn run_on_screen(edit app: App, support: ColorSupport) -> ui.Ending {
  (outcome, received) = terminal.full_screen(time_to_stop, screen => with ScreenIo = screen.io() {
    ui.run(
      edit app,
      ui.Options { uses_mouse: false, uses_alt: false },
      (edit draft, edit provider) => with ui.View = edit provider {
        view.show(edit draft, support)
      },
    )
  })

  // If a signal stopped the program, it exits by that signal once main has returned.
  if received is some(signal) { Signals.exit_with_signal(signal) }
  outcome
}

fn main() -> u8 {
  options = cli.read<Options>("chimney") catch e { return cli.report(e) }
  var app = App.new(options.seed else u32(Random.below(fresh_seeds)))
  support = terminal.palette(:output)
  outcome = run_on_screen(edit app, support) catch e {
    return io.report(1, "chimney: can't use the terminal: {e}")
  }

  match outcome {
    :quit => {
      for line in portrait(app.world, app.seed, support) { Console.print(line) }
      0
    }
    :interrupted => 130  // as a shell reports Ctrl-C
  }
}
