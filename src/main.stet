// live-sale FOLDER
//
// Sorts the comments from a live sari sale into claims, and shows them on the terminal.
import cli
import io
import screen_io { ScreenIo }
import system
import terminal
import extra/term_ui as ui
import ./app { App }
import ./folder
import ./view
import ./warnings

// Shows who claimed each sari in a live sale. FOLDER holds comments.csv, stock.csv and words.txt,
// and perhaps shown.csv.
data Options { folder: cli.File }

Options is cli.Cli { folder as "FOLDER" }

// How long the program has to finish after a signal such as SIGTERM.
const time_to_stop = 5s

// Takes over the terminal, runs the view until it ends, and then puts the terminal back.
fn run_on_screen(edit state: App) -> ui.Ending {
  (ending, received) = terminal.full_screen(time_to_stop, screen => with ScreenIo = screen.io() {
    ui.run(edit state, (edit draft, edit provider) => with ui.View = edit provider {
      view.show(edit draft)
    })
  })

  // If a signal stopped the program, it exits by that signal once main has returned.
  if received is some(signal) { Signals.exit_with_signal(signal) }
  ending
}

fn main() -> u8 {
  options = cli.read<Options>("live-sale") catch e { return cli.report(e) }
  path = options.folder.path()
  (current, unmatched) = folder.load(path) catch failure {
    return io.report(1, "live-sale: {system.unquoted_line(failure.message)}")
  }

  found = warnings.about(current, unmatched)
  var state = App.new(path, current, warnings: found)
  ending = run_on_screen(edit state) catch e {
    return io.report(1, "live-sale: can't use the terminal: {e}")
  }

  match ending {
    :quit => 0
    :interrupted => 130  // as a shell reports Ctrl-C
  }
}
