// sounds [--lesson NAME]
//
// A workbench for ordering speech sounds and end markers.
import cli
import io
import screen_io { ScreenIo }
import terminal
import extra/term_ui as ui
import ./editor { Editor }
import ./lessons { Lesson }
import ./view { App }
import ./workbench { Workbench }

// Orders speech sounds and end markers, so that every class can be named as one stretch.
data Options {
  lesson: Lesson?,  // start from ready-made classes
}

Options is cli.Cli { lesson as "--lesson" }

// How long the program has to finish after a signal such as SIGTERM.
const time_to_stop = 5s

// Takes over the terminal, runs the view until it ends, and then puts the terminal back.
fn run_on_screen(edit app: App) -> ui.Ending {
  (ending, received) = terminal.full_screen(time_to_stop, screen => with ScreenIo = screen.io() {
    ui.run(
      edit app,
      ui.Options { uses_alt: false },
      (edit draft, edit provider) => with ui.View = edit provider { view.show(edit draft) },
    )
  })

  // If a signal stopped the program, it exits by that signal once main has returned.
  if received is some(signal) { Signals.exit_with_signal(signal) }
  ending
}

fn main() -> u8 {
  options = cli.read<Options>("sounds") catch e { return cli.report(e) }
  var app = App { editor: Editor(options.lesson?.workbench() else Workbench([], [])) }
  ending = run_on_screen(edit app) catch e {
    return io.report(1, "sounds: can't use the terminal: {e}")
  }

  // Save the user's work however it ended, but act on what they chose only after a quit.
  match ending {
    :quit => 0
    :interrupted => 130  // as a shell reports Ctrl-C
  }
}
