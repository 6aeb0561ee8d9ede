// sounds FILE [--lesson NAME]
//
// A workbench for ordering speech sounds and end markers. The work is saved in FILE as it changes.
import cli
import io
import screen_io { ScreenIo }
import terminal
import extra/term_ui as ui
import ./document
import ./editor { Editor }
import ./lessons { Lesson }
import ./saving { Saver }
import ./storage { Storage }
import ./view { App, State }

// The limits have to allow any file, so this rules out any other way to write one.
claim never uses files except [files.read, Storage.save, Storage.save_beside, Storage.write_handout]

// Orders speech sounds and end markers, so that every class can be named as one stretch.
data Options {
  file: cli.File,   // where the work is kept. It's created if it's missing
  lesson: Lesson?,  // begin a new FILE with ready-made classes
}

Options is cli.Cli { file as "FILE", lesson as "--lesson" }

// How long the program has to finish after a signal such as SIGTERM. Work with hundreds of copies
// takes seconds to save, and at the end that's tried in its own file and then beside it.
const time_to_stop = 20s

// Takes over the terminal, runs the view until it ends, and then puts the terminal back.
fn run_on_screen(edit state: State) -> ui.Ending {
  (ending, received) = terminal.full_screen(time_to_stop, screen => {
    state.saver.save_at_start(state.app.editor)
    with ScreenIo = screen.io() {
      ui.run(edit state, (edit draft, edit provider) => with ui.View = edit provider {
        view.show(edit draft)
      })
    }
  })

  // If a signal stopped the program, it exits by that signal once main has returned.
  if received is some(signal) { Signals.exit_with_signal(signal) }
  ending
}

fn main() -> u8 {
  options = cli.read<Options>("sounds") catch e { return cli.report(e) }
  (opened, bench) = {
    found = storage.open(options.file.path(), options.lesson)
    storage.check_folder(options.file)
    found
  } catch e {
    reason: LogLine = match e {
      io.Error(problem) => "{problem}"
      document.Invalid(invalid) => "can't read that file: {invalid.reason}"
      storage.AlreadyBegun(_) => "that file already exists. To go on with it, leave out --lesson"
    }

    return io.report(1, "sounds: {reason}")
  }

  var state = State {
    app: App { editor: Editor(bench) },
    saver: Saver(opened),
    handout_path: storage.handout_path(options.file),
  }

  exit_code: u8 = match run_on_screen(edit state) {
    :quit => 0
    :interrupted => 130  // as a shell reports Ctrl-C
  } catch e {
    match e {
      io.Error(problem) => io.report(1, "sounds: {problem}")
      storage.ChangedElsewhere(_) =>
        io.report(1, "sounds: something else created that file just now")
      else => io.report(1, "sounds: can't use the terminal: {e}")
    }
  }

  if state.saver.save_at_end(state.app.editor) { exit_code } else { 1 }
}
