// sounds FILE [--lesson NAME]
//
// A workbench for ordering speech sounds and end markers. The work is saved in FILE as it changes.
import cli
import io
import screen_io { ScreenIo }
import system
import terminal
import extra/term_ui as ui
import extra/tui { Style }
import ./document
import ./editor { Editor }
import ./lessons { Lesson }
import ./storage { Storage }
import ./styles
import ./view { App }

// The limits have to allow any file, so this rules out any other way to write one.
claim never uses files except [files.read, Storage.save, Storage.save_beside, Storage.write_handout]

// Orders speech sounds and end markers, so that every class can be named as one stretch.
data Options {
  file: cli.File,   // where the work is kept. It's created if it's missing
  lesson: Lesson?,  // begin a new FILE with ready-made classes
}

Options is cli.Cli { file as "FILE", lesson as "--lesson" }

// How long the program has to finish after a signal such as SIGTERM. Work with hundreds of copies
// takes seconds to save, and at the end that's tried in its own file and then beside it.
const time_to_stop = 20s
const save_interval = 250ms

type SaveStatus = saved | changed_elsewhere | failed(Text)
data Notice { text: Text, style: Style }

type State {
  app: App,
  storage: Storage,
  // It's none if the work's file has a name that can't be given another ending.
  handout_path: Path?,
  status: SaveStatus = :saved,
  notice: Notice? = none,
}

fn State.save(edit self, overwrites: Bool = false) {
  claim if @status is :saved { Storage.save returned _ }

  // Edited work is unsaved again once its file has been removed or changed.
  if @app.editor.is_edited { @storage.recheck() }

  @status = :saved
  @storage.save(@app.editor.bench, overwrites) catch e {
    @status = match e {
      storage.ChangedElsewhere(_) => :changed_elsewhere
      io.Error(reason) => :failed("{reason}")
    }
  }
}

// The student can go on working while saves fail, and they're tried again.
fn autosave(edit state: State) {
  if ui.every("save", save_interval) { state.save() }

  // Ctrl-Z stops that timer along with the program. The key still goes on to suspend it.
  ui.intercept_keys(event => {
    if event is :key(:char('z'), :ctrl) { state.save() }
    false
  })

  match state.status {
    :saved => {}
    :failed(reason) => ui.text("Not saved: {reason}", style: styles.problem)
    :changed_elsewhere => {
      ui.text(
        "Not saved: something else changed the file. W overwrites it. To keep both, rename it.",
        style: styles.problem,
      )
      if ui.is_pressed(:char('W')) { state.save(overwrites: true) }
    }
  }
}

fn State.write_handout(self) -> Notice {
  path = @handout_path else return not_written("there's no name for it")
  @storage.write_handout(path, @app.editor.bench.value) catch e {
    return not_written(match e {
      storage.KeptForWork(_) => "it would replace the saved work in {path.display()}"
      storage.NotHandout(_) => "{path.display()} has something other than a handout in it"
      storage.BrokenLink(_) => "{path.display()} is a link that leads nowhere"
      io.Error(reason) => reason.unquoted()
    })
  }

  Notice { text: "Handout written to {path.display()}", style: styles.named }
}

fn not_written(reason: Str) -> Notice {
  Notice { text: "Handout not written: {reason}", style: styles.problem }
}

// What came of h is shown until the next key, whoever takes that.
fn handout_key(edit state: State) {
  ui.intercept_keys(_ => {
    state.notice = none
    false
  })

  if ui.is_pressed(:char('h')) { state.notice = state.write_handout() }
  if state.notice is some(notice) { ui.text(notice.text, style: notice.style) }
}

// Takes over the terminal, runs the view until it ends, and then puts the terminal back.
fn run_on_screen(edit state: State) -> ui.Ending {
  (ending, received) = terminal.full_screen(time_to_stop, screen => {
    // A new file is created only now that nothing else can stop the start.
    state.storage.save(state.app.editor.bench)

    with ScreenIo = screen.io() {
      ui.run(edit state, (edit draft, edit provider) => with ui.View = edit provider {
        view.show(edit draft.app)
        autosave(edit draft)
        handout_key(edit draft)
      })
    }
  })

  // If a signal stopped the program, it exits by that signal once main has returned.
  if received is some(signal) { Signals.exit_with_signal(signal) }
  ending
}

// Returns false, and says where the work is instead, if it can't be saved in its own file.
fn State.save_at_end(edit self) -> Bool {
  // **Never lost.** The work is saved, or else goes to a new file, or only failing that is printed.
  claim if result {
    Storage.save returned _
  } else {
    Storage.save_beside returned _ or Console.print called
  }

  claim before Console.print(_) { Storage.save_beside failed _ }

  @save()
  reason: LogLine = match @status {
    :saved => return true
    :changed_elsewhere => "something else changed the file"
    :failed(problem) => "{system.unquoted_line(problem)}"
  }

  bench = @app.editor.bench
  path = @storage.save_beside(bench.value) catch io.Error(_) {
    Console.print(document.encode(bench.value))
    Log.line("sounds: the work isn't saved, so it's printed above: {reason}")
    return false
  }

  name = system.unquoted_line(path.display().trim_prefix("./"))
  Log.line("sounds: the work is kept in {name} instead: {reason}")
  false
}

fn main() -> u8 {
  options = cli.read<Options>("sounds") catch e { return cli.report(e) }
  (opened, bench) = {
    found = storage.open(options.file.path(), options.lesson)
    storage.check_folder(options.file)
    found
  } catch e {
    reason: LogLine = match e {
      io.Error(problem) => "{problem}"
      document.Invalid(invalid) => "can't read that file: {invalid.reason}"
      storage.AlreadyBegun(_) => "that file already exists. To go on with it, leave out --lesson"
    }

    return io.report(1, "sounds: {reason}")
  }

  handout_path: Path? = if options.file.setting().with_extension("txt") is some(name) {
    "{name}"
  } else {
    none
  }

  var state = State { app: App { editor: Editor(bench) }, storage: opened, handout_path }
  exit_code: u8 = match run_on_screen(edit state) {
    :quit => 0
    :interrupted => 130  // as a shell reports Ctrl-C
  } catch e {
    match e {
      io.Error(problem) => io.report(1, "sounds: {problem}")
      storage.ChangedElsewhere(_) =>
        io.report(1, "sounds: something else created that file just now")
      else => io.report(1, "sounds: can't use the terminal: {e}")
    }
  }

  if not state.app.editor.is_edited or state.save_at_end() { exit_code } else { 1 }
}
