// These tests run the real main on a simulated machine, where waiting takes no time.
import file_details
import sockets { FakeSignals }
import system { FakeDisk, FakeEnv, FakeLog, FakeStdin, FakeStdout }
import unix { FakeTerminal }
import server/scenarios {
  HostProcess, becomes_true, main_host, read_file, remove_file, run_command, set_disk_fault,
  start_command, wait, write_file,
}
import ./handout
import ./helpers { three_rows, work_from }
import ./keyboard {
  backspace, clear_line, ctrl_c, ctrl_z, delete, down, end, escape, left, right, up, with_alt,
}
import ./scenes {
  all_files, begun, file_from, launch, launch_and_edit, press, quit, saved_rows, screen,
  three_row_work, with_work,
}

const changed_warning = "Not saved: something else changed the file"

test "a lesson is begun, saved and taken up again" with scenarios {
  with_work(begun, () => {
    app = launch("new.json --lesson vowels")
    app.type_text("{end}m")
    expect quit(app) == 0 and saved_rows("new.json") == "a i u ṛ ḷ e ai o au [Ṇ]"
    press(launch("new.json"), "", "3 of 9 named")
  })
}

test "looking at a file doesn't change it" with scenarios {
  with_work(begun, () => {
    app = launch()
    press(app, "{right} ", "Carrying i")
    wait(1s)
    expect quit(app) == 0 and read_file("mine.json") == begun
  })
}

test "reading the page Why doesn't change a file, whatever that says of the group" with scenarios {
  rows = `"rows":[{"sounds":"a i","marker":"K"},{"sounds":"u a","marker":"L"}]`
  contents = `{"forcing_classes":[1,2],` + rows + `,"classes":[{"sounds":"a i"},{"sounds":"u a"}]}`
  with_work(contents, () => {
    app = launch()
    press(app, "y", "It can be done with no repeat")
    expect screen(app).contains("No repeat is needed")
    wait(1s)
    press(app, "yu", "y why")
    expect quit(app) == 0 and read_file("mine.json") == contents
  })
}

test "a save that fails is reported while the page Why is open" with scenarios {
  with_work(begun, () => {
    app = launch()
    set_disk_fault(:full)
    press(app, "my", "Not saved")
    expect screen(app).contains("The saving") and screen(app).contains("Esc y close")
  })
}

test "a class's sounds come back in the order that they were last given" with scenarios {
  with_work(begun, () => {
    app = launch()
    press(app, "\te i\r", "Wanted: a i")
    wait(1s)
    press(app, "e{clear_line}i a\r", "Wanted: i a")
    expect quit(app) == 0
    press(launch(), "", "Wanted: i a")
  })
}

test "the last edit survives Ctrl-C" with scenarios {
  with_work(begun, () => {
    app = launch()
    app.type_text("m{ctrl_c}")
    expect app.wait_for_exit(5s) == 130 and saved_rows() == "a [Ṇ] i"
  })
}

test "the last edit survives a signal" with scenarios {
  with_work(begun, () => {
    app = launch()
    press(app, "m", "1 marker")
    app.signal(each(:term, :hup))
    expect app.wait_for_exit(5s) is not none and saved_rows() == "a [Ṇ] i"
  })
}

test "the last edit is saved before Ctrl-Z stops the program" with scenarios {
  with_work(begun, () => {
    launch().type_text("m{ctrl_z}")
    wait(100ms)
    expect saved_rows() == "a [Ṇ] i"
  })
}

test "an edit is soon saved, whatever is opened or pressed after it" with scenarios {
  opening = each("", "c", "?", "y", " ")
  control = Char(u8(each(0..27)))
  with_work(begun, () => {
    launch().type_text("m{opening}{control}")
    wait(300ms)
    expect saved_rows() == "a [Ṇ] i"
  })
}

test "an edit survives a power cut a second later" with scenarios {
  with_work(begun, () => {
    press(launch(), "m", "1 marker")
    wait(1s)
    scenarios.power_loss()
    expect saved_rows() == "a [Ṇ] i"
  })
}

fn edit_with_faults(replay: Str) {
  with_work(begun, () => {
    app = launch()
    exit_code = simulate(replay: replay, () => {
      app.type_text("m")
      wait(300ms)
      quit(app)
    })

    expect saved_rows() == "a [Ṇ] i" or (saved_rows() == "a i" and exit_code != 0)
    expect not app.terminal_output().contains("something else")
  })
}

test "whatever fails, the file has the work from before an edit or after it" with scenarios {
  edit_with_faults("")
}

test "an interrupted save isn't mistaken for someone else's" with scenarios {
  edit_with_faults("cancel(Disk.sync_yielding, 2), task_panic(Disk.sync, 1)")
}

test "a full disk is reported, and the save is tried again" with scenarios {
  with_work(begun, () => {
    app = launch()
    set_disk_fault(:full)
    press(app, "m", "Not saved")
    set_disk_fault(:ok)
    wait(1s)
    expect saved_rows() == "a [Ṇ] i" and not screen(app).contains("Not saved")
  })
}

test "of two copies that edit at once, one saves and the other keeps its work beside"
    with scenarios {
  with_work(begun, () => {
    (marking, removing) = (launch(), launch())
    simulate(only: [], () => {
      marking.type_text("mq")
      removing.type_text("xq")
      wait(10s)
    })

    marking_won = marking.exit_code() == 0
    (winner, loser) = if marking_won { (marking, removing) } else { (removing, marking) }
    expect winner.exit_code() == 0 and loser.exit_code() == 1
    expect saved_rows() == if marking_won { "a [Ṇ] i" } else { "i" }
    expect saved_rows("mine.json.unsaved1") == if marking_won { "i" } else { "a [Ṇ] i" }
  })
}

test "a file that was changed elsewhere is kept, until W is pressed or it's moved" with scenarios {
  with_work(begun, () => {
    app = launch()
    write_file("mine.json", "theirs")
    press(app, "m", "something else changed the file")
    expect read_file("mine.json") == "theirs"

    if each(true, false) { app.type_text("W") } else { remove_file("mine.json") }
    expect quit(app) == 0 and saved_rows() == "a [Ṇ] i"
  })
}

test "no key but W overwrites a file that was changed elsewhere" with scenarios {
  key = Char(u8(each(0..128)))
  with_work(begun, () => {
    app = launch()
    write_file("mine.json", "theirs")
    press(app, "m", "something else changed the file")
    app.type_text("{key}")
    wait(300ms)
    expect (read_file("mine.json") == "theirs") == (key != 'W')
  })
}

test "saved work that's then removed or overwritten isn't lost on the way out" with scenarios {
  with_work(begun, () => {
    app = launch()
    press(app, "m", "1 marker")
    wait(1s)
    if each(true, false) {
      remove_file("mine.json")
      expect quit(app) == 0 and saved_rows() == "a [Ṇ] i"
    } else {
      write_file("mine.json", begun)
      expect quit(app) == 1 and saved_rows("mine.json.unsaved1") == "a [Ṇ] i"
      expect read_file("mine.json") == begun
    }
  })
}

type Happening =
  | add_marker
  | undo
  | carry_and_put_back
  | pause
  | file_removed
  | file_replaced
  | name_taken

type Happenings = List<Happening> where it.size <= 8

table Leaving   | exit_code: Int {
  quit          | 0
  ctrl_c        | 130
  input_ended   | 130
  window_closed | 129
  terminated    | 143
}

fn leave(app: HostProcess, leaving: Leaving) -> Int? {
  match leaving {
    :quit => app.type_text("q")
    :ctrl_c => app.type_text(ctrl_c)
    :input_ended => app.close_input()
    :window_closed => app.signal(:hup)
    :terminated => app.signal(:term)
  }

  app.wait_for_exit(5s)
}

test "whatever becomes of the file, edits end up in it or beside it, and others' are kept" (
  happenings: Happenings,
  leaving: Leaving,
) with scenarios {
  with_work(begun, () => {
    app = launch()
    var markers = 0, taken = 0, is_edited = false, is_theirs = false, is_gone = false
    for happening in happenings {
      match happening {
        :add_marker => {
          (markers, is_edited) = (markers + 1, true)
          press(app, "m", "{markers} marker")
        }
        :undo => {
          markers = max(markers - 1, 0)
          press(app, "u", "{markers} marker")
        }
        :carry_and_put_back => {
          is_edited = true
          press(app, " {right}", "Carrying")
          press(app, escape, "pick up")
        }
        :pause => {
          wait(2s)
          expect screen(app).contains(changed_warning) == (is_edited and is_theirs)
          if is_edited and not is_theirs { expect saved_rows().count("[") == markers }
        }
        :file_removed => {
          if read_file("mine.json") is not none { remove_file("mine.json") }
          (is_theirs, is_gone) = (false, true)
        }
        :file_replaced => {
          write_file("mine.json", "theirs")
          (is_theirs, is_gone) = (true, false)
        }
        :name_taken => {
          taken += 1
          write_file("mine.json.unsaved{taken}", "keep")
        }
      }
    }

    is_unsaved = is_edited and is_theirs
    is_signal = leaving is :window_closed | :terminated
    expect leave(app, leaving) == if is_unsaved and not is_signal { 1 } else { leaving.exit_code }

    for number in 1..=taken { expect read_file("mine.json.unsaved{number}") == "keep" }
    beside = "mine.json.unsaved{taken + 1}"
    expect (read_file(beside) is not none) == is_unsaved
    if is_unsaved { expect saved_rows(beside).count("[") == markers }
    expect not app.terminal_output().contains(`"rows"`)

    if is_theirs {
      expect read_file("mine.json") == "theirs"
    } else if is_edited {
      expect saved_rows().count("[") == markers
    } else {
      expect read_file("mine.json") == if is_gone { none } else { begun }
    }
  })
}

test "it doesn't start on a damaged file, or put a lesson over work" with scenarios {
  with_work(begun, () => {
    write_file("damaged.json", "[")
    (arguments, message) = each(
      ("damaged.json", "can't read that file"),
      ("mine.json --lesson panini", "already exists"),
      ("nowhere/mine.json", "no such file"),
      ("mine.json", "can't use the terminal"),
    )

    result = run_command(arguments)
    expect result.exit_code == 1 and result.stderr.contains(message)
    expect read_file("mine.json") == begun and read_file("damaged.json") == "["
  })
}

test "the terminal is put back after q, and after SIGTERM"
    with Env = FakeEnv { vars: Map(), arguments: ["mine.json"] },
      Fs, Disk, FileInfo, FileControl = FakeDisk.new(),
      Log = FakeLog.new(),
      Signals = FakeSignals.new(),
      Stdin = FakeStdin { input: [], stays_open: true },
      Stdout, Console = FakeStdout.new(),
      Terminal = FakeTerminal.new() {
  run_as_written()  // If the key or the signal were lost, the program would rightly keep running.
  if each(true, false) {
    Stdin.after(1s, "q")
    expect main() == 0
  } else {
    Signals.after(1s, :term)
    _ = main()
    expect Signals.exit_signal == :term
  }

  expect Terminal.mode is :normal and Stdout.out.contains("Sounds in a Row")
}

const vowels_work = """
  \{"rows":[\{"sounds":"a i u","marker":"Ṇ"},\{"sounds":"ṛ ḷ","marker":"K"}],
  "classes":[\{"title":"simple vowels","sounds":"a i u ṛ ḷ"},\{"sounds":"u i"},\{"sounds":"a u"}]}
  """

fn handout_of(work: Str) -> Text { handout.text_of(document.decode(work)) }

test "h writes the handout and says so, and there's nothing to undo" with scenarios {
  with_work(vowels_work, () => {
    app = launch()
    before = screen(app)
    press(app, "h", "Handout written to mine.txt")
    expect read_file("mine.txt") == handout_of(vowels_work)

    app.type_text("u")
    wait(1s)
    expect screen(app) == before
    expect quit(app) == 0 and read_file("mine.json") == vowels_work
  })
}

test "a carried sound is written where it is, and the carry goes on" with scenarios {
  with_work(vowels_work, () => {
    app = launch()
    press(app, "h{right} {left}h", "Carrying i")
    press(app, escape, "a i u [Ṇ]")
    expect quit(app) == 0 and read_file("mine.txt") == """
      2 of 3 named, 0 repeats, 2 markers

      1. i a u [Ṇ]
      2. ṛ ḷ [K]

      simple vowels
        iK = i a u ṛ ḷ
      u i
        no name for u i
      a u
        aṆ = a u

      """

    press(launch(), "h", "Handout written")
    expect read_file("mine.txt") == handout_of(vowels_work)
  })
}

test "the handout is the same from any pane, cursor and selected class" with scenarios {
  work = file_from("h y [K] [L] s h [L] e", "h y; s h")
  keys = each("", "{down}{down}", "n") + "\t".repeat(each(0..3))
  with_work(work, () => {
    press(launch(), "{keys}h", "Handout written")
    expect read_file("mine.txt") == handout_of(work)
  })
}

test "the handout is beside the work's file, with just the last ending changed" with scenarios {
  (file, expected) = each(
    ("blank", "blank.txt"),
    (".hidden", ".hidden.txt"),
    ("notes.txt.json", "notes.txt.txt"),
    ("term.1/week", "term.1/week.txt"),
  )

  with_work(begun, () => {
    write_file("term.1/other", "")
    press(launch(file), "h", "Handout written to {expected}")
    expect read_file(expected) == "0 of 0 named, 0 repeats, 0 markers\n"
  })
}

test "Pāṇini's handout is the same on a screen of any size" with scenarios {
  (columns, rows) = each((80, 24), (200, 60))
  with_work(begun, () => {
    write_file("term/other", "")
    app = launch("term/week.2.json --lesson panini")
    app.resize(columns, rows)
    app.type_text("h")
    wait(1s)
    expect screen(app, columns, rows).lines()[rows - 1].contains("written to term/week.2.txt")
    expect read_file("term/week.2.txt") == handout.text_of(Lesson.panini.workbench())
  })
}

test "word of the handout lasts until the next key, whichever that is" with scenarios {
  key = each("z", "\t", escape, right, "m", "c", "y", "?")
  with_work(begun, () => {
    app = launch()
    press(app, "h", "Handout written")
    wait(10s)
    expect screen(app).contains("Handout written")
    app.type_text(key)
    wait(1s)
    expect not screen(app).contains("Handout written")
  })
}

test "in a form h is a sound, and it writes nothing behind the help or Why" with scenarios {
  with_work(begun, () => {
    app = launch()
    app.type_text("?h?yhych y\r")
    expect quit(app) == 0 and saved_rows() == "a i h y" and read_file("mine.txt") is none
  })
}

test "if the handout can't be written, the screen says why and the work goes on" with scenarios {
  with_work(begun, () => {
    write_file("mine.txt/inside", "")
    app = launch()
    press(app, "h", "Handout not written: mine.txt: it's a folder")
    press(app, "m", "1 marker")
    wait(1s)
    expect saved_rows() == "a [Ṇ] i" and quit(app) == 0
  })
}

test "a full disk keeps the earlier handout, and both failures are shown" with scenarios {
  with_work(begun, () => {
    write_file("mine.txt", handout_of(begun))
    app = launch()
    set_disk_fault(:full)
    press(app, "m", "Not saved")
    press(app, "h", "Handout not written")
    expect screen(app).contains("Not saved") and read_file("mine.txt") == handout_of(begun)
  })
}

test "the handout has the rows on the screen, even if they can't be saved" with scenarios {
  with_work(begun, () => {
    app = launch()
    write_file("mine.json", "theirs")
    press(app, "mh", "Handout written")
    expect read_file("mine.txt") == handout.text_of(work_from("a [Ṇ] i", "a"))
  })
}

test "work that's kept in a .txt file isn't replaced by a handout" with scenarios {
  with_work(begun, () => {
    write_file("mine.txt", begun)
    app = launch(each("mine.txt", "mine.json"))
    press(app, "h", "Handout not written: it would replace the saved work in mine.txt")
    expect quit(app) == 0 and read_file("mine.txt") == begun
  })
}

fn link_handout_to(target: Path) {
  main_host().run_function(() => file_details.make_symlink(target, "mine.txt"))
}

test "h leaves alone an essay, damaged work, and a link to a thesis or to nothing" with scenarios {
  with_work(three_row_work, () => {
    write_file("thesis.tex", "my thesis\n")
    match each("essay", "damaged", "thesis", "nothing") {
      "essay" => write_file("mine.txt", "my essay\n")
      "damaged" => write_file("mine.txt", three_row_work + ",")
      "thesis" => link_handout_to("thesis.tex")
      else => link_handout_to("gone.txt")
    }

    before = all_files()
    app = launch()
    press(app, "h", "Handout not written: mine.txt")
    expect quit(app) == 0 and all_files() == before
  })
}

test "h replaces an empty file or a handout, also through a link, which stays" with scenarios {
  earlier = each("", "41 of 41 named, 1 repeat, 14 markers\n\n1. a i u [Ṇ]\n")
  target = each("mine.txt", "linked.txt")
  with_work(three_row_work, () => {
    write_file(target, earlier)
    if target != "mine.txt" { link_handout_to("linked.txt") }
    press(launch(), "h", "Handout written to mine.txt")
    expect read_file(target) == handout_of(three_row_work) and all_files().size == 2
    expect handout_of(three_row_work).starts_with("1 of 1 named, 0 repeats, 3 markers\n")
  })
}

test "names that are spelled alike each have one reading, on the screen and in the handout"
    with scenarios {
  with_work(file_from("ha u h [L]", "h; ha u h"), () => {
    app = launch()
    for (keys, reading) in [("", "✓ h in row 1"), ("n", "✓ ha in row 1")] {
      press(app, keys, reading)
      expect screen(app).contains("2 of 2 named") and not screen(app).contains("ways")
    }

    press(app, "h", "Handout written")
    expect read_file("mine.txt") is some(text)
      and text.ends_with("\nh\n  haL = h\nha u h\n  haL = ha u h\n")
  })
}

fn other_work() -> Text { file_from("p t [K]", "p t") }

test "edited work's file is replaced, and the screen warns with no key pressed" with scenarios {
  (keys, rows) = each(("m", "a [Ṅ] i u [Ṇ] ṛ ḷ e [K] o [C]"), ("mu", three_rows))
  with_work(three_row_work, () => {
    app = launch_and_edit(keys)
    write_file("mine.json", other_work())
    press(app, "", changed_warning)
    expect read_file("mine.json") == other_work()

    app.type_text("W")
    expect quit(app) == 0 and saved_rows("mine.json") == rows and all_files().size == 1
  })
}

test "W does nothing until the help or the page Why is closed" with scenarios {
  opening = each("?", "y")
  with_work(three_row_work, () => {
    app = launch_and_edit("m{opening}")
    write_file("mine.json", other_work())
    wait(2s)
    app.type_text("W")
    wait(1s)
    expect read_file("mine.json") == other_work()

    app.type_text(escape)
    wait(1s)
    expect screen(app).contains(changed_warning) and read_file("mine.json") == other_work()

    app.type_text("W")
    expect becomes_true(2s, () => not screen(app).contains("Not saved"))
    expect saved_rows("mine.json") == "a [Ṅ] i u [Ṇ] ṛ ḷ e [K] o [C]"
  })
}

test "a removed file is written again, though the only edit was undone" with scenarios {
  with_work(three_row_work, () => {
    app = launch_and_edit("mu")
    remove_file("mine.json")
    if each(true, false) {
      expect becomes_true(2s, () => read_file("mine.json") == three_row_work)
    }

    expect quit(app) == 0 and read_file("mine.json") == three_row_work and all_files().size == 1
  })
}

test "a removed file stays removed if the work was only looked at" with scenarios {
  keys = each("", "{right}  ", "uU", "e\r", "\te\r", " {up}")
  with_work(three_row_work, () => {
    app = launch_and_edit(keys)
    remove_file("mine.json")
    wait(3s)
    expect quit(app) == 0 and all_files().is_empty()
  })
}

test "when the window is closed, unsaved work goes to a new file that opens" with scenarios {
  with_work(three_row_work, () => {
    app = launch_and_edit("m")
    write_file("mine.json", other_work())
    press(app, "", changed_warning)
    app.signal(:hup)
    expect app.wait_for_exit(5s) == 129 and read_file("mine.json") == other_work()
    expect read_file("mine.json.unsaved1") == file_from("a [Ṅ] i u [Ṇ] ṛ ḷ e [K] o [C]", "a i u")
    press(launch("mine.json.unsaved1"), "", "a [Ṅ]")
  })
}

test "unsaved work takes the first free name, which the last message gives" with scenarios {
  with_work(three_row_work, () => {
    write_file("mine.json.unsaved1", "keep\n")
    app = launch_and_edit("mu")
    write_file("mine.json", other_work())
    expect quit(app) == 1 and read_file("mine.json.unsaved2") == three_row_work
    expect app.terminal_output()
      .trim_end()
      .ends_with("the work is kept in mine.json.unsaved2 instead: something else changed the file")

    expect not app.terminal_output().contains(`"rows"`)
    expect read_file("mine.json") == other_work() and read_file("mine.json.unsaved1") == "keep\n"
  })
}

test "unsaved work is printed if no new file can be written either" with scenarios {
  with_work(three_row_work, () => {
    app = launch()
    set_disk_fault(:full)
    press(app, "m", "Not saved")
    expect quit(app) == 1 and app.terminal_output().contains(`"marker": "Ṅ"`)
    expect app.terminal_output().contains("so it's printed above")
    expect read_file("mine.json") == three_row_work and all_files().size == 1
  })
}

test "Alt keys do nothing in a form or the rows, and Esc alone closes a form" with scenarios {
  with_work(three_row_work, () => {
    app = launch_and_edit("ck kh{with_alt(backspace)}{with_alt("x")} g\r{with_alt("x")}")
    press(app, "cp", "New class")
    app.type_text(escape)
    expect becomes_true(2s, () => not screen(app).contains("New class")) and quit(app) == 0
    expect read_file("mine.json") == file_from("{three_rows} k kh g", "a i u; k kh g")
  })
}

test "Alt-Esc arrives as Esc twice, and closes a form" with scenarios {
  with_work(three_row_work, () => {
    app = launch()
    press(app, "cp", "New class")
    app.type_text("{escape}{escape}")
    expect becomes_true(2s, () => not screen(app).contains("New class"))
    expect quit(app) == 0 and read_file("mine.json") == three_row_work
  })
}

// Each ASCII key but Esc, a letter of another script, and the two ways to send an arrow or Delete.
fn alt_keys() -> List<Text> {
  keys = List.filled_by(128, code => "{Char(u8(code))}").filter(key => key != escape)
  others: List<Text> = ["ṛ", down, "[1;3B", "[1;3D", "[1;7D", delete, "[3;3~"]
  (keys + others).map(key => with_alt(key))
}

test "no key with Alt does anything, wherever it's pressed" with scenarios {
  opening =
    each("", "h", " {right}", "\t", "\t\t", "ck kh{left}", "ck\tmy title", "s", "e", "?", "y")
  with_work(three_row_work, () => {
    app = launch_and_edit("m{opening}")
    (output, files) = (app.terminal_output(), all_files())
    for key in alt_keys() {
      app.type_text(key)
      wait(100ms)
      expect app.terminal_output() == output
    }

    expect app.exit_code() is none and all_files() == files
  })
}

test "a start with no terminal creates nothing, so it can be tried again" with scenarios {
  scenarios.run(main, autostart: false, () => {
    for arguments in ["mine.json --lesson vowels", "mine.json"] {
      result = run_command(arguments)
      expect result.exit_code == 1 and result.stderr.contains("can't use the terminal")
      expect all_files().is_empty()
    }

    press(launch("mine.json --lesson vowels"), "", "0 of 9 named")
    expect read_file("mine.json") == document.encode(Lesson.vowels.workbench())
  })
}

test "however a start fails, the files are as they were" with scenarios {
  path = each("mine.json", "new.json", "link.json", "nowhere/new.json")
  arguments = path + each("", " --lesson vowels", " --lesson unknown")
  obstacle = each("no terminal", "piped input", "piped output")
  with_work(begun, () => {
    main_host().run_function(() => file_details.make_symlink("linked.json", "link.json"))
    before = all_files()
    app = start_command(
      arguments,
      piped_input: if obstacle == "piped input" { "q".bytes } else { none },
      has_piped_output: obstacle == "piped output",
      has_terminal: obstacle != "no terminal",
    )

    expect app.wait_for_exit(5s) == if arguments.ends_with("unknown") { 2 } else { 1 }
    expect all_files() == before
  })
}

test "a new file that can't be written stops the start, and the reason is given" with scenarios {
  with_work(begun, () => {
    set_disk_fault(:full)
    app = start_command("new.json --lesson vowels", has_terminal: true)
    expect app.wait_for_exit(5s) == 1 and all_files().keys() == ["mine.json"]
    expect app.terminal_output().contains(`sounds: "new.json": `)
    expect not app.terminal_output().contains("Sounds in a Row")
  })
}
