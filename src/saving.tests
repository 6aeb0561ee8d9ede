// When and where the real main writes the work.
import server/scenarios {
  HostProcess, becomes_true, read_file, remove_file, set_disk_fault, wait, write_file,
}
import ./helpers { three_rows }
import ./keyboard { clear_line, ctrl_c, ctrl_z, escape, right, up }
import ./scenes {
  all_files, begun, file_from, launch, launch_and_edit, press, quit, saved_rows, screen,
  three_row_work, with_work,
}

const changed_warning = "Not saved: something else changed the file"
const other_work = file_from("p t [K]", "p t")

fn edit_with_faults(replay: Str) {
  with_work(begun, () => {
    app = launch()
    exit_code = simulate(replay: replay, () => {
      app.type_text("m")
      wait(300ms)
      quit(app)
    })

    expect saved_rows() == "a [Ṇ] i" or (saved_rows() == "a i" and exit_code != 0)
    expect not app.terminal_output().contains("something else")
  })
}

type Happening =
  | add_marker
  | undo
  | carry_and_put_back
  | pause
  | file_removed
  | file_replaced
  | name_taken

type Happenings = List<Happening> where it.size <= 8

table Leaving   | exit_code: Int {
  quit          | 0
  ctrl_c        | 130
  input_ended   | 130
  window_closed | 129
  terminated    | 143
}

fn leave(app: HostProcess, leaving: Leaving) -> Int? {
  match leaving {
    :quit => app.type_text("q")
    :ctrl_c => app.type_text(ctrl_c)
    :input_ended => app.close_input()
    :window_closed => app.signal(:hup)
    :terminated => app.signal(:term)
  }

  app.wait_for_exit(5s)
}

// Work that's only looked at.

test "looking at a file doesn't change it" with scenarios {
  with_work(begun, () => {
    app = launch()
    press(app, "{right} ", "Carrying i")
    wait(1s)
    expect quit(app) == 0 and read_file("mine.json") == begun
  })
}

test "reading the page Why doesn't change a file, whatever that says of the group" with scenarios {
  rows = `"rows":[{"sounds":"a i","marker":"K"},{"sounds":"u a","marker":"L"}]`
  contents = `{"forcing_classes":[1,2],` + rows + `,"classes":[{"sounds":"a i"},{"sounds":"u a"}]}`
  with_work(contents, () => {
    app = launch()
    press(app, "y", "It can be done with no repeat")
    expect screen(app).contains("No repeat is needed")
    wait(1s)
    press(app, "yu", "y why")
    expect quit(app) == 0 and read_file("mine.json") == contents
  })
}

test "a removed file stays removed if the work was only looked at" with scenarios {
  keys = each("", "{right}  ", "uU", "e\r", "\te\r", " {up}")
  with_work(three_row_work, () => {
    app = launch_and_edit(keys)
    remove_file("mine.json")
    wait(3s)
    expect quit(app) == 0 and all_files().is_empty()
  })
}

// When an edit is saved.

test "an edit is soon saved, whatever is opened or pressed after it" with scenarios {
  opening = each("", "c", "?", "y", " ")
  control = Char(u8(each(0..27)))
  with_work(begun, () => {
    launch().type_text("m{opening}{control}")
    wait(300ms)
    expect saved_rows() == "a [Ṇ] i"
  })
}

test "an edit survives a power cut a second later" with scenarios {
  with_work(begun, () => {
    press(launch(), "m", "1 marker")
    wait(1s)
    scenarios.power_loss()
    expect saved_rows() == "a [Ṇ] i"
  })
}

test "the last edit is saved before Ctrl-Z stops the program" with scenarios {
  with_work(begun, () => {
    launch().type_text("m{ctrl_z}")
    wait(100ms)
    expect saved_rows() == "a [Ṇ] i"
  })
}

test "the last edit survives Ctrl-C" with scenarios {
  with_work(begun, () => {
    app = launch()
    app.type_text("m{ctrl_c}")
    expect app.wait_for_exit(5s) == 130 and saved_rows() == "a [Ṇ] i"
  })
}

test "the last edit survives a signal" with scenarios {
  with_work(begun, () => {
    app = launch()
    press(app, "m", "1 marker")
    app.signal(each(:term, :hup))
    expect app.wait_for_exit(5s) is not none and saved_rows() == "a [Ṇ] i"
  })
}

test "a class's sounds come back in the order that they were last given" with scenarios {
  with_work(begun, () => {
    app = launch()
    press(app, "\te i\r", "Wanted: a i")
    wait(1s)
    press(app, "e{clear_line}i a\r", "Wanted: i a")
    expect quit(app) == 0
    press(launch(), "", "Wanted: i a")
  })
}

// Saves that fail.

test "a full disk is reported, and the save is tried again" with scenarios {
  with_work(begun, () => {
    app = launch()
    set_disk_fault(:full)
    press(app, "m", "Not saved")
    set_disk_fault(:ok)
    wait(1s)
    expect saved_rows() == "a [Ṇ] i" and not screen(app).contains("Not saved")
  })
}

test "a save that fails is reported while the page Why is open" with scenarios {
  with_work(begun, () => {
    app = launch()
    set_disk_fault(:full)
    press(app, "my", "Not saved")
    expect screen(app).contains("The saving") and screen(app).contains("Esc y close")
  })
}

test "whatever fails, the file has the work from before an edit or after it" with scenarios {
  edit_with_faults("")
}

test "an interrupted save isn't mistaken for someone else's" with scenarios {
  edit_with_faults("cancel(Disk.sync_yielding, 2), task_panic(Disk.sync, 1)")
}

// A file that something else has changed or removed.

test "edited work's file is replaced, and the screen warns with no key pressed" with scenarios {
  (keys, rows) = each(("m", "a [Ṅ] i u [Ṇ] ṛ ḷ e [K] o [C]"), ("mu", three_rows))
  with_work(three_row_work, () => {
    app = launch_and_edit(keys)
    write_file("mine.json", other_work)
    press(app, "", changed_warning)
    expect read_file("mine.json") == other_work

    app.type_text("W")
    expect quit(app) == 0 and saved_rows("mine.json") == rows and all_files().size == 1
  })
}

test "a file that was changed elsewhere is kept, until W is pressed or it's moved" with scenarios {
  with_work(begun, () => {
    app = launch()
    write_file("mine.json", "theirs")
    press(app, "m", "something else changed the file")
    expect read_file("mine.json") == "theirs"

    if each(true, false) { app.type_text("W") } else { remove_file("mine.json") }
    expect quit(app) == 0 and saved_rows() == "a [Ṇ] i"
  })
}

test "no key but W overwrites a file that was changed elsewhere" with scenarios {
  key = Char(u8(each(0..128)))
  with_work(begun, () => {
    app = launch()
    write_file("mine.json", "theirs")
    press(app, "m", "something else changed the file")
    app.type_text("{key}")
    wait(300ms)
    expect (read_file("mine.json") == "theirs") == (key != 'W')
  })
}

test "W does nothing until the help or the page Why is closed" with scenarios {
  opening = each("?", "y")
  with_work(three_row_work, () => {
    app = launch_and_edit("m{opening}")
    write_file("mine.json", other_work)
    wait(2s)
    app.type_text("W")
    wait(1s)
    expect read_file("mine.json") == other_work

    app.type_text(escape)
    wait(1s)
    expect screen(app).contains(changed_warning) and read_file("mine.json") == other_work

    app.type_text("W")
    expect becomes_true(2s, () => not screen(app).contains("Not saved"))
    expect saved_rows("mine.json") == "a [Ṅ] i u [Ṇ] ṛ ḷ e [K] o [C]"
  })
}

test "a removed file is written again, though the only edit was undone" with scenarios {
  with_work(three_row_work, () => {
    app = launch_and_edit("mu")
    remove_file("mine.json")
    if each(true, false) {
      expect becomes_true(2s, () => read_file("mine.json") == three_row_work)
    }

    expect quit(app) == 0 and read_file("mine.json") == three_row_work and all_files().size == 1
  })
}

// Work that's unsaved at the end.

test "saved work that's then removed or overwritten isn't lost on the way out" with scenarios {
  with_work(begun, () => {
    app = launch()
    press(app, "m", "1 marker")
    wait(1s)
    if each(true, false) {
      remove_file("mine.json")
      expect quit(app) == 0 and saved_rows() == "a [Ṇ] i"
    } else {
      write_file("mine.json", begun)
      expect quit(app) == 1 and saved_rows("mine.json.unsaved1") == "a [Ṇ] i"
      expect read_file("mine.json") == begun
    }
  })
}

test "when the window is closed, unsaved work goes to a new file that opens" with scenarios {
  with_work(three_row_work, () => {
    app = launch_and_edit("m")
    write_file("mine.json", other_work)
    press(app, "", changed_warning)
    app.signal(:hup)
    expect app.wait_for_exit(5s) == 129 and read_file("mine.json") == other_work
    expect read_file("mine.json.unsaved1") == file_from("a [Ṅ] i u [Ṇ] ṛ ḷ e [K] o [C]", "a i u")
    press(launch("mine.json.unsaved1"), "", "a [Ṅ]")
  })
}

test "unsaved work takes the first free name, which the last message gives" with scenarios {
  with_work(three_row_work, () => {
    write_file("mine.json.unsaved1", "keep\n")
    app = launch_and_edit("mu")
    write_file("mine.json", other_work)
    expect quit(app) == 1 and read_file("mine.json.unsaved2") == three_row_work
    expect app.terminal_output()
      .trim_end()
      .ends_with("the work is kept in mine.json.unsaved2 instead: something else changed the file")

    expect not app.terminal_output().contains(`"rows"`)
    expect read_file("mine.json") == other_work and read_file("mine.json.unsaved1") == "keep\n"
  })
}

test "unsaved work is printed if no new file can be written either" with scenarios {
  with_work(three_row_work, () => {
    app = launch()
    set_disk_fault(:full)
    press(app, "m", "Not saved")
    expect quit(app) == 1 and app.terminal_output().contains(`"marker": "Ṅ"`)
    expect app.terminal_output().contains("so it's printed above")
    expect read_file("mine.json") == three_row_work and all_files().size == 1
  })
}

test "of two copies that edit at once, one saves and the other keeps its work beside"
    with scenarios {
  with_work(begun, () => {
    (marking, removing) = (launch(), launch())
    simulate(only: [], () => {
      marking.type_text("mq")
      removing.type_text("xq")
      wait(10s)
    })

    marking_won = marking.exit_code() == 0
    (winner, loser) = if marking_won { (marking, removing) } else { (removing, marking) }
    expect winner.exit_code() == 0 and loser.exit_code() == 1
    expect saved_rows() == if marking_won { "a [Ṇ] i" } else { "i" }
    expect saved_rows("mine.json.unsaved1") == if marking_won { "i" } else { "a [Ṇ] i" }
  })
}

test "whatever becomes of the file, edits end up in it or beside it, and others' are kept" (
  happenings: Happenings,
  leaving: Leaving,
) with scenarios {
  with_work(begun, () => {
    app = launch()
    var markers = 0, taken = 0, is_edited = false, is_theirs = false, is_gone = false
    for happening in happenings {
      match happening {
        :add_marker => {
          (markers, is_edited) = (markers + 1, true)
          press(app, "m", "{markers} marker")
        }
        :undo => {
          markers = max(markers - 1, 0)
          press(app, "u", "{markers} marker")
        }
        :carry_and_put_back => {
          is_edited = true
          press(app, " {right}", "Carrying")
          press(app, escape, "pick up")
        }
        :pause => {
          wait(2s)
          expect screen(app).contains(changed_warning) == (is_edited and is_theirs)
          if is_edited and not is_theirs { expect saved_rows().count("[") == markers }
        }
        :file_removed => {
          if read_file("mine.json") is not none { remove_file("mine.json") }
          (is_theirs, is_gone) = (false, true)
        }
        :file_replaced => {
          write_file("mine.json", "theirs")
          (is_theirs, is_gone) = (true, false)
        }
        :name_taken => {
          taken += 1
          write_file("mine.json.unsaved{taken}", "keep")
        }
      }
    }

    is_unsaved = is_edited and is_theirs
    is_signal = leaving is :window_closed | :terminated
    expect leave(app, leaving) == if is_unsaved and not is_signal { 1 } else { leaving.exit_code }

    for number in 1..=taken { expect read_file("mine.json.unsaved{number}") == "keep" }
    beside = "mine.json.unsaved{taken + 1}"
    expect (read_file(beside) is not none) == is_unsaved
    if is_unsaved { expect saved_rows(beside).count("[") == markers }
    expect not app.terminal_output().contains(`"rows"`)

    if is_theirs {
      expect read_file("mine.json") == "theirs"
    } else if is_edited {
      expect saved_rows().count("[") == markers
    } else {
      expect read_file("mine.json") == if is_gone { none } else { begun }
    }
  })
}
