// What h does in the real main. handout.tests has the tests of the text.
import file_details
import server/scenarios { main_host, read_file, set_disk_fault, wait, write_file }
import ./document
import ./handout
import ./helpers { work_from }
import ./keyboard { down, escape, left, right }
import ./lessons { Lesson }
import ./scenes {
  all_files, begun, file_from, launch, press, quit, saved_rows, screen, three_row_work, with_work,
}

const vowels_work = """
  \{"rows":[\{"sounds":"a i u","marker":"Ṇ"},\{"sounds":"ṛ ḷ","marker":"K"}],
  "classes":[\{"title":"simple vowels","sounds":"a i u ṛ ḷ"},\{"sounds":"u i"},\{"sounds":"a u"}]}
  """

fn handout_of(work: Str) -> Text { handout.text_of(document.decode(work)) }

fn link_handout_to(target: Path) {
  main_host().run_function(() => file_details.make_symlink(target, "mine.txt"))
}

// The key, and what the screen says.

test "h writes the handout and says so, and there's nothing to undo" with scenarios {
  with_work(vowels_work, () => {
    app = launch()
    before = screen(app)
    press(app, "h", "Handout written to mine.txt")
    expect read_file("mine.txt") == handout_of(vowels_work)

    app.type_text("u")
    wait(1s)
    expect screen(app) == before
    expect quit(app) == 0 and read_file("mine.json") == vowels_work
  })
}

test "word of the handout lasts until the next key, whichever that is" with scenarios {
  key = each("z", "\t", escape, right, "m", "c", "y", "?")
  with_work(begun, () => {
    app = launch()
    press(app, "h", "Handout written")
    wait(10s)
    expect screen(app).contains("Handout written")
    app.type_text(key)
    wait(1s)
    expect not screen(app).contains("Handout written")
  })
}

test "in a form h is a sound, and it writes nothing behind the help or Why" with scenarios {
  with_work(begun, () => {
    app = launch()
    app.type_text("?h?yhych y\r")
    expect quit(app) == 0 and saved_rows() == "a i h y" and read_file("mine.txt") is none
  })
}

// What's written.

test "a carried sound is written where it is, and the carry goes on" with scenarios {
  with_work(vowels_work, () => {
    app = launch()
    press(app, "h{right} {left}h", "Carrying i")
    press(app, escape, "a i u [Ṇ]")
    expect quit(app) == 0 and read_file("mine.txt") == """
      2 of 3 named, 0 repeats, 2 markers

      1. i a u [Ṇ]
      2. ṛ ḷ [K]

      simple vowels
        iK = i a u ṛ ḷ
      u i
        no name for u i
      a u
        aṆ = a u

      """

    press(launch(), "h", "Handout written")
    expect read_file("mine.txt") == handout_of(vowels_work)
  })
}

test "the handout is the same from any pane, cursor and selected class" with scenarios {
  work = file_from("h y [K] [L] s h [L] e", "h y; s h")
  keys = each("", "{down}{down}", "n") + "\t".repeat(each(0..3))
  with_work(work, () => {
    press(launch(), "{keys}h", "Handout written")
    expect read_file("mine.txt") == handout_of(work)
  })
}

test "Pāṇini's handout is the same on a screen of any size" with scenarios {
  (columns, rows) = each((80, 24), (200, 60))
  with_work(begun, () => {
    write_file("term/other", "")
    app = launch("term/week.2.json --lesson panini")
    app.resize(columns, rows)
    app.type_text("h")
    wait(1s)
    expect screen(app, columns, rows).lines()[rows - 1].contains("written to term/week.2.txt")
    expect read_file("term/week.2.txt") == handout.text_of(Lesson.panini.workbench())
  })
}

test "the handout has the rows on the screen, even if they can't be saved" with scenarios {
  with_work(begun, () => {
    app = launch()
    write_file("mine.json", "theirs")
    press(app, "mh", "Handout written")
    expect read_file("mine.txt") == handout.text_of(work_from("a [Ṇ] i", "a"))
  })
}

test "names that are spelled alike each have one reading, on the screen and in the handout"
    with scenarios {
  with_work(file_from("ha u h [L]", "h; ha u h"), () => {
    app = launch()
    for (keys, reading) in [("", "✓ h in row 1"), ("n", "✓ ha in row 1")] {
      press(app, keys, reading)
      expect screen(app).contains("2 of 2 named") and not screen(app).contains("ways")
    }

    press(app, "h", "Handout written")
    expect read_file("mine.txt") is some(text)
      and text.ends_with("\nh\n  haL = h\nha u h\n  haL = ha u h\n")
  })
}

// Where it's written, and what it may replace.

test "the handout is beside the work's file, with just the last ending changed" with scenarios {
  (file, expected) = each(
    ("blank", "blank.txt"),
    (".hidden", ".hidden.txt"),
    ("notes.txt.json", "notes.txt.txt"),
    ("term.1/week", "term.1/week.txt"),
  )

  with_work(begun, () => {
    write_file("term.1/other", "")
    press(launch(file), "h", "Handout written to {expected}")
    expect read_file(expected) == "0 of 0 named, 0 repeats, 0 markers\n"
  })
}

test "h replaces an empty file or a handout, also through a link, which stays" with scenarios {
  earlier = each("", "41 of 41 named, 1 repeat, 14 markers\n\n1. a i u [Ṇ]\n")
  target = each("mine.txt", "linked.txt")
  with_work(three_row_work, () => {
    write_file(target, earlier)
    if target != "mine.txt" { link_handout_to("linked.txt") }
    press(launch(), "h", "Handout written to mine.txt")
    expect read_file(target) == handout_of(three_row_work) and all_files().size == 2
    expect handout_of(three_row_work).starts_with("1 of 1 named, 0 repeats, 3 markers\n")
  })
}

test "h leaves alone an essay, damaged work, and a link to a thesis or to nothing" with scenarios {
  with_work(three_row_work, () => {
    write_file("thesis.tex", "my thesis\n")
    match each("essay", "damaged", "thesis", "nothing") {
      "essay" => write_file("mine.txt", "my essay\n")
      "damaged" => write_file("mine.txt", three_row_work + ",")
      "thesis" => link_handout_to("thesis.tex")
      else => link_handout_to("gone.txt")
    }

    before = all_files()
    app = launch()
    press(app, "h", "Handout not written: mine.txt")
    expect quit(app) == 0 and all_files() == before
  })
}

test "work that's kept in a .txt file isn't replaced by a handout" with scenarios {
  with_work(begun, () => {
    write_file("mine.txt", begun)
    app = launch(each("mine.txt", "mine.json"))
    press(app, "h", "Handout not written: it would replace the saved work in mine.txt")
    expect quit(app) == 0 and read_file("mine.txt") == begun
  })
}

// Writes that fail.

test "if the handout can't be written, the screen says why and the work goes on" with scenarios {
  with_work(begun, () => {
    write_file("mine.txt/inside", "")
    app = launch()
    press(app, "h", "Handout not written: mine.txt: it's a folder")
    press(app, "m", "1 marker")
    wait(1s)
    expect saved_rows() == "a [Ṇ] i" and quit(app) == 0
  })
}

test "a full disk keeps the earlier handout, and both failures are shown" with scenarios {
  with_work(begun, () => {
    write_file("mine.txt", handout_of(begun))
    app = launch()
    set_disk_fault(:full)
    press(app, "m", "Not saved")
    press(app, "h", "Handout not written")
    expect screen(app).contains("Not saved") and read_file("mine.txt") == handout_of(begun)
  })
}
