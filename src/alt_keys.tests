// These run the real main, since it's the timing of its input that tells Alt from Esc.
import server/scenarios { becomes_true, read_file, wait }
import ./helpers { three_rows }
import ./keyboard { backspace, delete, down, escape, left, right, with_alt }
import ./scenes {
  all_files, file_from, launch, launch_and_edit, press, quit, screen, three_row_work, with_work,
}

// Each ASCII key but Esc, a letter of another script, and the two ways to send an arrow or Delete.
fn alt_keys() -> List<Text> {
  keys = List.filled_by(128, code => "{Char(u8(code))}").filter(key => key != escape)
  others: List<Text> = ["ṛ", down, "[1;3B", "[1;3D", "[1;7D", delete, "[3;3~"]
  (keys + others).map(key => with_alt(key))
}

test "Alt keys do nothing in a form or the rows, and Esc alone closes a form" with scenarios {
  with_work(three_row_work, () => {
    app = launch_and_edit("ck kh{with_alt(backspace)}{with_alt("x")} g\r{with_alt("x")}")
    press(app, "cp", "New class")
    app.type_text(escape)
    expect becomes_true(2s, () => not screen(app).contains("New class")) and quit(app) == 0
    expect read_file("mine.json") == file_from("{three_rows} k kh g", "a i u; k kh g")
  })
}

test "no key with Alt does anything, wherever it's pressed" with scenarios {
  opening =
    each("", "h", " {right}", "\t", "\t\t", "ck kh{left}", "ck\tmy title", "s", "e", "?", "y")
  with_work(three_row_work, () => {
    app = launch_and_edit("m{opening}")
    (output, files) = (app.terminal_output(), all_files())
    for key in alt_keys() {
      app.type_text(key)
      wait(100ms)
      expect app.terminal_output() == output
    }

    expect app.exit_code() is none and all_files() == files
  })
}

test "Alt-Esc arrives as Esc twice, and closes a form" with scenarios {
  with_work(three_row_work, () => {
    app = launch()
    press(app, "cp", "New class")
    app.type_text("{escape}{escape}")
    expect becomes_true(2s, () => not screen(app).contains("New class"))
    expect quit(app) == 0 and read_file("mine.json") == three_row_work
  })
}
