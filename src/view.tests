// A Session runs the view with no terminal.
import ./helpers { written }
import ./lessons { Lesson }

const up = "\x1b[A"
const down = "\x1b[B"
const right = "\x1b[C"
const left = "\x1b[D"
const home = "\x1b[H"
const end = "\x1b[F"
const escape = "\x1b"

type Student { app: App, session: ui.Session }

fn Student.new(take bench: Workbench, size: (Int, Int) = (80, 24)) -> Student {
  Student { app: App { editor: Editor(bench) }, session: ui.Session.new(size) }
}

// Returns the text on the screen after these keys.
fn Student.press(edit self, keys: Str) -> Text {
  @session.send_keys(keys, uses_alt: false)
  @session.render((edit provider) => with ui.View = edit provider { show(edit @app) }).text()
}

fn Student.rows_after(edit self, keys: Str) -> Text {
  _ = @press(keys)
  written(@app.editor.bench.items)
}

test "a student solves the lesson on repeats" {
  var student = Student(Lesson.repeat.workbench())
  expect student.press("").contains("0 of 5 named   0 repeats   0 markers")
  expect student.press("{right.repeat(3)}m{right.repeat(3)}m{right}m").contains("4 of 5 named")
  expect student.press("{left}r").contains("Carrying h")
  screen = student.press("{up}{up}{home} ")
  expect screen.contains("5 of 5 named   1 repeat   3 markers")
  expect screen.contains("1  h* y r l v [Ṇ]") and not screen.contains("Carrying")
}

test "keys put back, remove, move rows, undo and redo" {
  var student = Student(Workbench(helpers.items_from("a i [K] u [C]"), []))
  expect student.rows_after(" {down}") == "i [K] u a [C]"
  expect student.rows_after(escape) == "a i [K] u [C]"
  expect student.rows_after(">") == "u [C] a i [K]"
  expect student.rows_after("<{end}x") == "a i u [C]"
  expect student.rows_after("u") == "a i [K] u [C]"
  expect student.rows_after("U") == "a i u [C]"
}
