// A Session runs the view with no terminal.
import ./helpers { written }
import ./lessons { Lesson }

const up = "\x1b[A"
const down = "\x1b[B"
const right = "\x1b[C"
const left = "\x1b[D"
const home = "\x1b[H"
const end = "\x1b[F"
const escape = "\x1b"

type Student { app: App, session: ui.Session }

fn Student.new(take bench: Workbench, size: (Int, Int) = (80, 24)) -> Student {
  Student { app: App { editor: Editor(bench) }, session: ui.Session.new(size) }
}

// Returns the text on the screen after these keys.
fn Student.press(edit self, keys: Str) -> Text {
  @session.send_keys(keys, uses_alt: false)
  @session.render((edit provider) => with ui.View = edit provider { show(edit @app) }).text()
}

fn Student.rows_after(edit self, keys: Str) -> Text {
  _ = @press(keys)
  written(@app.editor.bench.items)
}

test "a student solves the lesson on repeats" {
  var student = Student(Lesson.repeat.workbench())
  expect student.press("").contains("0 of 5 named   0 repeats   0 markers")
  expect student.press("{right.repeat(3)}m{right.repeat(3)}m{right}m").contains("4 of 5 named")
  expect student.press("{left}r").contains("Carrying h")
  screen = student.press("{up}{up}{home} ")
  expect screen.contains("5 of 5 named   1 repeat   3 markers")
  expect screen.contains("1  h* y r l v [Ṇ]") and not screen.contains("Carrying")
}

test "keys put back, remove, move rows, undo and redo" {
  var student = Student(Workbench(helpers.items_from("a i [K] u [C]"), []))
  expect student.rows_after(" {down}") == "i [K] u a [C]"
  expect student.rows_after(escape) == "a i [K] u [C]"
  expect student.rows_after(">") == "u [C] a i [K]"
  expect student.rows_after("<{end}x") == "a i u [C]"
  expect student.rows_after("u") == "a i [K] u [C]"
  expect student.rows_after("U") == "a i u [C]"
}

// Reports whether the screen has these texts, in this order.
fn has_in_order(screen: Str, texts: [Str]) -> Bool {
  var rest = screen
  for text in texts { rest = rest.cut_text(text).1 else return false }
  true
}

fn screen_for(rows: Str, class: Str) -> Text {
  classes: List<workbench.Class> = [
    workbench.Class { title: "mine", members: helpers.sounds_from(class) },
  ]
  var student = Student(Workbench(helpers.items_from(rows), classes))
  student.press("")
}

test "a named class shows its name and its stretch" {
  screen = screen_for("a i [K] u [C]", "u i")
  expect has_in_order(screen, [
    "✓ mine",
    "iC",
    "iC names this class",
    "✓ i in row 1 to C in row 2",
    " i u ",
  ])
}

test "a class with no name shows what intrudes" {
  screen = screen_for("a i [K] u e [C]", "a u")
  expect has_in_order(screen, ["✗ mine", "+ i e", "✗ a in row 1 to C in row 2", "Intruding: i e "])
  expect not screen.contains("aC")
}

test "a class with no stretch shows what it lacks" {
  screen = screen_for("a [K] i", "a i u")
  expect has_in_order(screen, ["no stretch", "No marker after: i ", "Not in the rows: u "])
}

test "both readings of haL are on an 80 by 24 screen" {
  var student = Student(Lesson.panini.workbench())
  expect has_in_order(student.press("ppppp"), [
    "✓ consonants ",
    "haL (2 ways)",
    "haL can be read in 2 ways",
    "✓ h in row 5 to L in row 14",
    "h y v r l ñ m",
    "ś ṣ s",
    "✗ h in row 14 to L in row 14",
    "│   h  ",
  ])
}

test "Tab reaches the classes, and then the readings, which scroll" {
  var student = Student(Lesson.panini.workbench(), size: (80, 12))
  expect student.press("\t{down}").contains("aK names this class")
  expect not student.press(up).contains("to Ṇ in row 6")
  expect student.press("\t{down}{down}").contains("to Ṇ in row 6")
  expect student.press("np").contains("aṆ can be read in 2 ways")
  expect student.session.focused_name() == "details"
}

const clear_line = "\x15"

test "a student enters classes, with or without a title, and names them" {
  var student = Student(Workbench([], []))
  expect student.rows_after("ca i .r\tquick vowels\rci, .r, i\r") == "a i ṛ"
  expect has_in_order(student.press("{end}m"), ["✓ quick vowels", "aṆ", "✓ i ṛ ", "iṆ"])
}

test "a class is changed and removed from its list" {
  var student = Student(Workbench([], []))
  expect student.press("ca i\tfront\r{end}m\te u\r").contains("No marker after: u")
  expect student.app.editor.bench.classes.map(class => class.title) == ["front"]
  expect student.press("x").contains("0 of 0 named")
  expect student.rows_after("x") == "a i [Ṇ] u"
}

test "sounds are added, and sounds and markers are respelled" {
  var student = Student(Workbench([], []))
  expect student.rows_after("sअ k\reh\rme{clear_line}ण्\r") == "अ kh [ण्]"
}

test "a form says what's wrong, and Esc leaves it with nothing changed" {
  var student = Student(Workbench(helpers.items_from("a"), []))
  (keys, problem) = each(
    ("c \r", "at least one sound"),
    ("s\r", "at least one sound"),
    ("e i\r", "one spelling"),
    ("c\u{e000}\r", "can't be shown"),
  )
  expect student.press(keys).contains(problem)
  expect student.rows_after(escape) == "a" and student.app.form is none
  expect student.app.editor.bench.classes.is_empty()
}

test "an empty workbench says how to begin, and the keys shown follow the focus" {
  var student = Student(Workbench([], []))
  expect has_in_order(student.press(""), ["Press c", "< > move row", "q quit"])
  screen = student.press("ca\r\t")
  expect screen.contains("↑ ↓ choose") and not screen.contains("Press c")
  expect student.press("\t").contains("↑ ↓ scroll")
}

test "all of the help fits on the screen, and keys don't edit behind it" {
  var student = Student(Workbench(helpers.items_from("a"), []))
  expect has_in_order(student.press("?x"), ["A sound and a later marker", "Esc close"])
  expect student.rows_after(each(escape, "?", "q")) == "a"
  expect not student.app.shows_help and not student.session.has_quit()
}

const strokes: [Str] = [
  up,
  down,
  left,
  right,
  home,
  end,
  escape,
  " ",
  "\r",
  "\t",
  "r",
  "m",
  "x",
  "<",
  ">",
  "e",
  "n",
  "p",
  "u",
  "U",
  "?",
  "c",
  "ca i\r",
  "ci u\tअ\r",
  "sक् a\r",
]

// Every edit judges every class, so thousands of keys take too long. test/large.py has large work.
type Choices = List<u8> where it.size <= 200

test "no keys break the view, on a screen of any size" (choices: Choices, columns: u8, rows: u8) {
  var student = Student(Workbench([], []), size: (columns, rows / 4))
  for choice in choices { _ = student.press(strokes[choice % strokes.size]) }

  student.session.resize((80, 24))
  bench = student.app.editor.bench
  expect student.press("").contains("{bench.named_count()} of {bench.classes.size} named")
}
