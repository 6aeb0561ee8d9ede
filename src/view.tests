// The keys of the rows, and the screen as a whole. Each of its parts has tests of its own.
import ./helpers { three_rows, work_from }
import ./keyboard { delete, down, end, escape, home, left, right, up }
import ./lessons { Lesson }
import ./students { Choices, Student, strokes }

test "a student solves the lesson on repeats" {
  var student = Student(Lesson.repeat.workbench())
  expect student.press("").contains("0 of 5 named   0 repeats   0 markers")
  expect student.press("{right.repeat(3)}m{right.repeat(3)}m{right}m").contains("4 of 5 named")
  expect student.press("{left}r").contains("Carrying h")
  screen = student.press("{up}{up}{home} ")
  expect screen.contains("5 of 5 named   1 repeat   3 markers")
  expect screen.contains("1  h* y r l v [Ṇ]") and not screen.contains("Carrying")
}

test "keys put back, remove, move rows, undo and redo" {
  var student = Student(work_from("a i [K] u [C]"))
  expect student.rows_after(" {down}") == "i [K] a u [C]"
  expect student.rows_after(escape) == "a i [K] u [C]"
  expect student.rows_after(">") == "u [C] a i [K]"
  expect student.rows_after("<{end}x") == "a i u [C]"
  expect student.rows_after("u") == "a i [K] u [C]"
  expect student.rows_after("U") == "a i u [C]"
}

test "a carried sound keeps its place from row to row, or is last in a short one" {
  var student = Student(work_from(three_rows, "a i u"))
  expect student.rows_after(" {down}") == "i u [Ṇ] a ṛ ḷ e [K] o [C]"
  expect student.rows_after(up) == three_rows
  expect student.rows_after(" {right}{right} {down}") == "a i [Ṇ] ṛ ḷ u e [K] o [C]"
  expect student.rows_after(down) == "a i [Ṇ] ṛ ḷ e [K] o u [C]"
  expect student.rows_after(down) == "a i [Ṇ] ṛ ḷ e [K] o [C] u"
}

test "a marker is carried down and up, and Esc puts it back" {
  var student = Student(work_from(three_rows, "a i u"))
  expect student.rows_after("{end} {down}") == "a i u ṛ ḷ e [K] [Ṇ] o [C]"
  expect student.rows_after(up) == "[Ṇ] a i u ṛ ḷ e [K] o [C]"
  expect student.rows_after(escape) == three_rows
}

test "adding a marker ends a carry, and each is a step to undo" {
  var student = Student(work_from(three_rows, "a i u"))
  expect student.rows_after(" {right}m") == "i a [Ṅ] u [Ṇ] ṛ ḷ e [K] o [C]"
  expect not student.press("").contains("Carrying")
  expect student.rows_after("u") == "i a u [Ṇ] ṛ ḷ e [K] o [C]"
  expect student.rows_after("u") == three_rows
}

test "Enter and Delete act on an item in the rows, and on a class in their list" {
  var student = Student(work_from(three_rows, "a i u"))
  expect student.press("\r").contains("Carrying a")
  expect student.rows_after("{right}\r{delete}") == "i u [Ṇ] ṛ ḷ e [K] o [C]"
  expect student.press("\t\r").contains("Change the class")
  _ = student.press(escape)
  expect student.press(delete).contains("0 of 0 named")
  expect student.rows_after("") == "i u [Ṇ] ṛ ḷ e [K] o [C]"
}

test "no keys break the view, on a screen of any size" (choices: Choices, columns: u8, rows: u8) {
  var student = Student(Workbench([], []), size: (columns, rows / 4))
  for choice in choices { _ = student.press(strokes[choice % strokes.size]) }

  student.session.resize((80, 24))
  bench = student.app.editor.bench
  expect student.press("").contains("{bench.named_count()} of {bench.classes.size} named")
}
