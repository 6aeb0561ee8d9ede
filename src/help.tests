import ./helpers { work_from }
import ./keyboard { escape }
import ./students { Student, has_in_order }
import ./workbench { Workbench }

test "an empty workbench says how to begin, and the keys shown follow the focus" {
  var student = Student(Workbench([], []))
  expect has_in_order(student.press(""), ["Press c", "< > move row", "q quit"])
  screen = student.press("ca\r\t")
  expect screen.contains("↑ ↓ choose") and not screen.contains("Press c")
  expect student.press("\t").contains("↑ ↓ scroll")
}

test "all of the help fits on the screen, and keys don't edit behind it" {
  var student = Student(work_from("a"))
  expect has_in_order(student.press("?x"), ["A sound and a later marker", "Esc close"])
  expect student.rows_after(each(escape, "?", "q")) == "a"
  expect not student.app.shows_help and not student.session.has_quit()
}

test "the hints and the help mention the page Why" {
  var student = Student(Workbench([], []))
  expect student.press("").contains("y why  ? help  q quit")
  expect student.press("?").contains("y       see why the order is economical")
}

test "the help mentions the handout, and is whole at 80 by 24" {
  var student = Student(Workbench([], []))
  lines = student.press("?").lines()
  expect lines[1].contains("╭ Help") and lines[21].contains("Esc close") and lines[22].contains("╰")
  expect lines.any(line => line.contains("h       write a handout") and line.contains("your work"))
}
