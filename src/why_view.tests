// The page Why as a student uses it. why.tests has the tests of its words.
import ./helpers { items_from, work_from }
import ./keyboard { down, end, escape, right }
import ./lessons { Lesson }
import ./model
import ./students { Choices, Student, has_in_order, strokes }

fn without_spaces(text: Str) -> Text { text.words().list().join("") }

// Opens the page, and returns each part of it that's highlighted on the way down. Spaces are left
// out, since a line may also break inside a long word.
fn Student.read_why(edit self) -> Text {
  var frame = @frame_after("y"), seen = ""
  loop {
    seen += without_spaces(ui.highlighted_text(frame))
    before = copy @app.why
    frame = @frame_after(down)
    if @app.why == before { return seen }
  }
}

fn expect_all_of_why(bench: Workbench) {
  texts = why.explain(bench).map(passage => {
    (passage.heading else "") + passage.text + passage.classes.map(class => "·{class}").join("")
  })

  var student = Student(bench)
  expect student.read_why() == without_spaces(texts.join(""))
}

// Opening and closing.

test "y opens the page from any pane, and Esc or y goes back to that pane" {
  var student = Student(work_from("a i [K]", "a i"))
  before = student.press("\t".repeat(each(0..3)))
  expect has_in_order(student.press("y"), ["The saving", "What each is for", "Esc y close"])
  expect student.press(each(escape, "y")) == before
}

test "opening the page puts down what's carried, where it is, as one step to undo" {
  var student = Student(work_from("a i u [K]", "i a"))
  expect student.press(" {right}{right}y").contains("1 class has no name")
  expect student.rows_after("{escape}{escape}") == "i u a [K]"
  expect student.rows_after("u") == "a i u [K]"
}

test "the page is of the work as it is each time, through undo" {
  var student = Student(work_from("a i u e", "a i; i u; u e; e a; a u"))
  first_group = ["a i → a i", "i u → i u", "u e → u e", "e a → e a", "The verdict"]
  expect has_in_order(student.press("y"), first_group)
  screen = student.press("y\t{down.repeat(3)}xy")
  expect has_in_order(screen, ["a i → a i", "i u → i u", "a u → a u"]) and screen.count("→") == 3
  expect has_in_order(student.press("yuy"), first_group)
}

test "no keys on the page change the work, or what there is to undo and redo" (choices: Choices) {
  var student = Student(work_from("a i a [K] [L]", "a i"))
  expect student.rows_after("xxuy") == "i a [K] [L]"
  before = student.app.editor.bench
  for choice in choices {
    _ = student.press(strokes[choice % strokes.size])
    if student.app.why is none { _ = student.press("y") }
  }

  expect student.app.editor.bench.is_same_work(before.value)
  expect student.rows_after("yU") == "a [K] [L]"
  expect student.rows_after("uu") == "a i a [K] [L]"
}

// Reading all of it.

test "with no classes, the page says only that" {
  var student = Student(work_from("a a [K]"))
  expect student.read_why() == "Therearenoclassesyet."
}

test "all of a lesson's page can be read at 80 by 24" {
  expect_all_of_why(each(Lesson.all).workbench())
}

test "so can a large group, an item that many classes need, and long titles and spellings" {
  ring = List.filled_by(30, at => "s{at} s{(at + 1) % 30}").join("; ")
  expect_all_of_why(work_from("s0 s1 [K]", ring + "; s1 s0".repeat(40)))

  long = each("ṭh", "音", "कि").repeat(900)
  class = workbench.Class { title: "one\n".repeat(30) + "{long} end", members: Set.of([long]) }
  expect_all_of_why(Workbench(items_from("{long} [K] {long}"), [class]))
}

// Going to an item.

test "a student chooses spare items and removes them, from whichever pane" {
  var student = Student(work_from("a i a [K] [L]", "a i"))
  var screen = student.press("\t".repeat(each(0..3)) + "y")
  expect screen.count("is spare.") == 4 and screen.contains("It can be done with no repeat")
  expect ui.highlighted_text(student.frame_after(down.repeat(6))).contains("[K] (row 1, place 4)")

  expect student.rows_after("\rxy") == "a i a [L]"
  expect has_in_order(student.press(""), [
    "a (row 1, place 1) is spare.",
    "a (row 1, place 3) is spare.",
    "[L] (row 1, place 4) is needed by:",
    "· a i",
  ])

  expect student.rows_after("{down.repeat(4)}\rxy") == "i a [L]"
  screen = student.press("")
  expect screen.count("(row ") == 1 and screen.contains("No order has fewer repeats")
}

test "Enter goes to each item in turn, and does nothing above the items" {
  bench = Lesson.panini.workbench()
  downs = each(0..20)
  var student = Student(bench)
  _ = student.press("\ty{down.repeat(downs)}\r")
  if downs < 4 {
    expect student.app.why is not none and student.app.editor.cursor == 0
  } else {
    listed = model.purposes_of(bench.items, [])
    expect student.app.why is none and student.session.focused_name() == "rows"
    expect student.app.editor.cursor == listed[downs - 4].at
  }
}

test "Enter goes to an item from anywhere in a long list of its classes" {
  var student = Student(work_from("a i [K] u", "a i" + "; i a".repeat(40)))
  expect student.rows_after("y{end}\rx") == "a i u"
}
