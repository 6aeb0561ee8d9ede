// The list of classes and the selected class's pane, as a student reads them.
import ./helpers { Letter, SmallItems, items_of, work_from }
import ./keyboard { back_tab, clear_line, down, end, right, up }
import ./lessons { Lesson }
import ./model
import ./naming { Members }
import ./students { Student, details_in, has_in_order }
import ./workbench { Workbench }

// Each of the two classes has more readings than its pane has room for.
fn work_with_long_panes() -> Workbench { work_from("a i [K] u [K] [K] [K] [K] [K]", "a i; i") }

fn first_screen(bench: Workbench) -> Text {
  var student = Student(bench)
  student.press("")
}

// Goes to the class's pane, and returns all of its words, as they're read by scrolling down a line
// at a time.
fn Student.read_details(edit self) -> Text {
  var in_sight = details_in(@press("\t\t")), seen = copy in_sight
  loop {
    next = details_in(@press(down))
    if next == in_sight { return seen.join(" ").words().list().join(" ") }
    seen.push(next[next.size - 1])
    in_sight = next
  }
}

fn model_list(caption: Str, sounds: [Symbol]) -> Text {
  if sounds.is_empty() { "" } else { " {caption} {sounds.join(" ")}" }
}

fn model_reading(items: [Item], class: Members, stretch: Stretch) -> Text {
  held = model.sounds_of(items, stretch)
  sign = if held == class { "✓" } else { "✗" }
  ends = [stretch.first, stretch.marker].map(
    at => "{items[at].symbol()} in row {model.row_number(items, at)}"
  )
  " {sign} {ends.join(" to ")} {held.keys().join(" ")}"
    + model_list("Intruding:", held.keys().filter(sound => not class.has(sound)))
    + model_list("Left out:", class.keys().filter(sound => not held.has(sound)))
}

fn model_details(items: [Item], class: Members) -> Text {
  wanted = model_list("Wanted:", class.keys())
  var words = ""
  match model.verdict(items, class) {
    :named(names) => {
      for given in names.filter(one => one.readings.size > 1)
          + names.filter(one => one.readings.size == 1) {
        count = given.readings.size
        words += " {given.name.spoken()} "
        words += if count == 1 { "names this class:" } else { "can be read in {count} ways:" }
        for stretch in given.readings { words += model_reading(items, class, stretch) }
      }
    }
    :intruded(nearest) => words =
      "{wanted} No name. The nearest stretch is:{model_reading(items, class, nearest.stretch)}"
    :unplaced(sounds) => words = "{wanted} No name. No stretch holds them all."
      + model_list("No marker after:", sounds.keys().filter(sound => items.has(:sound(sound))))
      + model_list("Not in the rows:", sounds.keys().filter(sound => not items.has(:sound(sound))))
  }

  words.trim()
}

fn model_summary(items: [Item], class: Members) -> Text {
  match model.verdict(items, class) {
    :named(names) => "✓ mine "
      + names
        .map(given => {
          ways: Text = if given.readings.size > 1 { " ({given.readings.size} ways)" } else { "" }
          given.name.spoken() + ways
        })
        .join(" ")
    :intruded(nearest) => "✗ mine + {nearest.intruders.keys().join(" ")}"
    :unplaced(_) => "· mine no stretch"
  }
}

fn expect_screen_of_model(items: [Item], class: Members, size: (Int, Int)) {
  var student = Student(Workbench(items, [Class { title: "mine", members: class }]), size)
  lines = student.press("").lines().map(line => line.words().list().join(" "))

  expect lines[0] == "Sounds in a Row {model.counts(items, [class]).join(" ")}"

  // The list of classes has room for only the first few names.
  summary = (lines[2].split_text("│").get(3) else panic("there's no list")).trim()
  if summary.strip_suffix("…") is some(shown) {
    expect shown.char_count() >= 24 and model_summary(items, class).starts_with(shown)
  } else {
    expect summary == model_summary(items, class)
  }

  expect student.read_details() == model_details(items, class)
}

const class_strokes: [Str] = ["n", "p", "u", "U", "x", "e{clear_line}i\r", "ca i\r", down]

type FewChoices = List<u8> where it.size <= 12

// What's said about a class.

test "a named class shows its name and its stretch" {
  screen = first_screen(work_from("a i [K] u [C]", "mine: u i"))
  expect has_in_order(screen, [
    "✓ mine",
    "iC",
    "iC names this class",
    "✓ i in row 1 to C in row 2",
    " i u ",
  ])
}

test "a class with no name shows what intrudes" {
  screen = first_screen(work_from("a i [K] u e [C]", "mine: a u"))
  expect has_in_order(screen, ["✗ mine", "+ i e", "✗ a in row 1 to C in row 2", "Intruding: i e "])
  expect not screen.contains("aC")
}

test "a class with no stretch shows what it lacks" {
  screen = first_screen(work_from("a [K] i", "mine: a i u"))
  expect has_in_order(screen, ["no stretch", "No marker after: i ", "Not in the rows: u "])
}

test "both readings of haL are on an 80 by 24 screen" {
  var student = Student(Lesson.panini.workbench())
  expect has_in_order(student.press("ppppp"), [
    "✓ consonants ",
    "haL (2 ways)",
    "haL can be read in 2 ways",
    "✓ h in row 5 to L in row 14",
    "h y v r l ñ m",
    "ś ṣ s",
    "✗ h in row 14 to L in row 14",
    "│   h  ",
  ])
}

// Each line that's scrolled to takes a frame, and lines grow with the square of the items.
test "the screen says what the model does, and all of it can be reached" (
  small: SmallItems<12>,
  member: Letter,
  others: List<Letter>,
  is_short: Bool,
) {
  class: Members = Set.of((others + [member]).map(letter => letter.symbol()))
  expect_screen_of_model(items_of(small), class, (80, if is_short { 12 } else { 24 }))
}

// Scrolling.

test "Tab reaches the classes, and then the readings, which scroll" {
  var student = Student(Lesson.panini.workbench(), size: (80, 12))
  expect student.press("\t{down}").contains("aK names this class")
  expect not student.press(up).contains("to Ṇ in row 6")
  expect student.press("\t{down}{down}").contains("to Ṇ in row 6")
  expect student.press("np").contains("aṆ can be read in 2 ways")
  expect student.session.focused_name() == "details"
}

test "every reading of Pāṇini's classes can be reached, though their lines wrap" {
  bench = Lesson.panini.workbench()
  expect_screen_of_model(bench.items, bench.classes[each(0..41)].members, (80, 24))
}

test "an edit that takes readings away leaves the others in sight" {
  var student = Student(work_from("a [K] [K] [K] [K] [K] [K] [K] [K]", "a"))
  expect details_in(student.press("\t\t{end}")).has("✓ a in row 1 to K in row 8")
  screen = student.press("\t{right}xxxxxx")
  expect has_in_order(screen, ["aK can be read in 2 ways", "to K in row 1", "to K in row 2"])
}

test "the class that takes a removed one's place is shown from its name" {
  var student = Student(work_with_long_panes())
  expect details_in(student.press("\t\t{end}{back_tab}x"))[0] == "iK can be read in 6 ways:"
}

test "whichever way another class comes into the pane, it's shown from its top" (
  choices: FewChoices,
) {
  var student = Student(work_with_long_panes())
  _ = student.press("\t")
  for choice in choices {
    before = student.app.editor.bench.classes.get(student.app.editor.selected) else return
    screen = student.press("\t{end}{back_tab}{class_strokes[choice % class_strokes.size]}")
    after = student.app.editor.bench.classes.get(student.app.editor.selected) else return
    if after != before { expect details_in(screen)[0].ends_with("ways:") }
  }
}
