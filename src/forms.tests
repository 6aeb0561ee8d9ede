import ./arrangement { Item }
import ./helpers { work_from }
import ./keyboard { clear_line, end, escape, right }
import ./students { Student, details_in, has_in_order }
import ./workbench { Workbench }

// Spellings are built from the signs and letters that typed accents use, in both encodings.
const pieces: [Str] = [".", "\"", "~", "=", "r", "n", "s", "a", "ṛ", "\u{323}", "\u{304}", " "]

type Pieces = List<u8> where it.size <= 20

test "a student enters classes, with or without a title, and names them" {
  var student = Student(Workbench([], []))
  expect student.rows_after("ca i .r\tquick vowels\rci, .r, i\r") == "a i ṛ"
  expect has_in_order(student.press("{end}m"), ["✓ quick vowels", "aṆ", "✓ i ṛ ", "iṆ"])
}

test "a class is changed and removed from its list" {
  var student = Student(Workbench([], []))
  expect student.press("ca i\tfront\r{end}m\te u\r").contains("No marker after: u")
  expect student.app.editor.bench.classes.map(class => class.title) == ["front"]
  expect student.press("x").contains("0 of 0 named")
  expect student.rows_after("x") == "a i [Ṇ] u"
}

test "it's the selected class that's changed or removed" {
  var student = Student(Workbench([], []))
  _ = student.press("ca\rci\rcu\rp\te o\r")
  expect student.app.editor.bench.classes.map(class => class.label()) == ["a", "i o", "u"]
  _ = student.press("x")
  expect student.app.editor.bench.classes.map(class => class.label()) == ["a", "u"]
}

test "sounds are added, and sounds and markers are respelled" {
  var student = Student(Workbench([], []))
  expect student.rows_after("sअ k\reh\rme{clear_line}ण्\r") == "अ kh [ण्]"
}

test "respelling a repeated sound changes just that copy, and no class" {
  bench = work_from("h y [K] s h [L]", "h y; s h")
  var student = Student(bench)
  expect student.press("").contains("2 of 2 named   1 repeat ")
  expect student.rows_after("e{clear_line}H\r") == "H y [K] s h [L]"
  expect student.app.editor.bench.classes == bench.classes

  screen = student.press("")
  expect screen.contains("1 of 2 named   0 repeats") and details_in(screen).has("Intruding: s")
}

test "in a form, y is a sound" {
  var student = Student(Workbench([], []))
  expect student.rows_after("cy\r") == "y" and student.app.why is none
}

test "giving a class a title doesn't change a sound that a file spells as .r" {
  var student = Student(work_from("a .r [K]", "a .r"))
  expect student.rows_after("\te\tmine\r") == "a .r [K]"
  expect has_in_order(student.press(""), ["✓ mine", "aK"])
}

test "a form changes no spelling that the student leaves alone" (choices: Pieces) {
  sounds = symbol.parse_all("k " + choices.map(choice => pieces[choice % pieces.size]).join(""))
  items = sounds.map(sound => Item.sound(sound)) + sounds.map(sound => Item.marker(sound))
  bench = Workbench(items, [workbench.Class { title: "mine", members: Set.of(sounds) }])
  var student = Student(bench)
  _ = student.press("e\r{right}".repeat(items.size) + "\te\r")
  expect student.app.editor.bench.is_same_work(bench)

  _ = student.press("e .t\r")
  expect student.app.editor.bench.classes[0].members == Set.of(sounds + ["ṭ"])
}

test "an anusvāra can be seen in the rows, and in the name that it begins" {
  var student = Student(Workbench([], []))
  screen = student.press("c\u{902} \u{903}\r{end}m")
  expect has_in_order(screen.lines()[2], ["1 ", "\u{902}", "\u{903}", "[Ṇ]"])
  expect screen.contains("\u{902}Ṇ names this class")
}

test "a form says what's wrong, and Esc leaves it with nothing changed" {
  var student = Student(work_from("a"))
  (keys, problem) = each(
    ("c \r", "at least one sound"),
    ("s\r", "at least one sound"),
    ("e i\r", "one spelling"),
    ("c\u{e000}\r", "can't be shown"),
  )
  expect student.press(keys).contains(problem)
  expect student.rows_after(escape) == "a" and student.app.form is none
  expect student.app.editor.bench.classes.is_empty()
}
