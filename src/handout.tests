import ./helpers { Letter, SmallItems, items_from, items_of, sounds_from, work_from }
import ./lessons { Lesson }
import ./model

test "the handout has the counts, the rows, and each class with its names" {
  expect text_of(work_from("a i u [Ṇ] ṛ ḷ [K]", "simple vowels: a i u ṛ ḷ; u i; a u")) == """
    2 of 3 named, 0 repeats, 2 markers

    1. a i u [Ṇ]
    2. ṛ ḷ [K]

    simple vowels
      aK = a i u ṛ ḷ
    u i
      iṆ = i u
    a u
      no name for a u

    """
}

test "every reading is listed, and those that aren't the class say so" {
  expect text_of(work_from("h y [K] [L] s h [L] e", "h y; s h")) == """
    2 of 2 named, 1 repeat, 3 markers

    1. h* y [K]
    2. [L]
    3. s h* [L]
    4. e

    h y
      haK = h y
      haL = h y
      haL = h y s (not this class)
      haL = h (not this class)
    s h
      saL = s h

    """
}

test "an empty part is left out" {
  expect text_of(Workbench([], [])) == "0 of 0 named, 0 repeats, 0 markers\n"
  expect text_of(work_from("a [K] i")) == "0 of 0 named, 0 repeats, 1 marker\n\n1. a [K]\n2. i\n"
  expect text_of(work_from("", "a")) == "0 of 1 named, 0 repeats, 0 markers\n\na\n  no name for a\n"
}

test "Pāṇini's handout has 106 lines, with both readings of haL" {
  lines = text_of(Lesson.panini.workbench()).lines()
  expect lines.size == 106 and lines[0] == "41 of 41 named, 1 repeat, 14 markers"
  expect lines[6] == "5. h* y v r [Ṭ]" and lines[105] == "  śaL = ś ṣ s h"

  at = lines.find("consonants") else panic("it's one of his classes")
  expect lines[at + 1..at + 6].map(line => line.cut_text(" = ").0)
    == ["  haR", "  haL", "  haL", "  yaL", "consonants but y"]
  expect lines[at + 3] == "  haL = h (not this class)"
}

test "a sound that's spelled like a marker or a repeat is in quotes, as on the screen" {
  bench = Workbench([:sound("h*"), :sound("[K]"), :sound("[K]"), :marker("K")], [])
  expect text_of(bench).lines()[2] == "1. “h*” “[K]”* “[K]”* [K]"
}

fn handout_with_title(title: Str) -> Text {
  text_of(Workbench(items_from("a"), [Class { title, members: sounds_from("a") }]))
}

test "a title can't add a line, or send codes to a printer" {
  expect handout_with_title("one\n  aK = a\r\x1b\u{2028}two").lines()[4] == "one   aK = a   two"
}

test "any title takes one line, and an ordinary one is left as it is" (title: Text) {
  lines = handout_with_title(title).lines()
  expect lines.size == 6 and lines[5] == "  no name for a"
  if not title.is_empty() and not title.chars.any(char => char.is_unsafe_to_print()) {
    expect lines[4] == title
  }
}

test "a handout is known by its first line alone" {
  expect is_handout(text_of(work_from("a ".repeat(1201))))
  expect is_handout("0 of 1 named, 1 repeat, 1 marker" + each("", "\n", "\r\nmy notes"))
  expect not is_handout(
    each(
      "\n0 of 1 named, 1 repeat, 1 marker",
      "0 of 1 named, 1 repeat, 1 marker, and my essay",
      "0 of  named, 1 repeat, 1 marker",
      "0 of 1 named, , repeats, 1 marker",
      "\{}",
    )
  )
}

fn model_rows(items: [Item]) -> Text {
  var text = ""
  for at, item in items {
    if at == 0 or items[at - 1] is :marker(_) { text += "{model.row_number(items, at)}." }
    text += " {model.spelling_of(items, item)}"
    if item is :marker(_) or at == items.size - 1 { text += "\n" }
  }

  text
}

fn model_class(items: [Item], class: Class) -> Text {
  sounds = class.members.keys().join(" ")
  :named(names) =
    model.verdict(items, class.members) else return "{sounds}\n  no name for {sounds}\n"

  var text = "{sounds}\n"
  for given in names {
    for stretch in given.readings {
      held = model.sounds_of(items, stretch)
      text += "  {given.name.spoken()} = {held.keys().join(" ")}"
      text += if held == class.members { "\n" } else { " (not this class)\n" }
    }
  }

  text
}

type ModelClasses = List<(Letter, Letter, Letter)> where it.size <= 4

// The model tries every stretch again for each reading.
test "the handout says what the model does" (small: SmallItems<16>, listed: ModelClasses) {
  items = items_of(small)
  classes = listed.map(((first, second, third)) => Class {
    title: "",
    members: Set.of([first.symbol(), second.symbol(), third.symbol()]),
  })

  var expected = model.counts(items, classes.map(class => class.members)).join(", ") + "\n"
  if not items.is_empty() { expected += "\n" + model_rows(items) }
  if not classes.is_empty() { expected += "\n" }
  for class in classes { expected += model_class(items, class) }
  expect text_of(Workbench(items, classes)) == expected
}
