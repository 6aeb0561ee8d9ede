import ./helpers { class_from, work_from }
import ./lessons { Lesson }

test "with no classes, that's all it says" {
  expect explain(work_from("a a [K]")) == [Passage { text: "There are no classes yet." }]
}

test "Pāṇini's order saves most of the sounds, and its one repeat is forced" {
  passages = explain(Lesson.panini.workbench())
  expect passages.filter_map(passage => passage.heading)
    == ["The saving", "Is a repeat needed?", "The verdict", "What each is for"]
  expect passages[0].text
    == "Listed in full, the classes take 555 sounds.\nThe rows have 43 sounds and 14 markers."
  expect passages[1].text.starts_with("A repeat is needed.")
  expect passages[1].classes
    == ["vowels, y, r, v and h → y h", "semivowels → y l", "consonants but y → l h"]
  expect passages[2].text == "No order has fewer repeats."
  expect passages.size == 4 + 16 and not passages[3].text.contains("Spare")
  expect passages[6]
    == Passage { text: "[Ṅ] (row 3, place 3) is needed by:", classes: ["guṇa diphthongs"], item: 9 }
}

test "a lesson that's just begun has classes with no name, and no item" {
  repeat = explain(Lesson.repeat.workbench())
  expect repeat[1].classes == ["fricatives → ś h", "voiced sounds → y h", "all but h → y ś"]
  expect repeat[2].text == "5 classes have no name."
  expect repeat.size == 4 and repeat[3].text == "There are no markers or repeats yet."

  vowels = explain(Lesson.vowels.workbench())
  expect vowels[1].text.starts_with("No repeat is needed.") and vowels[1].classes.is_empty()
  expect vowels[2].text == "9 classes have no name."
}

test "the verdict goes by the names, the repeats and whether one is needed" {
  (rows, classes, expected) = each(
    ("i a [L]", "a i", "No order has fewer repeats."),
    ("a i a [K] [L]", "a i", "It can be done with no repeat."),
    ("a i a i [K]", "a i", "It can be done with no repeat."),
    ("a i [K] u a [L]", "a i; u a", "It can be done with no repeat."),
    ("a i [K] i u [L] u a [M]", "a i; i u; u a", "Fewer repeats may be possible."),
    ("a i [K] u [L] u a [M]", "a i; i u; u a", "Fewer repeats may be possible."),
    ("a i [K] u [L] a [M]", "a i; i u; u a", "No order has fewer repeats."),
    ("K a [K] u [L] a", "K a; K u", "1 class has no name."),
  )
  expect explain(work_from(rows, classes))[2].text == expected
}

fn spare_in(passages: [Passage]) -> List<Text> {
  passages.filter_map(passage => Text(try passage.text.strip_suffix(" is spare.")))
}

test "spare items are called so, with the advice to remove one at a time" {
  passages = explain(work_from("a i [K] i u [L] u a [M]", "a i; i u; u a"))
  expect passages[1].classes == ["a i → a i", "i u → i u", "u a → u a"]
  expect passages[3].text.ends_with("remove them one at a time.")
  expect spare_in(passages) == ["i (row 2, place 1)", "u (row 3, place 1)"]
  expect spare_in(explain(work_from("a i [K] u [L] a [M]", "a i; i u; u a"))).is_empty()
}

test "a sound can't pass for a marker here either" {
  items: List<Item> = [:sound("[K]"), :sound("[K]"), :marker("K")]
  expect spare_in(explain(Workbench(items, [class_from("a")])))
    == ["“[K]” (row 1, place 1)", "“[K]” (row 1, place 2)", "[K] (row 1, place 3)"]
}
