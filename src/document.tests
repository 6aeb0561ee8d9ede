import ./editor { Editor }
import ./helpers { Letter, SmallItem, SmallItems, class_from, items_of, sounds_from, work_from }
import ./lessons { Lesson }
import ./model

fn saved_from(bench: Workbench) -> Saved { json.decode<Saved>(encode(bench)) }

test "the file has the rows, the abbreviations with their readings, and the count of repeats" {
  expected = [
    `{"repeats":1,"forcing_classes":[],`,
    `"spare":[{"row":1,"place":1},{"row":1,"place":2},{"row":2,"place":2}],`,
    `"rows":[{"sounds":"h","marker":"K"},{"sounds":"y h","marker":"L"},{"sounds":"s"}],`,
    `"classes":[{"title":"both","sounds":"y h","abbreviations":[`,
    `{"name":"haL","first":"h","marker":"L","readings":[`,
    `{"from_row":1,"to_row":2,"sounds":"h y","is_exact":true},`,
    `{"from_row":2,"to_row":2,"sounds":"h","is_exact":false}]},`,
    `{"name":"yaL","first":"y","marker":"L","readings":[`,
    `{"from_row":2,"to_row":2,"sounds":"y h","is_exact":true}]}]},`,
    `{"title":"","sounds":"y","abbreviations":[],"intruders":"h"}]}`,
  ].join("")
  expect encode(work_from("h [K] y h [L] s", "both: y h; y")) == json.pretty(expected) + "\n"
}

fn model_class(items: [Item], class: Members) -> SavedClass {
  var saved = SavedClass { sounds: class.keys().join(" ") }
  verdict = model.verdict(items, class)
  if verdict is :intruded(nearest) { saved.intruders = nearest.intruders.keys().join(" ") }
  :named(names) = verdict else return saved
  for given in names {
    listed = given.readings.map(stretch => SavedReading {
      from_row: model.row_number(items, stretch.first),
      to_row: model.row_number(items, stretch.marker),
      sounds: model.sounds_of(items, stretch).keys().join(" "),
      is_exact: model.sounds_of(items, stretch) == class,
    })

    name = given.name
    saved.abbreviations.push(SavedAbbreviation {
      name: name.spoken(),
      first: name.first,
      marker: name.marker,
      readings: listed,
    })
  }

  saved
}

// The model tries every stretch again for each reading.
test "the file's text says what the model does" (
  small: SmallItems<16>,
  one: Letter,
  other: Letter,
) {
  items = items_of(small)
  classes: List<Members> = [sounds_from(one.name), sounds_from("{one.name} {other.name}")]
  saved = saved_from(Workbench(items, classes.map(members => Class { title: "", members })))

  expect saved.repeats == model.repeat_count(items)
  expect saved.classes == classes.map(members => model_class(items, members))

  all_listed = model.purposes_of(items, [classes[0], classes[1]])
  spare = all_listed.filter(listed => listed.needed_by.is_empty())
  expect saved.spare == spare.map(listed => SavedPlace { row: listed.row, place: listed.place })
}

test "each lesson reads back" {
  bench = each(Lesson.all).workbench()
  expect decode(encode(bench)) == bench
}

test "any work reads back" (small: List<SmallItem>, listed: List<(Text, Letter, Letter)>) {
  set_time_limit(120s)  // Long generated rows have a great many readings to write.
  classes = listed.map(((title, one, other)) => Class {
    title,
    members: Set.of([one.symbol(), other.symbol()]),
  })

  bench = Workbench(items_of(small), classes)
  expect decode(encode(bench)) == bench
}

// The file lists every reading, and n copies of a sound and of a marker have n * n of them.
type TypedLine = Text where it.size <= 40
type TypedLines = List<(TypedLine, Bool)> where it.size <= 6

test "any spellings read back, in their order" (typed: TypedLines) {
  var items = List<Item>(), classes = List<Class>()
  for (text, are_markers) in typed {
    spellings = symbol.parse_typed(text) catch symbol.Unprintable(_) { [] }
    for spelling in spellings {
      items.push(if are_markers { :marker(spelling) } else { :sound(spelling) })
    }

    if Members.of(Set.of(spellings)) is some(members) {
      classes.push(Class { title: text, members })
    }
  }

  expect_reads_back(items, classes)
}

test "spellings that look like JSON, or that begin with an accent, read back" {
  spellings = symbol.parse_all("\" \\ [K] h* .r null \u{301}a \u{94d} e \u{323} \u{1100}")
  items = spellings.map(one => Item.sound(one)) + spellings.map(one => Item.marker(one))
  expect spellings.size == 11
  expect_reads_back(items, [Class { title: "\n", members: Set.of(spellings.reversed()) }])
}

fn expect_reads_back(items: List<Item>, classes: List<Class>) {
  opened = decode(encode(Workbench(items, classes)))
  expect opened.items == items
  expect opened.classes.map(class => (class.title, class.members.keys()))
    == classes.map(class => (class.title, class.members.keys()))
}

test "names and counts in a file aren't believed" {
  bench = Lesson.panini.workbench()
  edited = decode(encode(bench).replace(`"h y v r"`, `"y v r"`))
  expect edited.repeats == 0 and edited.named_count() == 35
}

test "the file has the group that forces a repeat, counted from 1" {
  expect saved_from(Lesson.panini.workbench()).forcing_classes == [10, 13, 38]
  expect saved_from(work_from("a i [K] u a [L]", "a i; u a")).forcing_classes == []
}

test "the saved group follows the classes, through edits of the rows and undo" {
  var editor = Editor(work_from("a i u e", "a i; i u; u e; e a; a u"))
  editor.add_marker()
  expect saved_from(editor.bench.value).forcing_classes == [1, 2, 3, 4]
  editor.select_class(3)
  editor.remove_class()
  expect saved_from(editor.bench.value).forcing_classes == [1, 2, 4]
  editor.undo()
  expect saved_from(editor.bench.value).forcing_classes == [1, 2, 3, 4]
  editor.put_class(class_from("u a"), replacing: 2)
  expect saved_from(editor.bench.value).forcing_classes == [1, 2, 3]
}

fn saved_spare_of(bench: Workbench) -> List<(Size, Size)> {
  saved_from(bench).spare.map(one => (one.row, one.place))
}

test "the file has the row and the place of each spare item" {
  expect saved_spare_of(Lesson.panini.workbench()) == []
  expect saved_spare_of(work_from("a i a [K] [L]", "a i")) == [(1, 1), (1, 3), (1, 4), (2, 1)]
  expect saved_spare_of(work_from("a [K]")) == [(1, 2)]
}

test "a file's own group and spare items aren't believed, and an older file has neither" {
  said =
    each(`"forcing_classes":[1,2],`, `"forcing_classes":[0,99],"spare":[{"row":9,"place":0}],`, "")
  rows = `"rows":[{"sounds":"a i","marker":"K"},{"sounds":"u a","marker":"L"}]`
  classes = `"classes":[{"sounds":"a i"},{"sounds":"u a"}]`
  expect decode("\{{said}{rows},{classes}}") == work_from("a i [K] u a [L]", "a i; u a")
}

fn refusal(rows: Str, classes: Str) -> Text {
  _ = decode("\{\"rows\":[{rows}],\"classes\":[{classes}]}") catch invalid {
    return "{invalid.reason}"
  }

  "accepted"
}

test "a damaged file is refused, with the place" {
  expect refusal(`{"sounds":"a"}`, `{"sounds":"a"}`) == "accepted"
  expect refusal(`{"sounds":"a"},{"sounds":"i"}`, "") == "row 1 has no marker, and isn't the last"
  expect refusal(`{"sounds":"a","marker":"K C"}`, "") == "row 1 needs exactly one marker"
  expect refusal(`{"sounds":"\u001b"}`, "") == "row 1 has a character that can't be shown"
  expect refusal("", `{"sounds":"a"},{"sounds":" "}`) == "class 2 has no sounds"
  expect decode(each("", "\{}", "[")) fails Invalid { .. }
}

test "a field that the next save would drop is refused" {
  reason = refusal("", `{"sounds":"a","remark":"mine"}`)
  expect reason.starts_with(`"classes[0].*": isn't known`)
}
