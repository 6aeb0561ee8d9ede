import ./editor { Editor }
import ./helpers { SmallItems, items_of, members_from, work_from, written }
import ./lessons { Lesson }
import ./model

// Writes each item's spelling, row and place, and then the classes that need it.
fn listed(bench: Workbench) -> List<Text> {
  find_all(bench).map(one => {
    classes = one.needed_by.map(at => bench.classes[at].label()).join("; ")
    "{bench.items[one.at].symbol()} {one.row},{one.place}: {classes}".trim()
  })
}

test "Pāṇini has nothing spare, and needs his last h only where no other name would do" {
  purposes = find_all(Lesson.panini.workbench())
  expect purposes.size == 16 and not purposes.any(one => one.is_spare())
  expect purposes.any(one => (one.row, one.place, one.needed_by.size) == (5, 1, 6))

  lines = listed(Lesson.panini.workbench())
  expect lines.has("Ṅ 3,3: guṇa diphthongs")
  expect lines.has(
    "h 14,1: consonants but y; consonants but y, v; stops and fricatives; fricatives"
  )
}

test "spare items cover for each other" {
  expect listed(work_from("a i a [K] [L]", "a i")) == ["a 1,1:", "a 1,3:", "K 1,4:", "L 2,1:"]
  expect listed(work_from("a i a [L]", "a i")) == ["a 1,1:", "a 1,3:", "L 1,4: a i"]
  expect listed(work_from("i a [L]", "a i")) == ["L 1,3: a i"]
}

test "a repeat may be needed by these rows, though not by every order" {
  expect listed(work_from("a i [K] u a [L]", "a i; u a"))
    == ["a 1,1: a i", "K 1,3: a i", "a 2,2: u a", "L 2,3: u a"]
}

test "a sound that's spelled like a marker isn't a repeat, and the open row is listed" {
  expect listed(work_from("K a [K] u [L] a", "K a; K u"))
    == ["a 1,2: K a", "K 1,3: K a", "L 2,2:", "a 3,1:"]
}

const some_classes = "a; b; a b; a c; b d; c d; a b c; b c d; a b c d; b a"

// The model tries every stretch again for each item and class.
test "the list is the model's" (small: SmallItems<12>) {
  bench = work_from(written(items_of(small)), some_classes)
  expect find_all(bench) == model.purposes_of(bench.items, members_from(some_classes))
}

test "the editor's removal of a listed item unnames just the classes that need it" (
  small: SmallItems<12>,
) {
  bench = work_from(written(items_of(small)), some_classes)
  for purpose in find_all(bench) {
    var editor = Editor(bench)
    for _ in 0..purpose.at { editor.go(:item(:forward)) }
    editor.remove_item()
    for at, verdict in bench.verdicts {
      is_lost = verdict is :named(_) and editor.bench.verdicts[at] is not :named(_)
      expect is_lost == purpose.needed_by.has(at)
    }
  }
}
