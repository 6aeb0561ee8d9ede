// Works out what each marker and each copy of a repeated sound is for. The screen and the file both
// take it from here.
import ./arrangement { Item, row_at }
import ./stretches { Stretch }
import ./workbench { Workbench }

// The item at `at`, and the positions of the classes that need it. Its row, and its place in that
// row, count from 1.
pub data Purpose { at: Size, row: Size, place: Size, needed_by: List<Size> }

pub fn Purpose.is_spare(self) -> Bool { @needed_by.is_empty() }

// Lists every marker and every copy of a repeated sound, in the rows' order.
pub fn find_all(bench: Workbench) -> List<Purpose> {
  exact = bench.classes.map(class => stretches.find_exact(bench.items, class.members))
  var purposes = List<Purpose>()
  for at, item in bench.items {
    if item is :sound(_) and bench.items.count(other => other == item) == 1 { continue }
    purposes.push(Purpose {
      at,
      row: row_at(bench.items, at) + 1,
      place: place_in_row(bench.items, at),
      needed_by: find_needing(bench.items, exact, at),
    })
  }

  purposes
}

fn place_in_row(items: [Item], at: Size) -> Size {
  marker = items[..at].find_last_where(item => item is :marker(_)) else return at + 1
  at - marker
}

// `exact` has, for each class, the stretches that hold exactly its sounds. A class needs an item if
// it has some, and every one of them relies on that item. A stretch relies on the marker that ends
// it, and on any sound of which it has just one copy.
fn find_needing(items: [Item], exact: [List<Stretch>], at: Size) -> List<Size> {
  (start, end) = span_without_copies(items, at)
  var needing = List<Size>()
  for class, candidates in exact {
    all_rely_on_it = candidates.all(stretch => match items[at] {
      :marker(_) => stretch.marker == at
      :sound(_) => start <= stretch.first <= at and at < stretch.marker <= end
    })

    if all_rely_on_it and not candidates.is_empty() { needing.push(class) }
  }

  needing
}

// Returns the start and the end of the widest range around an item that has no other copy of it.
fn span_without_copies(items: [Item], at: Size) -> (Size, Size) {
  var start = at, end = at + 1
  while start > 0 and items[start - 1] != items[at] { start -= 1 }
  while end < items.size and items[end] != items[at] { end += 1 }
  (start, end)
}
