// Works out what each marker and each copy of a repeated sound is for. The screen and the file both
// take it from here.
part proofs/purposes

import ./arrangement { Item, markers_before, row_at }
import ./proofs/bounds { max_position }
import ./stretches { Stretch, has_name, holds, holds_exactly }
import ./symbol { Symbol }
import ./workbench { Class, Workbench }

// The item at `at`, and the positions of the classes that need it. Its row, and its place in that
// row, count from 1.
pub data Purpose { at: Size, row: Size, place: Size, needed_by: List<Size> }

pub fn Purpose.is_spare(self) -> Bool { @needed_by.is_empty() }

// **True needs.** Removing the item takes the name from exactly the classes that are listed for it.
pub spec fn are_needing(items: [Item], classes: [Class], at: Size, needing: [Size]) -> Bool {
  at < items.size and needing.strictly_sorted((one, other) => one < other) and every class: Size {
    needing.has(class) == (class < classes.size and loses_name(items, classes[class].members, at))
  }
}

pub spec fn loses_name(items: [Item], class: Set<Symbol>, at: Size) -> Bool {
  at < items.size and has_name(items, class) and not has_name(items.without(at), class)
}

pub spec fn is_place(items: [Item], at: Size, place: Size) -> Bool {
  start = at + 1 - place
  0 <= start <= at < items.size
    and (start == 0 or items[start - 1] is :marker(_))
    and every earlier in start..at { items[earlier] is :sound(_) }
}

pub spec fn is_purpose(bench: Workbench, purpose: Purpose) -> Bool {
  purpose.row == markers_before(bench.items, purpose.at) + 1
    and is_place(bench.items, purpose.at, purpose.place)
    and are_needing(bench.items, bench.classes, purpose.at, purpose.needed_by)
}

pub spec fn is_marker_or_copy(items: [Item], at: Size) -> Bool {
  at < items.size and (items[at] is :marker(_) or items.count_of(items[at]) > 1)
}

// **All are listed.** That's every marker and every copy of a repeated sound, in the rows' order.
pub spec fn are_purposes(bench: Workbench, listed: [Purpose]) -> Bool {
  listed.strictly_sorted((one, other) => one.at < other.at)
    and (every one in listed {
      is_marker_or_copy(bench.items, one.at) and is_purpose(bench, one)
    })
    and every at in 0..bench.items.size {
      if is_marker_or_copy(bench.items, at) {
        any one in listed { one.at == at }
      }
    }
}

pub fn find_all(bench: Workbench) -> List<Purpose> {
  claim are_purposes(bench, result)

  exact = bench.classes.map(class => stretches.find_exact(bench.items, class.members))
  var purposes = List<Purpose>()
  for at, item in bench.items {
    invariant purposes.strictly_sorted((one, other) => one.at < other.at)
    invariant every one in purposes {
      one.at < at and is_marker_or_copy(bench.items, one.at) and is_purpose(bench, one)
    }

    invariant every done in 0..at {
      if is_marker_or_copy(bench.items, done) {
        any one in purposes { one.at == done }
      }
    }

    if item is :sound(_) and bench.items.count(other => other == item) == 1 { continue }
    needed_by = find_needing(bench.items, exact, at)
    prove every class in 0..exact.size {
      needed_by.has(class) == loses_name(bench.items, bench.classes[class].members, at)
    } by {
      lost_if_all_rely(bench.items, bench.classes[class].members, exact[class], at)
    }

    (row, place) = (row_at(bench.items, at) + 1, place_in_row(bench.items, at))
    purposes.push(Purpose { at, row, place, needed_by })
  }

  purposes
}

fn place_in_row(items: [Item], at: Size) -> Size {
  claim if at < items.size { is_place(items, at, result) }

  marker = items[..at].find_last_where(item => item is :marker(_)) else return at + 1
  at - marker
}

// A stretch relies on the marker that ends it, and on any sound of which it has just one copy.
spec fn relies_on(items: [Item], stretch: Stretch, at: Size) -> Bool {
  if at >= items.size or stretch.marker >= items.size { return false }
  if items[at] is :marker(_) { return stretch.marker == at }

  stretch.first <= at < stretch.marker
    and every other in stretch.first..stretch.marker { other == at or items[other] != items[at] }
}

spec fn all_rely_on(items: [Item], exact: [Stretch], at: Size) -> Bool {
  exact.size > 0 and every stretch in exact { relies_on(items, stretch, at) }
}

// `exact` has, for each class, the stretches that hold exactly its sounds. A class needs an item if
// it has some, and every one of them relies on that item.
fn find_needing(items: [Item], exact: [List<Stretch>], at: Size) -> List<Size> {
  proved require at < items.size
  proved require every candidates in exact {
    every stretch in candidates { stretch.marker < items.size }
  }

  claim result.strictly_sorted((one, other) => one < other)
  claim every class: Size {
    result.has(class) == (class < exact.size and all_rely_on(items, exact[class], at))
  }

  (start, end) = span_without_copies(items, at)
  var needing = List<Size>()
  for class, candidates in exact {
    invariant every done: Size {
      needing.has(done) == (done < class and all_rely_on(items, exact[done], at))
    }

    all_rely_on_it = candidates.all(stretch => match items[at] {
      :marker(_) => stretch.marker == at
      :sound(_) => start <= stretch.first <= at and at < stretch.marker <= end
    })

    if all_rely_on_it and not candidates.is_empty() { needing.push(class) }
  }

  needing
}

// Returns the start and the end of the widest range around an item that has no other copy of it.
fn span_without_copies(items: [Item], at: Size) -> (Size, Size) {
  require at < items.size

  claim result.0 <= at < result.1 <= items.size
  claim every other in result.0..result.1 { other == at or items[other] != items[at] }
  claim result.0 == 0 or items[result.0 - 1] == items[at]
  claim result.1 == items.size or items[result.1] == items[at]

  var start = at, end = at + 1
  while start > 0 and items[start - 1] != items[at] { start -= 1 }
  while end < items.size and items[end] != items[at] { end += 1 }
  (start, end)
}
