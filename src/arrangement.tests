import ./helpers { SmallItem, items_from, items_of, written }

test "a marker isn't a sound, even if it's spelled like one" {
  expect sounds_of(items_from("i a [k] i [a]")).keys() == ["i", "a"]
}

test "each listing of a sound after its first is a repeat" {
  expect count_repeats([]) == 0
  expect count_repeats(items_from("a i [K] a [C] a i")) == 3
  expect count_repeats(items_from("a [a] i [a]")) == 0
}

test "each marker closes a row, and the last row may be open" {
  expect rows_of([]).is_empty()
  rows = rows_of(items_from("a i [K] [C] u"))
  expect rows.map(row => (row.start, row.end)) == [(0, 3), (3, 4), (4, 5)]
}

test "every item is in the row that row_at gives" (small: List<SmallItem>) {
  items = items_of(small)
  rows = rows_of(items)
  for at in 0..items.size {
    row = rows[row_at(items, at)]
    expect row.start <= at < row.end
  }
}

test "an item moves either way" {
  var items = items_from("a i [K] u")
  move_item(edit items, 0, 3)
  expect written(items) == "i [K] u a"
  move_item(edit items, 2, 0)
  expect written(items) == "u i [K] a"
}

test "rows change places with their markers" {
  var items = items_from("a [K] i u [C] e [M] o")
  rows = rows_of(items)
  swap_rows(edit items, rows[1], rows[2])
  expect written(items) == "a [K] e [M] i u [C] o"
}

test "markers never run out" {
  var items = List<Item>()
  for _ in 0..15 { items.push(:marker(unused_marker(items))) }
  expect written(items) == "[Ṇ] [K] [Ṅ] [C] [Ṭ] [M] [Ñ] [Ṣ] [Ś] [V] [Y] [R] [L] [Ṇ2] [K2]"
}
