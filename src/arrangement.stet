// An arrangement is one list of sounds and markers. Its rows aren't stored: each marker closes one,
// so moving a marker regroups the sounds.
import ./symbol { Symbol }

pub type Item = sound(Symbol) | marker(Symbol)

pub fn Item.symbol(self) -> Symbol {
  claim self == :sound(result) or self == :marker(result)

  match self {
    :sound(spelling) | :marker(spelling) => spelling
  }
}

// Returns the sounds among these items, in the order in which they first appear.
pub fn sounds_of(items: [Item]) -> Set<Symbol> {
  // **Markers aren't members,** however they're spelled.
  claim every sound: Symbol { result.has(sound) == items.has(:sound(sound)) }

  var sounds = Set<Symbol>()
  for item in items {
    if item is :sound(sound) { sounds.add(sound) }
  }

  sounds
}

// Counts each listing of a sound after its first.
pub fn count_repeats(items: [Item]) -> Size {
  claim result == repeats_in(items)

  var seen = Set<Symbol>(), repeats: Size = 0
  for at, item in items {
    invariant every sound: Symbol { seen.has(sound) == items[..at].has(:sound(sound)) }

    if item is :sound(sound) and not seen.add(sound) { repeats += 1 }
  }

  repeats
}

pub spec fn repeats_in(items: [Item]) -> Int {
  last = items.last() else return 0
  earlier = items[..items.size - 1]
  repeats_in(earlier) + if last is :sound(_) and earlier.has(last) { 1 } else { 0 }
}

// A row has the items in `start..end`. The last of them is its marker, unless the row is still
// open, which only the final row can be.
pub data Row { start: Size, end: Size }

// **Whole rows.** The rows follow one another from the first item to the last, so each item is in
// just one of them. A marker ends its row, and nothing else does but the end of the items.
pub spec fn are_rows_of(items: [Item], rows: [Row]) -> Bool {
  start_of_row(rows, rows.size) == items.size and every index, row in rows {
    row.start == start_of_row(rows, index) and is_row(items, row)
  }
}

pub spec fn start_of_row(rows: [Row], index: Int) -> Int {
  if 0 < index <= rows.size { rows[index - 1].end } else { 0 }
}

pub spec fn is_row(items: [Item], row: Row) -> Bool {
  row.start < row.end <= items.size
    and (row.start == 0 or items[row.start - 1] is :marker(_))
    and (row.end == items.size or items[row.end - 1] is :marker(_))
    and every at in row.start..row.end - 1 { items[at] is :sound(_) }
}

pub spec fn markers_before(items: [Item], at: Int) -> Int {
  if 0 <= at <= items.size { items[..at].count(item => item is :marker(_)) } else { 0 }
}

pub fn rows_of(items: [Item]) -> List<Row> {
  claim are_rows_of(items, result)

  // A row's position is what `row_at` gives for each of its items.
  claim every index, row in result {
    every at in row.start..row.end { markers_before(items, at) == index }
  }

  var rows = List<Row>(), start: Size = 0
  for at, item in items {
    invariant start == start_of_row(rows, rows.size) and start <= at
    invariant if at == items.size {
      start == at
    } else {
      markers_before(items, at) == rows.size and (start == 0 or items[start - 1] is :marker(_))
    }

    invariant every open in start..at {
      items[open] is :sound(_) and markers_before(items, open) == rows.size
    }

    if item is :marker(_) or at == items.size - 1 {
      rows.push(Row { start, end: at + 1 })
      start = at + 1
    }
  }

  rows
}

// Returns which row has the item at this position, counting from 0.
pub fn row_at(items: [Item], at: Size) -> Size {
  require at < items.size

  claim result == markers_before(items, at)

  items[..at].count(item => item is :marker(_))
}

// Returns the row that has the item at this position.
pub fn row_around(items: [Item], at: Size) -> Row {
  require at < items.size

  claim is_row(items, result) and result.start <= at < result.end

  var start = at, end = at + 1
  while start > 0 and items[start - 1] is :sound(_) { start -= 1 }
  while end < items.size and items[end - 1] is :sound(_) { end += 1 }
  Row { start, end }
}

// **A move changes nothing else.** The other items are all there, in the order that they had.
pub spec fn is_moved(before: [Item], from: Size, to: Size, after: [Item]) -> Bool {
  after.size == before.size
    and from < before.size
    and to < after.size
    and after[to] == before[from]
    and after[..to] + after[to + 1..] == before[..from] + before[from + 1..]
}

// Takes out the item at `from`, and puts it back so that it's at `to`.
pub fn move_item(edit items: List<Item>, from: Size, to: Size) {
  require from < items.size, to < items.size

  claim is_moved(old items, from, to, items)

  item = items.remove(from)
  items.insert(to, item)
}

// **An exchange changes nothing else.** Each row keeps its order, and the other items stay put.
pub spec fn is_exchanged(before: [Item], upper: Row, lower: Row, after: [Item]) -> Bool {
  upper.start <= upper.end
    and upper.end == lower.start
    and lower.start <= lower.end <= before.size
    and after.size == before.size
    and every at, item in before { after[position_after_exchange(at, upper, lower)] == item }
}

pub spec fn position_after_exchange(at: Int, upper: Row, lower: Row) -> Int {
  if upper.start <= at < upper.end { return at + (lower.end - lower.start) }
  if lower.start <= at < lower.end { return at - (upper.end - upper.start) }
  at
}

// Exchanges a row with the one after it.
pub fn swap_rows(edit items: List<Item>, upper: Row, lower: Row) {
  require upper.start <= upper.end, upper.end == lower.start, lower.start <= lower.end <= items.size

  claim is_exchanged(old items, upper, lower, items)
  claim is_permutation(items, old items)

  var swapped = copy items[..upper.start]
  swapped.extend(items[lower.start..lower.end])
  swapped.extend(items[upper.start..upper.end])
  swapped.extend(items[lower.end..])
  items = swapped
}

// Pāṇini's markers, in his order.
const usual_markers: [Str] = ["Ṇ", "K", "Ṅ", "C", "Ṭ", "M", "Ñ", "Ṣ", "Ś", "V", "Y", "R", "L"]

// Returns a marker that isn't in use. Once the usual ones run out, they're numbered.
pub fn unused_marker(items: [Item]) -> Symbol {
  claim not items.has(:marker(result))

  var round = 1
  loop {
    for letter in usual_markers {
      marker: Symbol = if round == 1 { "{letter}" } else { "{letter}{round}" }
      if not items.has(:marker(marker)) { return marker }
    }

    round += 1
  }
}
