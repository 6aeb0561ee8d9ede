// What a student can do to a workbench, with undo. This module knows nothing about the screen.
import ./arrangement {
  Item, Row, is_exchanged, is_moved, is_row, position_after_exchange, row_around,
}
import ./symbol { Symbol }
import ./workbench { Class, Workbench }

pub table Direction | step: Int {
  back              | -1
  forward           | 1
}

pub type Motion = item(Direction) | row(Direction) | row_start | row_end

data Version { bench: Frozen<Workbench>, cursor: Size, selected: Size }

pub type Editor {
  pub readonly bench: Frozen<Workbench>,
  // The positions of an item and of a class. Each is 0 while there's nothing to point at.
  pub readonly cursor: Size = 0,
  pub readonly selected: Size = 0,
  // While the item at the cursor is carried, this is how things were before it was picked up.
  before_carry: Version? = none,
  past: List<Version> = [],
  future: List<Version> = [],
  pub readonly is_edited: Bool = false,
}
  // **No edit goes unnoticed.** Work counts as edited from its first change on, even if that's
  // undone.
  claim every method {
    if old @is_edited or not @bench.is_same_work((old @bench).value) { @is_edited }
  }

pub fn Editor.new(take bench: Workbench) -> Editor { Editor { bench: Frozen.of(bench) } }

pub fn Editor.current_item(self) -> Item? { @bench.items.get(@cursor) }

pub fn Editor.is_carrying(self) -> Bool { @before_carry is not none }

// The sound at `at` is in one of these rows, and the other is the next in that direction.
spec fn are_rows_to_cross(
  items: [Item],
  at: Size,
  direction: Direction,
  from: Row,
  to: Row,
) -> Bool {
  is_row(items, from)
    and is_row(items, to)
    and from.start <= at < from.end
    and items[at] is :sound(_)
    and if direction is :back { to.end == from.start } else { from.end == to.start }
}

// **A carried sound keeps its place.** It's as far from the start of its new row as it was from
// that of its old one, or else it's the last sound there.
spec fn keeps_place(before: [Item], at: Size, direction: Direction, landed: Size) -> Bool {
  every from: Row, to: Row {
    if are_rows_to_cross(before, at, direction, from, to) {
      sounds = to.end - to.start - if before[to.end - 1] is :marker(_) { 1 } else { 0 }

      // A row below starts one item sooner once the sound has been taken out.
      start = if direction is :back { to.start } else { to.start - 1 }
      landed - start == min(at - from.start, sounds)
    }
  }
}

// Moves the cursor, and takes along the item that's being carried.
pub fn Editor.go(edit self, motion: Motion) {
  // **A move changes nothing else,** whichever key made it.
  claim identical(@bench.classes, old @bench.classes)
  claim if old @is_carrying() and not (old @bench.items).is_empty() {
    is_moved(old @bench.items, old @cursor, @cursor, @bench.items)
  } else {
    @bench.items == old @bench.items
  }

  claim if old @is_carrying() and motion is :row(direction) {
    keeps_place(old @bench.items, old @cursor, direction, @cursor)
  }

  if @bench.items.is_empty() { return }
  if @is_carrying() {
    var items = copy @bench.items
    to = carry_target(items, @cursor, motion)
    arrangement.move_item(edit items, @cursor, to)
    @set_items(items, to)
  } else {
    @cursor = cursor_target(@bench.items, @cursor, motion)
  }
}

// Puts the cursor on an item, and leaves behind whatever is being carried.
pub fn Editor.go_to(edit self, at: Size) {
  require at < @bench.items.size

  claim @cursor == at and identical(@bench, old @bench)

  @put_down()
  @cursor = at
}

// Returns the row above or below this one, if there is one.
fn next_row(items: [Item], row: Row, direction: Direction) -> Row? {
  match direction {
    :back => if row.start > 0 { row_around(items, row.start - 1) } else { none }
    :forward => if row.end < items.size { row_around(items, row.end) } else { none }
  }
}

fn cursor_target(items: [Item], at: Size, motion: Motion) -> Size {
  row = row_around(items, at)
  match motion {
    :item(direction) => (at + direction.step).clamp(0, items.size - 1)
    :row(direction) => {
      next = next_row(items, row, direction) else return at
      min(next.start + at - row.start, next.end - 1)
    }
    :row_start => row.start
    :row_end => row.end - 1
  }
}

// A carried marker goes wherever the cursor would. A sound that's sent to another row, or to the
// end of its own, has to land before that row's marker.
fn carry_target(items: [Item], at: Size, motion: Motion) -> Size {
  claim if motion is :row(direction) { keeps_place(items, at, direction, result) }

  if items[at] is :marker(_) { return cursor_target(items, at, motion) }
  match motion {
    :item(_) | :row_start => cursor_target(items, at, motion)
    :row(direction) => sound_target(items, at, direction)
    :row_end => end_of_sounds(items, row_around(items, at)) - 1
  }
}

// Returns where a sound lands when it's carried up or down. Up from the first row it stays put.
// Down from the last it goes to the very end, which begins a new row if that one is closed.
fn sound_target(items: [Item], at: Size, direction: Direction) -> Size {
  claim keeps_place(items, at, direction, result)

  row = row_around(items, at)
  next = next_row(items, row, direction) else {
    return if direction is :back { at } else { items.size - 1 }
  }

  to = min(next.start + at - row.start, end_of_sounds(items, next))

  // Taking the sound out moves a row below it back by one.
  if direction is :back { to } else { to - 1 }
}

fn end_of_sounds(items: [Item], row: Row) -> Size {
  if items[row.end - 1] is :marker(_) { row.end - 1 } else { row.end }
}

pub fn Editor.pick_up(edit self) {
  @put_down()
  if not @bench.items.is_empty() { @before_carry = @version() }
}

// A whole carry is one step to undo.
pub fn Editor.put_down(edit self) {
  if @before_carry.take() is some(before) { @remember(before) }
}

pub fn Editor.put_back(edit self) {
  if @before_carry.take() is some(before) { @restore(before) }
}

// These items were put after the cursor, and nothing else has changed.
spec fn is_inserted(before: Editor, added: [Item], after: Editor) -> Bool {
  items = before.bench.items
  at = min(before.cursor + 1, items.size)
  after.bench.items == items[..at] + added + items[at..]
    and identical(after.bench.classes, before.bench.classes)
}

// Copies the item at the cursor, and picks up the copy.
pub fn Editor.repeat_item(edit self) {
  claim if old @current_item() is some(item) { is_inserted(old self, [item], self) }

  item = @current_item() else return
  @pick_up()
  @insert_after_cursor([item])
}

pub fn Editor.add_sounds(edit self, sounds: [Symbol]) {
  claim is_inserted(old self, sounds.map(sound => Item.sound(sound)), self)

  before = @begin_edit()
  @insert_after_cursor(sounds.map(sound => Item.sound(sound)))
  @remember(before)
}

// Closes a row after the cursor, with a marker that isn't in use.
pub fn Editor.add_marker(edit self) {
  claim @current_item() is some(added)
    and added is :marker(_)
    and not (old @bench.items).has(added)
    and is_inserted(old self, [added], self)

  before = @begin_edit()
  @insert_after_cursor([Item.marker(arrangement.unused_marker(@bench.items))])
  @remember(before)
}

pub fn Editor.respell_item(edit self, spelling: Symbol) {
  claim identical(@bench.classes, old @bench.classes)
  claim @bench.items == match old @current_item() {
    some(:sound(_)) => (old @bench.items).with_item_at(old @cursor, :sound(spelling))
    some(:marker(_)) => (old @bench.items).with_item_at(old @cursor, :marker(spelling))
    none => old @bench.items
  }

  item = @current_item() else return
  before = @begin_edit()
  var items = copy @bench.items
  items[@cursor] = if item is :sound(_) { :sound(spelling) } else { :marker(spelling) }
  @set_items(items, @cursor)
  @remember(before)
}

pub fn Editor.remove_item(edit self) {
  claim identical(@bench.classes, old @bench.classes)
  claim if old @current_item() is not none {
    @bench.items == (old @bench.items).without(old @cursor)
  }

  if @bench.items.is_empty() { return }
  before = @begin_edit()
  var items = copy @bench.items
  items.remove(@cursor)
  cursor = position_after_removal(@cursor, items.size)
  @set_items(items, cursor)
  @remember(before)
}

fn position_after_removal(at: Size, remaining: Size) -> Size {
  if at == remaining and at > 0 { at - 1 } else { at }
}

// These are two closed rows, one after the other, and the cursor is in the one that's to move.
spec fn are_rows_to_exchange(
  items: [Item],
  cursor: Size,
  direction: Direction,
  upper: Row,
  lower: Row,
) -> Bool {
  moved = if direction is :back { lower } else { upper }
  is_row(items, upper)
    and is_row(items, lower)
    and upper.end == lower.start
    and items[lower.end - 1] is :marker(_)
    and moved.start <= cursor < moved.end
}

// Exchanges the cursor's row with its neighbor. An open row stays last, because anywhere else it
// would run into the next.
pub fn Editor.move_row(edit self, direction: Direction) {
  claim identical(@bench.classes, old @bench.classes)
  claim every upper: Row, lower: Row {
    if are_rows_to_exchange(old @bench.items, old @cursor, direction, upper, lower) {
      is_exchanged(old @bench.items, upper, lower, @bench.items)
        and @cursor == position_after_exchange(old @cursor, upper, lower)
    }
  }

  claim (@bench.items == old @bench.items and @cursor == old @cursor)
    or any upper: Row, lower: Row {
      are_rows_to_exchange(old @bench.items, old @cursor, direction, upper, lower)
    }

  if @bench.items.is_empty() { return }
  var items = copy @bench.items
  row = row_around(items, @cursor)
  other = next_row(items, row, direction) else return
  (upper, lower) = if direction is :back { (other, row) } else { (row, other) }

  if items[lower.end - 1] is :sound(_) { return }

  before = @begin_edit()
  arrangement.swap_rows(edit items, upper, lower)
  @set_items(items, @cursor + direction.step * (other.end - other.start))
  @remember(before)
}

pub fn Editor.select_class(edit self, position: Size) {
  require position < @bench.classes.size or position == 0

  @selected = position
}

// Selects the next or the previous class, going round at the ends.
pub fn Editor.step_class(edit self, direction: Direction) {
  if @bench.classes.is_empty() { return }
  @selected = (@selected + direction.step).floor_mod(@bench.classes.size)
}

// Adds a class, or replaces the one at that position. Any of its sounds that aren't in the
// arrangement are put at the end, ready to be moved.
pub fn Editor.put_class(edit self, class: Class, replacing: Size? = none) {
  claim identical(@bench.classes, match replacing {
    some(at) => (old @bench.classes).with_item_at(at, class)
    none => old @bench.classes + [class]
  })

  // The rows keep all that they had, and gain just the sounds that they lacked, once each.
  claim (old @bench.items).is_prefix_of(@bench.items)
  claim @bench.items[(old @bench.items).size..].all_distinct(item => item)
  claim every item: Item {
    @bench.items[(old @bench.items).size..].has(item)
      == (item is :sound(sound) and class.members.has(sound) and not (old @bench.items).has(item))
  }

  before = @begin_edit()
  var classes = copy @bench.classes
  @selected = replacing else classes.size
  if replacing is some(at) { classes[at] = class } else { classes.push(class) }

  new_sounds = class.members.difference(arrangement.sounds_of(@bench.items))
  items = copy @bench.items + new_sounds.map(sound => Item.sound(sound))
  @set_bench(Frozen.of(Workbench(items, classes)))
  @remember(before)
}

pub fn Editor.remove_class(edit self) {
  claim @bench.items == old @bench.items
  claim if old @selected < (old @bench.classes).size {
    identical(@bench.classes, (old @bench.classes).without(old @selected))
  }

  if @bench.classes.is_empty() { return }
  before = @begin_edit()
  var classes = copy @bench.classes
  classes.remove(@selected)
  @selected = position_after_removal(@selected, classes.size)
  @set_bench(Frozen.of(Workbench(copy @bench.items, classes)))
  @remember(before)
}

pub fn Editor.undo(edit self) {
  @put_down()
  earlier = @past.pop() else return
  @future.push(@version())
  @restore(earlier)
}

pub fn Editor.redo(edit self) {
  @put_down()
  later = @future.pop() else return
  @past.push(@version())
  @restore(later)
}

fn Editor.insert_after_cursor(edit self, added: [Item]) {
  if added.is_empty() { return }
  at = if @bench.items.is_empty() { 0 } else { @cursor + 1 }
  @set_items(@bench.items[..at] + added + @bench.items[at..], at + added.size - 1)
}

fn Editor.set_items(edit self, take items: List<Item>, cursor: Size) {
  claim @bench.items == old items and @cursor == cursor
  claim identical(@bench.classes, old @bench.classes)

  @set_bench(Frozen.of(@bench.with_items(items)))
  @cursor = cursor
}

fn Editor.set_bench(edit self, take bench: Frozen<Workbench>) {
  claim identical(@bench, old bench)

  @is_edited = @is_edited or not bench.is_same_work(@bench.value)
  @bench = bench
}

// Ends any carry, and returns the version to `remember` once the edit is made.
fn Editor.begin_edit(edit self) -> Version {
  @put_down()
  @version()
}

// An edit that changed nothing isn't a step to undo.
fn Editor.remember(edit self, take before: Version) {
  if before.bench.is_same_work(@bench.value) { return }
  @past.push(before)
  @future.clear()
}

fn Editor.version(self) -> Version {
  Version { bench: @bench, cursor: @cursor, selected: @selected }
}

fn Editor.restore(edit self, take version: Version) {
  @set_bench(version.bench)
  (@cursor, @selected) = (version.cursor, version.selected)
}
