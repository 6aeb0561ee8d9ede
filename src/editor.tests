import ./helpers { Letter, SmallItem, class_from, items_of, work_from, written }

fn editor_at(rows: Str, cursor: Size) -> Editor {
  var editor = Editor(work_from(rows))
  for _ in 0..cursor { editor.go(:item(:forward)) }
  editor
}

// Writes the arrangement with > before the item at the cursor.
fn Editor.shown(self) -> Text {
  "{written(@bench.items[..@cursor])} >{written(@bench.items[@cursor..])}".trim()
}

fn carried(rows: Str, cursor: Size, motion: Motion) -> Text {
  var editor = editor_at(rows, cursor)
  editor.pick_up()
  editor.go(motion)
  editor.shown()
}

test "the cursor keeps its column where it can, and stops at the edges" {
  var editor = editor_at("a i u [K] e [C]", 2)
  editor.go(:row(:back))
  expect editor.shown() == "a i >u [K] e [C]"
  editor.go(:row(:forward))
  editor.go(:item(:forward))
  expect editor.shown() == "a i u [K] e >[C]"
  editor.go(:row(:back))
  expect editor.shown() == "a >i u [K] e [C]"
}

test "a carried sound crosses a marker, or goes to the next row" {
  expect carried("a i [K] e [C]", 1, :item(:forward)) == "a [K] >i e [C]"
  expect carried("a i u [K] e [C] o", 2, :row(:forward)) == "a i [K] e >u [C] o"
  expect carried("a [K] e o u [C]", 4, :row(:back)) == "a >u [K] e o [C]"
  expect carried("a i [K]", 0, :row(:forward)) == "i [K] >a"
  expect carried("a i [K] e", 0, :row_end) == "i >a [K] e"
  expect carried("a [K] e o", 3, :row_start) == "a [K] >o e"
}

test "a carried marker regroups the sounds" {
  expect carried("a i [K] e [C]", 2, :item(:back)) == "a >[K] i e [C]"
}

test "a repeat and its carry are one step to undo" {
  var editor = editor_at("h y [K] s", 0)
  editor.repeat_item()
  for _ in 0..3 { editor.go(:item(:forward)) }
  editor.undo()
  expect editor.shown() == ">h y [K] s" and not editor.is_carrying()
  editor.redo()
  expect editor.shown() == "h y [K] s >h"
}

test "putting back a repeat takes the copy away" {
  var editor = editor_at("h y", 0)
  editor.repeat_item()
  editor.put_back()
  expect editor.shown() == ">h y" and editor.past.is_empty()
}

test "a marker splits a row, and removing it joins them again" {
  var editor = editor_at("", 0)
  editor.add_sounds(["a", "i"])
  editor.go(:row_start)
  editor.add_marker()
  editor.respell_item("K")
  expect editor.shown() == "a >[K] i"
  editor.remove_item()
  expect editor.shown() == "a >i"
  editor.remove_item()
  expect editor.shown() == ">a"
}

test "a row moves with the cursor, but not past an open row" {
  var editor = editor_at("a i [K] e [C] o", 1)
  editor.move_row(:forward)
  editor.move_row(:forward)
  expect editor.shown() == "e [C] a >i [K] o"
  editor.move_row(:back)
  expect editor.shown() == "a >i [K] e [C] o"
}

test "a new edit ends what can be redone" {
  var editor = editor_at("a", 0)
  editor.add_marker()
  editor.undo()
  editor.add_sounds(["i"])
  editor.redo()
  expect editor.shown() == "a >i"
}

test "a class brings its new sounds, which stay when it's removed" {
  var editor = editor_at("a [i]", 0)
  editor.put_class(class_from("front: a i e"))
  expect editor.shown() == ">a [i] i e"
  editor.put_class(class_from("low: a"))
  editor.put_class(class_from("back: u"), replacing: 0)
  expect editor.bench.classes.map(class => class.title) == ["back", "low"] and editor.selected == 0
  editor.remove_class()
  expect editor.shown() == ">a [i] i e u" and editor.bench.named_count() == 1
}

test "reordering a class's sounds is an edit of its own to undo" {
  var editor = editor_at("", 0)
  editor.put_class(class_from("a i"))
  editor.put_class(class_from("i a"), replacing: 0)
  editor.undo()
  expect editor.bench.classes.map(class => class.label()) == ["a i"]
}

test "however an item is carried, the others keep their order" (
  small: List<SmallItem>,
  approach: List<Motion>,
  carry: List<Motion>,
) {
  items = items_of(small) + [Item.sound("z")]
  var editor = Editor(Workbench(items, []))
  for motion in approach { editor.go(motion) }
  from = editor.cursor
  editor.pick_up()
  for motion in carry { editor.go(motion) }

  var restored = copy editor.bench.items
  item = restored.remove(editor.cursor)
  restored.insert(from, item)
  expect restored == items
}

// Each row's items, with an empty row at the end if the last is closed.
fn split_rows(items: [Item]) -> List<List<Item>> {
  var rows: List<List<Item>> = [[]]
  for item in items {
    rows[rows.size - 1].push(item)
    if item is :marker(_) { rows.push([]) }
  }

  rows
}

test "a sound that's carried up or down takes the same place, or is the row's last" (
  above: List<SmallItem>,
  below: List<SmallItem>,
  direction: Direction,
) {
  sound = Item.sound("z")
  items = items_of(above) + [sound] + items_of(below)
  var editor = Editor(Workbench(items, []))
  editor.go_to(above.size)
  editor.pick_up()
  editor.go(:row(direction))

  var rows = split_rows(items)
  from = rows.find_where(row => row.has(sound)) else panic("it was put in")
  place = rows[from].find(sound) else panic("it's in that row")
  rows[from].remove(place)

  // Up from the first row it stays put, and down from the last it goes to the very end.
  to = (from + direction.step).clamp(0, rows.size - 1)
  sounds = rows[to].count(item => item is :sound(_))
  rows[to].insert(
    if to == from and direction is :forward { sounds } else { min(place, sounds) },
    sound,
  )
  expect editor.bench.items == rows.flat_map(row => row) and editor.current_item() == sound
}

type Step =
  | go(Motion)
  | pick_up
  | put_down
  | put_back
  | repeat_item
  | add_sound(Letter)
  | add_marker
  | respell_item(Letter)
  | remove_item
  | move_row(Direction)
  | add_class(Letter, Letter)
  | remove_class
  | undo
  | redo

fn Editor.perform(edit self, step: Step) {
  match step {
    :go(motion) => @go(motion)
    :pick_up => @pick_up()
    :put_down => @put_down()
    :put_back => @put_back()
    :repeat_item => @repeat_item()
    :add_sound(letter) => @add_sounds([letter.symbol()])
    :add_marker => @add_marker()
    :respell_item(letter) => @respell_item(letter.symbol())
    :remove_item => @remove_item()
    :move_row(direction) => @move_row(direction)
    :add_class(one, other) =>
      @put_class(Class { title: "", members: Set.of([one.symbol(), other.symbol()]) })
    :remove_class => @remove_class()
    :undo => @undo()
    :redo => @redo()
  }
}

test "work counts as edited just when some step has changed it" (steps: List<Step>) {
  var editor = editor_at(each("", "a b [K] c [C] d"), 0), has_changed = false
  start = editor.bench
  for step in steps {
    editor.perform(step)
    if not editor.bench.is_same_work(start.value) { has_changed = true }
    expect editor.is_edited == has_changed
  }
}

test "the cursors stay in range, and every edit can be undone and redone" (steps: List<Step>) {
  var editor = editor_at(each("", "a b [K] c [C] d"), 0)
  start = editor.bench
  for step in steps {
    editor.perform(step)
    expect editor.cursor < max(editor.bench.items.size, 1)
    expect editor.selected < max(editor.bench.classes.size, 1)
  }

  editor.put_down()
  (finish, edits) = (editor.bench, editor.past.size)
  for _ in 0..edits { editor.undo() }
  expect editor.bench == start
  for _ in 0..edits { editor.redo() }
  expect editor.bench == finish
}
