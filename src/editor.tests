import ./helpers { items_from, written }

fn editor_at(rows: Str, cursor: Size) -> Editor {
  var editor = Editor(Workbench(items_from(rows), []))
  for _ in 0..cursor { editor.go(:item(:forward)) }
  editor
}

// Writes the arrangement with > before the item at the cursor.
fn Editor.shown(self) -> Text {
  "{written(@bench.items[..@cursor])} >{written(@bench.items[@cursor..])}".trim()
}

fn carried(rows: Str, cursor: Size, motion: Motion) -> Text {
  var editor = editor_at(rows, cursor)
  editor.pick_up()
  editor.go(motion)
  editor.shown()
}

test "the cursor keeps its column where it can, and stops at the edges" {
  var editor = editor_at("a i u [K] e [C]", 2)
  editor.go(:row(:back))
  expect editor.shown() == "a i >u [K] e [C]"
  editor.go(:row(:forward))
  editor.go(:item(:forward))
  expect editor.shown() == "a i u [K] e >[C]"
  editor.go(:row(:back))
  expect editor.shown() == "a >i u [K] e [C]"
}

test "a carried sound crosses a marker, or goes to the next row" {
  expect carried("a i [K] e [C]", 1, :item(:forward)) == "a [K] >i e [C]"
  expect carried("a i u [K] e [C] o", 2, :row(:forward)) == "a i [K] e >u [C] o"
  expect carried("a [K] e o u [C]", 4, :row(:back)) == "a >u [K] e o [C]"
  expect carried("a i [K]", 0, :row(:forward)) == "i [K] >a"
  expect carried("a i [K] e", 0, :row_end) == "i >a [K] e"
  expect carried("a [K] e o", 3, :row_start) == "a [K] >o e"
}

test "a carried marker regroups the sounds" {
  expect carried("a i [K] e [C]", 2, :item(:back)) == "a >[K] i e [C]"
}

test "a repeat and its carry are one step to undo" {
  var editor = editor_at("h y [K] s", 0)
  editor.repeat_item()
  for _ in 0..3 { editor.go(:item(:forward)) }
  editor.undo()
  expect editor.shown() == ">h y [K] s" and not editor.is_carrying()
  editor.redo()
  expect editor.shown() == "h y [K] s >h"
}

test "putting back a repeat takes the copy away" {
  var editor = editor_at("h y", 0)
  editor.repeat_item()
  editor.put_back()
  expect editor.shown() == ">h y" and editor.past.is_empty()
}

test "a marker splits a row, and removing it joins them again" {
  var editor = editor_at("", 0)
  editor.add_sounds(["a", "i"])
  editor.go(:row_start)
  editor.add_marker()
  editor.respell_item("K")
  expect editor.shown() == "a >[K] i"
  editor.remove_item()
  expect editor.shown() == "a >i"
  editor.remove_item()
  expect editor.shown() == ">a"
}

test "a row moves with the cursor, but not past an open row" {
  var editor = editor_at("a i [K] e [C] o", 1)
  editor.move_row(:forward)
  editor.move_row(:forward)
  expect editor.shown() == "e [C] a >i [K] o"
  editor.move_row(:back)
  expect editor.shown() == "a >i [K] e [C] o"
}

test "a new edit ends what can be redone" {
  var editor = editor_at("a", 0)
  editor.add_marker()
  editor.undo()
  editor.add_sounds(["i"])
  editor.redo()
  expect editor.shown() == "a >i"
}
