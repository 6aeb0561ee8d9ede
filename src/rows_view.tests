import ./helpers { items_from, sounds_from }
import ./workbench { Class, Workbench }

fn editor_with(rows: Str, class: Str) -> Editor {
  Editor(Workbench(items_from(rows), [Class { title: "", members: sounds_from(class) }]))
}

fn drawn(editor: Editor, size: (Int, Int)) -> List<Text> {
  var frame = Frame.new(size)
  draw(edit frame, editor)
  frame.text().lines().map(line => "{line.trim_end()}")
}

fn cells_where(editor: Editor, has_style: fn(Style) -> Bool) -> Text {
  cells_of(editor).filter(cell => has_style(cell.style)).map(cell => cell.text).join(" ")
}

test "rows are numbered and wrapped, and repeated sounds are starred" {
  editor = editor_with("h y v r [Ṭ] h", "h")
  expect drawn(editor, (10, 3)) == ["1  h* y v", "   r [Ṭ]", "2  h*"]
}

test "the cursor's row stays in sight" {
  var editor = editor_with("a [K] i [C] u [M] e [L]", "a")
  for _ in 0..3 { editor.go(:row(:forward)) }
  expect drawn(editor, (10, 2)) == ["3  u [M]", "4  e [L]"]
}

test "the stretch is underlined, with members in bold and intruders in red" {
  editor = editor_with("o a i [K] u [C] e", "a u")
  expect cells_where(editor, style => style.underline) == "a i [K] u [C]"
  expect cells_where(editor, style => style.bold) == "a u"
  expect cells_where(editor, style => style.color is :red) == "i"
}
