import ./helpers { Letter, SmallItems, class_from, items_of, work_from, written }
import ./model
import ./workbench { Workbench }

fn drawn(editor: Editor, size: (Int, Int)) -> List<Text> {
  var frame = Frame.new(size)
  draw(edit frame, editor)
  frame.text().lines().map(line => "{line.trim_end()}")
}

fn cells_where(editor: Editor, has_style: fn(Style) -> Bool) -> Text {
  cells_of(editor).filter(cell => has_style(cell.style)).map(cell => cell.text).join(" ")
}

test "rows are numbered and wrapped, and repeated sounds are starred" {
  editor = Editor(work_from("h y v r [Ṭ] h", "h"))
  expect drawn(editor, (10, 3)) == ["1  h* y v", "   r [Ṭ]", "2  h*"]
}

test "a sound that's spelled with brackets or a star doesn't pass for a marker or a repeat" {
  editor = Editor(Workbench([:sound("h*"), :sound("[K]"), :sound("[K]"), :marker("K")], []))
  expect drawn(editor, (30, 1)) == ["1  “h*” “[K]”* “[K]”* [K]"]
}

test "the cursor's row stays in sight" {
  var editor = Editor(work_from("a [K] i [C] u [M] e [L]", "a"))
  for _ in 0..3 { editor.go(:row(:forward)) }
  expect drawn(editor, (10, 2)) == ["3  u [M]", "4  e [L]"]
}

test "the stretch is underlined, with members in bold and intruders in red" {
  editor = Editor(work_from("o a i [K] u [C] e", "a u"))
  expect cells_where(editor, style => style.underline) == "a i [K] u [C]"
  expect cells_where(editor, style => style.bold) == "a u"
  expect cells_where(editor, style => style.color is :red) == "i"
}

test "an item is cyan just while it's carried" {
  var editor = Editor(work_from("a i [K]", "a i"))
  editor.pick_up()
  expect cells_where(editor, style => style.color is :cyan and style.bold) == "a"
  editor.put_down()
  expect cells_where(editor, style => style.color is :cyan) == ""
}

test "it's the selected class that's drawn on the rows" {
  var editor = Editor(work_from("o a i [K] u [C] e", "a u"))
  editor.put_class(class_from("o a i"))
  expect cells_where(editor, style => style.underline) == "o a i [K]"
  expect cells_where(editor, style => style.bold) == "o a i"
}

// Returns the words that should be drawn: each row's number, and then its items.
fn model_words(items: [Item]) -> List<Text> {
  var words = List<Text>(), rows = 0, is_row_open = false
  for item in items {
    if not is_row_open {
      rows += 1
      words.push("{rows}")
    }

    is_row_open = item is :sound(_)
    words.push(model.spelling_of(items, item))
  }

  words
}

// These leave room for a row's number and one item.
type Width = Int where 8 <= it <= 40
type Height = Int where 1 <= it <= 8

test "at any width, all of the rows are drawn" (small: SmallItems<60>, width: Width) {
  items = items_of(small)
  lines = drawn(Editor(Workbench(items, [])), (width, items.size))
  expect lines.join(" ").words().list().join(" ") == model_words(items).join(" ")
}

test "at any size, the cursor brings each item into sight" (
  small: SmallItems<60>,
  width: Width,
  height: Height,
) {
  items = items_of(small)
  var editor = Editor(Workbench(items, []))
  for word in model_words(items).filter(word => word.to_int() is none) {
    var frame = Frame.new((width, height))
    draw(edit frame, editor)
    highlighted = frame.runs().flat_map(line => line.filter(run => run.style.reverse))
    expect highlighted.map(run => run.text) == [word]
    editor.go(:item(:forward))
  }
}

test "whatever character a sound is spelled with, the cursor shows all of it" {
  (prefix, suffix) = each(("", ""), ("", "a"), ("a", ""))
  for code in 0..=0x10ffff {
    char = Char.of(u32(code)) else continue
    spellings = symbol.parse_all("{prefix}{char}{suffix}") catch symbol.Unprintable(_) { continue }
    [spelling] = spellings else continue
    var frame = Frame.new((12, 1))
    draw(edit frame, Editor(Workbench([:sound(spelling)], [])))
    expect frame.runs()[0].any(run => run.style.reverse and run.text.contains(spelling))
  }
}

test "what's underlined has the class, and what's red is what intrudes" (
  small: SmallItems<60>,
  one: Letter,
  other: Letter,
) {
  items = items_of(small)
  editor = Editor(work_from(written(items), "{one.name} {other.name}"))
  (members, cells) = (editor.bench.classes[0].members, cells_of(editor))
  var underlined = Set<Symbol>(), red = Set<Symbol>()
  for at, item in items {
    :sound(sound) = item else continue
    if cells[at].style.underline { underlined.add(sound) }
    if cells[at].style.color is :red { red.add(sound) }
    expect cells[at].style.bold == members.has(sound)
  }

  match editor.bench.verdicts[0] {
    :named(_) => expect underlined == members and red.is_empty()
    :intruded(intrusion) => expect underlined == members.union(red) and red == intrusion.intruders
    :unplaced(_) => expect underlined.is_empty() and red.is_empty()
  }
}
