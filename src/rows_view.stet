// Draws the arrangement, and the selected class on top of it.
import extra/tui { Frame, Run, Style }
import ./arrangement { Item, markers_before }
import ./editor { Editor }
import ./spelling
import ./stretches { Stretch }
import ./styles
import ./symbol { Symbol }

// One line of the panel, which has the items in `start..end`. A row that's too wide takes several
// lines, and only the first of them has its number.
data Line { start: Size, end: Size, number: Size? }

pub fn draw(edit frame: Frame, editor: Editor) {
  cells = cells_of(editor)
  (lines, margin) = lay_out(editor.bench.items, cells, frame.columns)

  // If the lines don't all fit, the cursor's is kept near the middle.
  cursor_line = lines.find_where(line => editor.cursor < line.end) else 0
  top = (cursor_line - frame.rows / 2).clamp(0, max(lines.size - frame.rows, 0))
  for row, line in lines[top..].first_items(frame.rows) {
    frame.put_row(0, row, runs_of(line, cells, margin))
  }
}

// Returns the lines, and the width of the margin that has their numbers.
fn lay_out(items: [Item], cells: [Run], width: Size) -> (List<Line>, Size) {
  // **Drawn whole.** At any width, the lines have every item once and in order.
  claim covers(result.0, items.size) and every line in result.0 { is_line_of(items, line) }

  rows = arrangement.rows_of(items)
  margin = "{rows.size}".size + 1
  var lines = List<Line>()
  for index, row in rows {
    invariant covers(lines, arrangement.start_of_row(rows, index))

    var line = Line { start: row.start, end: row.start, number: index + 1 }, used = margin
    for at in row.start..row.end {
      invariant covers(lines, line.start)
      invariant every done in lines { is_line_of(items, done) }
      invariant row.start <= line.start <= at
        and line.end == at
        and (at == row.start or line.start < at)
      invariant if line.start == row.start {
        line.number is some(number) and number == index + 1
      } else {
        line.number is none
      }

      needed = 1 + tui.display_width(cells[at].text)
      if at > row.start and used + needed > width {
        lines.push(line)
        (line, used) = (Line { start: at, end: at, number: none }, margin)
      }

      line.end = at + 1
      used += needed
    }

    lines.push(line)
  }

  (lines, margin)
}

// The lines follow one another from the first item up to `end`.
spec fn covers(lines: [Line], end: Int) -> Bool {
  end == (lines.last()?.end else 0) and every index, line in lines {
    line.start == if index == 0 { 0 } else { lines[index - 1].end }
  }
}

// A line stays within one row. If it begins that row, it has the number that readings give it.
spec fn is_line_of(items: [Item], line: Line) -> Bool {
  if not line.start < line.end <= items.size { return false }

  begins_row = line.start == 0 or items[line.start - 1] is :marker(_)
  is_numbered = match line.number {
    some(number) => begins_row and number == markers_before(items, line.start) + 1
    none => not begins_row
  }

  is_numbered and every at in line.start..line.end - 1 { items[at] is :sound(_) }
}

// Returns a line's margin, and then its items with a space before each.
fn runs_of(line: Line, cells: [Run], margin: Size) -> List<Run> {
  claim result.size == 1 + 2 * (line.end - line.start)
  claim result[0].text == match line.number {
    some(shown) => "{shown} ".pad_start(margin)
    none => "".pad_start(margin)
  }

  claim every at in line.start..line.end {
    gap = 1 + 2 * (at - line.start)
    result[gap].text == " " and result[gap + 1].text == cells[at].text
  }

  number: Text = if line.number is some(shown) { "{shown} " } else { "" }
  var runs: List<Run> = [Run { text: number.pad_start(margin), style: styles.quiet }]
  for cell in cells[line.start..line.end] { runs.extend([Run { text: " " }, cell]) }
  runs
}

// Returns how each item looks.
fn cells_of(editor: Editor) -> List<Run> {
  claim result.size == editor.bench.items.size and every at, item in editor.bench.items {
    spelling.is_spelled_as(editor.bench.items, item, result[at].text)
  }

  // **No disguises.** Whatever the spellings, just the markers look like markers, and just the
  // repeated sounds look repeated.
  claim every at, item in editor.bench.items {
    is_repeated = item is :sound(_) and editor.bench.items.count_of(item) > 1
    result[at].text.starts_with("[") == (item is :marker(_))
      and result[at].text.ends_with("*") == is_repeated
  }

  items = editor.bench.items
  spellings = spelling.of_items(items)
  (members, stretch) = selection(editor)
  List.filled_by(items.size, at => {
    is_inside = stretch is some(shown) and shown.first <= at <= shown.marker
    style = match items[at] {
      _ if at == editor.cursor and editor.is_carrying() => styles.carried
      :marker(_) => styles.marker
      :sound(sound) if members.has(sound) => styles.member
      :sound(_) => if is_inside { styles.intruder } else { styles.plain }
    }

    Run {
      text: spellings[at],
      style: Style { ..style, underline: is_inside, reverse: at == editor.cursor },
    }
  })
}

// Returns the selected class's sounds, and the stretch that holds them best.
fn selection(editor: Editor) -> (Set<Symbol>, Stretch?) {
  class = editor.bench.classes.get(editor.selected) else return (Set(), none)
  stretch: Stretch? = match editor.bench.verdicts[editor.selected] {
    :named(_) => stretches.find_exact(editor.bench.items, class.members)[0]
    :intruded(intrusion) => intrusion.stretch
    :unplaced(_) => none
  }

  (class.members, stretch)
}
