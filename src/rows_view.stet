// Draws the arrangement, and the selected class on top of it.
import extra/tui { Frame, Run, Style }
import ./arrangement { Item }
import ./editor { Editor }
import ./stretches { Stretch }
import ./styles
import ./symbol { Symbol }

pub fn draw(edit frame: Frame, editor: Editor) {
  (lines, cursor_line) = lay_out(editor, frame.columns)

  // If the lines don't all fit, the cursor's is kept near the middle.
  top = (cursor_line - frame.rows / 2).clamp(0, max(lines.size - frame.rows, 0))
  for row, line in lines[top..].first_items(frame.rows) { frame.put_row(0, row, line) }
}

// Returns the lines to draw, and which has the cursor. A row that's too wide takes several lines.
fn lay_out(editor: Editor, width: Size) -> (List<List<Run>>, Size) {
  cells = cells_of(editor)
  rows = arrangement.rows_of(editor.bench.items)
  margin = "{rows.size}".size + 1
  var lines = List<List<Run>>(), cursor_line: Size = 0
  for index, row in rows {
    var line: List<Run> = [Run { text: "{index + 1} ".pad_start(margin), style: styles.quiet }]
    for at in row.start..row.end {
      if at > row.start and tui.row_width(line) + 1 + tui.display_width(cells[at].text) > width {
        lines.push(replace(edit line, [Run { text: " ".repeat(margin) }]))
      }

      line.extend([Run { text: " " }, cells[at]])
      if at == editor.cursor { cursor_line = lines.size }
    }

    lines.push(line)
  }

  (lines, cursor_line)
}

// Returns how each item looks.
fn cells_of(editor: Editor) -> List<Run> {
  items = editor.bench.items
  var copies = Map<Item, Int>()
  for item in items { copies.increment(item) }

  (members, stretch) = selection(editor)
  List.filled_by(items.size, at => {
    text: Text = match items[at] {
      :marker(marker) => "[{marker}]"
      :sound(sound) => if copies.get(items[at]) == 1 { "{sound}" } else { "{sound}*" }
    }

    is_inside = stretch is some(shown) and shown.first <= at <= shown.marker
    style = match items[at] {
      _ if at == editor.cursor and editor.is_carrying() => Style { color: :cyan, bold: true }
      :marker(_) => styles.marker
      :sound(sound) if members.has(sound) => styles.member
      :sound(_) => if is_inside { styles.intruder } else { styles.plain }
    }

    Run { text, style: Style { ..style, underline: is_inside, reverse: at == editor.cursor } }
  })
}

// Returns the selected class's sounds, and the stretch that holds them best.
fn selection(editor: Editor) -> (Set<Symbol>, Stretch?) {
  class = editor.bench.classes.get(editor.selected) else return (Set(), none)
  stretch: Stretch? = match editor.bench.verdicts[editor.selected] {
    :named(_) => stretches.find_exact(editor.bench.items, class.members)[0]
    :intruded(intrusion) => intrusion.stretch
    :unplaced(_) => none
  }

  (class.members, stretch)
}
