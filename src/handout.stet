// The work as plain text, for printing. It's made from the workbench alone, so nothing on the
// screen can affect it.
import ./arrangement { Item }
import ./naming { Abbreviation, Verdict }
import ./readings
import ./rows_view
import ./stretches { Stretch }
import ./symbol { spaced }
import ./workbench { Class, Workbench }

pub fn text_of(bench: Workbench) -> Text {
  parts: List<List<Text>> = [[counts_line(bench)], row_lines(bench.items), class_lines(bench)]
  parts.filter(lines => not lines.is_empty()).map(lines => lines.join("\n") + "\n").join("\n")
}

fn counts_line(bench: Workbench) -> Text {
  counts = bench.counts()
  "{counts.named}, {counts.repeats}, {counts.markers}"
}

fn row_lines(items: [Item]) -> List<Text> {
  rows = arrangement.rows_of(items)
  spellings = rows_view.spellings_of(items)
  List.filled_by(rows.size, at => "{at + 1}. {spellings[rows[at].start..rows[at].end].join(" ")}")
}

fn class_lines(bench: Workbench) -> List<Text> {
  var lines = List<Text>()
  for at, class in bench.classes {
    lines.push(on_one_line(class.label()))
    lines.append(verdict_lines(bench.items, class, bench.verdicts[at]))
  }

  lines
}

// A title that came from a file can hold anything, and its second line could pass for a name.
fn on_one_line(title: Str) -> Text {
  var line = ""
  for char in title.chars {
    line.push_char(if char.is_unsafe_to_print() { ' ' } else { char })
  }

  line
}

fn verdict_lines(items: [Item], class: Class, verdict: Verdict) -> List<Text> {
  match verdict {
    :named(names) => names.flat_map(given => name_lines(items, class, given))
    :intruded(_) | :unplaced(_) => ["  no name for {spaced(class.members)}"]
  }
}

fn name_lines(items: [Item], class: Class, given: Abbreviation) -> List<Text> {
  name = given.name.spoken()
  given.readings.map(stretch => reading_line(items, class, name, stretch))
}

fn reading_line(items: [Item], class: Class, name: Str, stretch: Stretch) -> Text {
  reading = readings.describe(items, class.members, stretch)
  warning = if reading.is_exact { "" } else { " (not this class)" }
  "  {name} = {spaced(reading.sounds)}{warning}"
}
