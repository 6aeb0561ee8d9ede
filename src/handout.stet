// The work as plain text, for printing. It's made from the workbench alone, so nothing on the
// screen can affect it.
import ./arrangement { Item, Row, are_rows_of }
import ./naming { Abbreviation, Verdict }
import ./readings { Reading }
import ./spelling
import ./stretches { Stretch, is_stretch }
import ./symbol { lists, spaced }
import ./workbench { Class, Workbench }

pub fn text_of(bench: Workbench) -> Text {
  parts: List<List<Text>> = [[counts_line(bench)], row_lines(bench.items), class_lines(bench)]
  parts.filter(lines => not lines.is_empty()).map(lines => lines.join("\n") + "\n").join("\n")
}

fn counts_line(bench: Workbench) -> Text {
  counts = bench.counts()
  "{counts.named}, {counts.repeats}, {counts.markers}"
}

// Reports whether the first line is one that `counts_line` makes, with any numbers.
pub fn is_handout(contents: [u8]) -> Bool {
  line = contents.cut('\n').0.utf8() else return false
  match line.trim_suffix("\r").split(' ').list() {
    [
      named,
      "of",
      classes,
      "named,",
      repeats,
      "repeat," | "repeats,",
      markers,
      "marker" | "markers",
    ] => [named, classes, repeats, markers].all(word => is_number(word))
    else => false
  }
}

// A count may be written with commas, as in 1,200.
fn is_number(word: Str) -> Bool {
  word.split(',').all(digits => not digits.is_empty() and digits.bytes.all(byte => byte.is_digit()))
}

// **Whole rows.** Each row has a line, with its number and its items as the screen spells them.
spec fn are_row_lines(items: [Item], rows: [Row], spellings: [Text], lines: [Text]) -> Bool {
  are_rows_of(items, rows)
    and spellings.size == items.size
    and (every at, item in items { spelling.is_spelled_as(items, item, spellings[at]) })
    and lines.size == rows.size
    and every at, row in rows { lines[at] == row_line(at, spellings[row.start..row.end]) }
}

fn row_lines(items: [Item]) -> List<Text> {
  claim any rows: List<Row>, spellings: List<Text> { are_row_lines(items, rows, spellings, result) }

  rows = arrangement.rows_of(items)
  spellings = spelling.of_items(items)
  List.filled_by(rows.size, at => row_line(at, spellings[rows[at].start..rows[at].end]))
}

fn row_line(at: Size, spellings: [Text]) -> Text {
  claim result == "{at + 1}. {spellings.join(" ")}"

  "{at + 1}. {spellings.join(" ")}"
}

fn class_lines(bench: Workbench) -> List<Text> {
  // **All classes,** in their order, each with its heading and then what these rows make of it.
  claim any entries: List<Entry> {
    entries.size == bench.classes.size
      and result == entries.flat_map(entry => entry.lines())
      and every at, class in bench.classes {
        entries[at].heading == on_one_line(class.label())
          and are_verdict_lines(bench.items, class, bench.verdicts[at], entries[at].below)
      }
  }

  entries = List.filled_by(bench.classes.size, at => Entry {
    heading: on_one_line(bench.classes[at].label()),
    below: verdict_lines(bench.items, bench.classes[at], bench.verdicts[at]),
  })

  entries.flat_map(entry => entry.lines())
}

data Entry { heading: Text, below: List<Text> }

fn Entry.lines(self) -> List<Text> { [@heading] + @below }

// A title that came from a file can hold anything, and its second line could pass for a name.
fn on_one_line(title: Str) -> Text {
  var line = ""
  for char in title.chars {
    line.push_char(if char.is_unsafe_to_print() { ' ' } else { char })
  }

  line
}

// **All names.** A class has the lines of each of its names in turn, or else says that it has none.
spec fn are_verdict_lines(items: [Item], class: Class, verdict: Verdict, lines: [Text]) -> Bool {
  match verdict {
    :named(names) => any groups: List<List<Text>> {
      groups.size == names.size
        and lines == groups.flat_map(group => group)
        and every at, given in names { are_name_lines(items, class, given, groups[at]) }
    }
    :intruded(_) | :unplaced(_) => lines.size == 1 and any sounds: Text {
      lists(sounds, class.members) and lines[0] == "  no name for {sounds}"
    }
  }
}

fn verdict_lines(items: [Item], class: Class, verdict: Verdict) -> List<Text> {
  claim if naming.is_verdict_on(items, class.members, verdict) {
    are_verdict_lines(items, class, verdict, result)
  }

  match verdict {
    :named(names) => names.map(given => name_lines(items, class, given)).flat_map(group => group)
    :intruded(_) | :unplaced(_) => ["  no name for {spaced(class.members)}"]
  }
}

spec fn are_name_lines(items: [Item], class: Class, given: Abbreviation, lines: [Text]) -> Bool {
  lines.size == given.readings.size and every at, stretch in given.readings {
    is_reading_line(items, class, given.name.spoken(), stretch, lines[at])
  }
}

fn name_lines(items: [Item], class: Class, given: Abbreviation) -> List<Text> {
  claim if naming.are_readings_of(items, given.name, given.readings) {
    are_name_lines(items, class, given, result)
  }

  name = given.name.spoken()
  given.readings.map(stretch => reading_line(items, class, name, stretch))
}

// **True readings.** A line has just the stretch's sounds, and a warning unless they're the class.
spec fn is_reading_line(
  items: [Item],
  class: Class,
  name: Str,
  stretch: Stretch,
  line: Str,
) -> Bool {
  any reading: Reading, sounds: Text {
    readings.describes(items, class.members, stretch, reading)
      and lists(sounds, reading.sounds)
      and if stretches.holds_exactly(items, stretch, class.members) {
        line == "  {name} = {sounds}"
      } else {
        line == "  {name} = {sounds} (not this class)"
      }
  }
}

fn reading_line(items: [Item], class: Class, name: Str, stretch: Stretch) -> Text {
  claim if is_stretch(items, stretch) { is_reading_line(items, class, name, stretch, result) }

  reading = readings.describe(items, class.members, stretch)
  warning = if reading.is_exact { "" } else { " (not this class)" }
  "  {name} = {spaced(reading.sounds)}{warning}"
}
