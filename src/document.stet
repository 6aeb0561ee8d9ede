// The saved form of a workbench, which is JSON that a person can read and edit.
import json { Json }
import ./arrangement { Item, Row, are_rows_of, is_row }
import ./naming { Abbreviation, Members, Verdict }
import ./purposes { Purpose }
import ./readings { Reading }
import ./stretches { Stretch, is_stretch }
import ./symbol { Symbol, lists, spaced }
import ./workbench { Class, Workbench }

// The fields with defaults are for whoever reads the file. Apart from a title, they're worked out
// again when it's opened, so editing them can't give a class a name.
data Saved {
  repeats: Size = 0,
  forcing_classes: List<Size> = [],
  spare: List<SavedPlace> = [],
  rows: List<SavedRow>,
  classes: List<SavedClass>,
}

data SavedPlace { row: Size, place: Size }
data SavedRow { sounds: Text, marker: Text? }

data SavedClass {
  title: Text = "",
  sounds: Text,
  abbreviations: List<SavedAbbreviation> = [],
  intruders: Text? = none,
}

data SavedAbbreviation { name: Text, first: Text, marker: Text, readings: List<SavedReading> }
data SavedReading { from_row: Size, to_row: Size, sounds: Text, is_exact: Bool }

Saved is Json { is_saved = true }

pub fn encode(bench: Workbench) -> Text { json.pretty(json.encode(saved_form(bench))) + "\n" }

fn saved_form(bench: Workbench) -> Saved {
  // **A true file.** It has all of the rows and classes, and what it says about them is so.
  claim result.repeats == arrangement.repeats_in(bench.items)
  claim any rows: List<Row> {
    are_rows_of(bench.items, rows) and are_saved_rows(bench.items, rows, result.rows)
  }

  claim result.classes.size == bench.classes.size and every at, class in bench.classes {
    is_saved_class(bench.items, class, bench.verdicts[at], result.classes[at])
  }

  claim result.forcing_classes.size == bench.forcing_group.size
    and every index, at in bench.forcing_group { result.forcing_classes[index] == at + 1 }
  claim any listed: List<Purpose> {
    purposes.are_purposes(bench, listed) and are_saved_spare(listed, result.spare)
  }

  rows = arrangement.rows_of(bench.items)
  classes = List.filled_by(bench.classes.size, at => {
    saved_class(bench.items, bench.classes[at], bench.verdicts[at])
  })

  Saved {
    repeats: bench.repeats,
    forcing_classes: bench.forcing_group.map(at => at + 1),
    spare: saved_spare(purposes.find_all(bench)),
    rows: rows.map(row => saved_row(bench.items, row)),
    classes,
  }
}

spec fn are_saved_spare(listed: [Purpose], saved: [SavedPlace]) -> Bool {
  spare = listed.filter(one => one.needed_by.size == 0)
  saved.size == spare.size
    and every at, one in spare { saved[at].row == one.row and saved[at].place == one.place }
}

fn saved_spare(listed: [Purpose]) -> List<SavedPlace> {
  claim are_saved_spare(listed, result)

  listed.filter(one => one.is_spare()).map(one => SavedPlace { row: one.row, place: one.place })
}

spec fn are_saved_rows(items: [Item], rows: [Row], saved: [SavedRow]) -> Bool {
  saved.size == rows.size and every at, row in rows { is_saved_row(items, row, saved[at]) }
}

spec fn is_saved_row(items: [Item], row: Row, saved: SavedRow) -> Bool {
  if not row.start < row.end <= items.size { return false }

  match items[row.end - 1] {
    :marker(marker) => saved.marker is some(text)
      and text == marker
      and spells(saved.sounds, items[row.start..row.end - 1])
    :sound(_) => saved.marker is none and spells(saved.sounds, items[row.start..row.end])
  }
}

spec fn spells(text: Str, items: [Item]) -> Bool {
  text == items.map(item => item.symbol()).join(" ")
}

fn saved_row(items: [Item], row: Row) -> SavedRow {
  claim if is_row(items, row) { is_saved_row(items, row, result) }

  marker: Text? = if items[row.end - 1] is :marker(spelling) { spelling } else { none }
  end = if marker is none { row.end } else { row.end - 1 }
  SavedRow { sounds: items[row.start..end].map(item => item.symbol()).join(" "), marker }
}

spec fn is_saved_class(items: [Item], class: Class, verdict: Verdict, saved: SavedClass) -> Bool {
  has_names = match verdict {
    :named(names) => saved.abbreviations.size == names.size and every at, given in names {
      is_saved_abbreviation(items, class, given, saved.abbreviations[at])
    }
    :intruded(_) | :unplaced(_) => saved.abbreviations.is_empty()
  }

  has_intruders = match verdict {
    :intruded(intrusion) => saved.intruders is some(text) and lists(text, intrusion.intruders)
    :named(_) | :unplaced(_) => saved.intruders is none
  }

  saved.title == class.title and lists(saved.sounds, class.members) and has_names and has_intruders
}

fn saved_class(items: [Item], class: Class, verdict: Verdict) -> SavedClass {
  claim if naming.is_verdict_on(items, class.members, verdict) {
    is_saved_class(items, class, verdict, result)
  }

  var saved = SavedClass { title: class.title, sounds: spaced(class.members) }
  match verdict {
    :named(names) =>
      saved.abbreviations = names.map(given => saved_abbreviation(items, class, given))
    :intruded(intrusion) => saved.intruders = spaced(intrusion.intruders)
    :unplaced(_) => {}
  }

  saved
}

spec fn is_saved_abbreviation(
  items: [Item],
  class: Class,
  given: Abbreviation,
  saved: SavedAbbreviation,
) -> Bool {
  saved.name == given.name.spoken()
    and saved.first == given.name.first
    and saved.marker == given.name.marker
    and saved.readings.size == given.readings.size
    and every at, stretch in given.readings {
      is_saved_reading(items, class, stretch, saved.readings[at])
    }
}

fn saved_abbreviation(items: [Item], class: Class, given: Abbreviation) -> SavedAbbreviation {
  claim if naming.are_readings_of(items, given.name, given.readings) {
    is_saved_abbreviation(items, class, given, result)
  }

  SavedAbbreviation {
    name: given.name.spoken(),
    first: given.name.first,
    marker: given.name.marker,
    readings: given.readings.map(stretch => saved_reading(items, class, stretch)),
  }
}

spec fn is_saved_reading(
  items: [Item],
  class: Class,
  stretch: Stretch,
  saved: SavedReading,
) -> Bool {
  any reading: Reading {
    readings.describes(items, class.members, stretch, reading)
      and saved.from_row == reading.from.row
      and saved.to_row == reading.to.row
      and lists(saved.sounds, reading.sounds)
      and saved.is_exact == reading.is_exact
  }
}

fn saved_reading(items: [Item], class: Class, stretch: Stretch) -> SavedReading {
  claim if is_stretch(items, stretch) { is_saved_reading(items, class, stretch, result) }

  reading = readings.describe(items, class.members, stretch)
  SavedReading {
    from_row: reading.from.row,
    to_row: reading.to.row,
    sounds: spaced(reading.sounds),
    is_exact: reading.is_exact,
  }
}

pub data Invalid { reason: LogLine }

pub fn decode(bytes: [u8]) -> Workbench {
  saved = json.decode_saved<Saved>(bytes) catch e { fail Invalid { reason: "{e}" } }

  var items = List<Item>()
  for index, row in saved.rows {
    location: LogLine = "row {index + 1}"
    for sound in symbols_at(location, row.sounds) { items.push(:sound(sound)) }
    if row.marker is some(text) {
      [marker] = symbols_at(location, text)
        else fail Invalid { reason: "{location} needs exactly one marker" }
      items.push(:marker(marker))
    } else if index < saved.rows.size - 1 {
      fail Invalid { reason: "{location} has no marker, and isn't the last" }
    }
  }

  var classes = List<Class>()
  for index, class in saved.classes {
    location: LogLine = "class {index + 1}"
    members = Members.of(Set.of(symbols_at(location, class.sounds)))
      else fail Invalid { reason: "{location} has no sounds" }
    classes.push(Class { title: class.title, members })
  }

  Workbench(items, classes)
}

fn symbols_at(location: LogLine, text: Str) -> List<Symbol> {
  symbol.parse_all(text) catch symbol.Unprintable(_) {
    fail Invalid { reason: "{location} has a character that can't be shown" }
  }
}
