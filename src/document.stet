// The saved form of a workbench, which is JSON that a person can read and edit.
import json { Json }
import ./arrangement { Item }
import ./naming { Abbreviation, Members, Verdict }
import ./readings { Reading }
import ./symbol { Symbol, spaced }
import ./workbench { Class, Workbench }

// The fields with defaults are for whoever reads the file. Apart from a title, they're worked out
// again when it's opened, so editing them can't give a class a name.
data Saved { repeats: Size = 0, rows: List<SavedRow>, classes: List<SavedClass> }
data SavedRow { sounds: Text, marker: Text? }

data SavedClass {
  title: Text = "",
  sounds: Text,
  abbreviations: List<SavedAbbreviation> = [],
  intruders: Text? = none,
}

data SavedAbbreviation { name: Text, first: Text, marker: Text, readings: List<SavedReading> }
data SavedReading { from_row: Size, to_row: Size, sounds: Text, is_exact: Bool }

Saved is Json { is_saved = true }

pub fn encode(bench: Workbench) -> Text {
  rows = arrangement.rows_of(bench.items).map(row => saved_row(bench.items[row.start..row.end]))
  classes = List.filled_by(bench.classes.size, at => {
    saved_class(bench.items, bench.classes[at], bench.verdicts[at])
  })

  json.pretty(json.encode(Saved { repeats: bench.repeats, rows, classes })) + "\n"
}

fn saved_row(items: [Item]) -> SavedRow {
  SavedRow {
    sounds: items.filter(item => item is :sound(_)).map(item => item.symbol()).join(" "),
    marker: if items.last() is some(:marker(marker)) { marker } else { none },
  }
}

fn saved_class(items: [Item], class: Class, verdict: Verdict) -> SavedClass {
  var saved = SavedClass { title: class.title, sounds: spaced(class.members) }
  match verdict {
    :named(names) =>
      saved.abbreviations = names.map(given => saved_abbreviation(items, class, given))
    :intruded(intrusion) => saved.intruders = spaced(intrusion.intruders)
    :unplaced(_) => {}
  }

  saved
}

fn saved_abbreviation(items: [Item], class: Class, given: Abbreviation) -> SavedAbbreviation {
  SavedAbbreviation {
    name: given.name.spoken(),
    first: given.name.first,
    marker: given.name.marker,
    readings: given.readings.map(
      stretch => saved_reading(readings.describe(items, class.members, stretch))
    ),
  }
}

fn saved_reading(reading: Reading) -> SavedReading {
  SavedReading {
    from_row: reading.from.row,
    to_row: reading.to.row,
    sounds: spaced(reading.sounds),
    is_exact: reading.is_exact,
  }
}

pub data Invalid { reason: LogLine }

pub fn decode(bytes: [u8]) -> Workbench {
  saved = json.decode_saved<Saved>(bytes) catch e { fail Invalid { reason: "{e}" } }

  var items = List<Item>()
  for index, row in saved.rows {
    place: LogLine = "row {index + 1}"
    for sound in symbols_at(place, row.sounds) { items.push(:sound(sound)) }
    if row.marker is some(text) {
      [marker] = symbols_at(place, text)
        else fail Invalid { reason: "{place} needs exactly one marker" }
      items.push(:marker(marker))
    } else if index < saved.rows.size - 1 {
      fail Invalid { reason: "{place} has no marker, and isn't the last" }
    }
  }

  var classes = List<Class>()
  for index, class in saved.classes {
    place: LogLine = "class {index + 1}"
    members = Members.of(Set.of(symbols_at(place, class.sounds)))
      else fail Invalid { reason: "{place} has no sounds" }
    classes.push(Class { title: class.title, members })
  }

  Workbench(items, classes)
}

fn symbols_at(place: LogLine, text: Str) -> List<Symbol> {
  symbol.parse_all(text) catch symbol.Unprintable(_) {
    fail Invalid { reason: "{place} has a character that can't be shown" }
  }
}
