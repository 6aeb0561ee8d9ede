// Says in words what the arrangement does for a class.
import extra/term_ui as ui
import extra/tui { Run }
import ./arrangement { Item }
import ./naming { Abbreviation, Verdict }
import ./readings { Place }
import ./stretches { Stretch }
import ./styles
import ./symbol { Symbol, spaced }
import ./workbench { Class }

// One line of the list of classes.
pub fn summary(class: Class, verdict: Verdict) {
  (sign, outcome, style) = match verdict {
    :named(names) => ('✓', names.map(given => short_name(given)).join(" "), styles.named)
    :intruded(intrusion) => ('✗', "+ {spaced(intrusion.intruders)}", styles.intruder)
    :unplaced(_) => ('·', Text("no stretch"), styles.plain)
  }

  ui.row(gap: 1, padding: (1, 0), () => {
    ui.label("{sign}", style: style, width: :fixed(1))
    ui.label(class.label(), width: :fill)
    ui.label(outcome, style: style, width: :at_most(20))
  })
}

fn short_name(given: Abbreviation) -> Text {
  name = given.name.spoken()
  if given.readings.size == 1 { name } else { "{name} ({given.readings.size} ways)" }
}

pub fn details(items: [Item], class: Class, verdict: Verdict) {
  match verdict {
    // A name with several readings comes first, so that it's seen without scrolling.
    :named(names) => for given in names.sorted_by(given => given.readings.size == 1) {
      count = given.readings.size
      says: Text = if count == 1 { "names this class" } else { "can be read in {count} ways" }
      ui.text("{given.name.spoken()} {says}:", style: styles.heading)
      for stretch in given.readings { show_reading(items, class, stretch) }
    }
    :intruded(intrusion) => {
      ui.text("Wanted: {spaced(class.members)}")
      ui.text("No name. The nearest stretch is:", style: styles.heading)
      show_reading(items, class, intrusion.stretch)
    }
    :unplaced(sounds) => {
      ui.text("Wanted: {spaced(class.members)}")
      ui.text("No name. No stretch holds them all.", style: styles.heading)
      present = arrangement.sounds_of(items)
      list_if_any("No marker after:", sounds.intersection(present))
      list_if_any("Not in the rows:", sounds.difference(present))
    }
  }
}

// Shows where a stretch runs, what it holds, and how that differs from the class.
fn show_reading(items: [Item], class: Class, stretch: Stretch) {
  reading = readings.describe(items, class.members, stretch)
  sign = if reading.is_exact { '✓' } else { '✗' }
  ui.text("{sign} {place(reading.from)} to {place(reading.to)}")
  ui.column(padding: (2, 0), () => {
    ui.styled_text(reading.sounds.map(sound => Run {
      text: "{sound} ",
      style: if reading.intruders.has(sound) { styles.intruder } else { styles.member },
    }))

    list_if_any("Intruding:", reading.intruders)
    list_if_any("Left out:", reading.left_out)
  })
}

fn place(end: Place) -> Text { "{end.symbol} in row {end.row}" }

fn list_if_any(caption: Str, sounds: Set<Symbol>) {
  if not sounds.is_empty() {
    ui.text("{caption} {spaced(sounds)}", style: styles.intruder)
  }
}
