// Says in words what the arrangement does for a class.
import extra/term_ui as ui
import extra/tui { Run }
import ./arrangement { Item }
import ./naming { Abbreviation, Verdict }
import ./readings { Reading }
import ./stretches { Stretch, is_stretch }
import ./styles
import ./symbol { Symbol, spaced }
import ./workbench { Class }

// One line of the list of classes.
pub fn summary(class: Class, verdict: Verdict) {
  claim ui.label.calls.size == 3
  claim before ui.label(content: content) {
    ui.label.calls.size > 0 or (content == "✓") == (verdict is :named(_))
  }

  (sign, outcome, style) = match verdict {
    :named(names) => ("✓", names.map(given => short_name(given)).join(" "), styles.named)
    :intruded(intrusion) => ("✗", "+ {spaced(intrusion.intruders)}", styles.intruder)
    :unplaced(_) => ("·", Text("no stretch"), styles.plain)
  }

  ui.row(gap: 1, padding: (1, 0), () => {
    ui.label(sign, style: style, width: :fixed(1))
    ui.label(class.label(), width: :fill)
    ui.label(outcome, style: style, width: :at_most(20))
  })
}

fn short_name(given: Abbreviation) -> Text {
  claim if given.readings.size > 1 { result.ends_with(" ({given.readings.size} ways)") }

  name = given.name.spoken()
  if given.readings.size == 1 { name } else { "{name} ({given.readings.size} ways)" }
}

pub fn details(items: [Item], class: Class, verdict: Verdict) {
  proved require naming.is_verdict_on(items, class.members, verdict)

  // **All are shown.** A class's pane has each of its names once, or else its nearest stretch.
  claim match verdict {
    :named(names) => show_name.calls.size == names.size
      and every one in names { show_name(given: one) called }
    :intruded(intrusion) =>
      show_stretch.calls.size == 1 and show_stretch(stretch: intrusion.stretch) called
    :unplaced(_) => show_stretch.calls.size == 0
  }

  claim before show_stretch(rows, members, _) { rows == items and members == class.members }

  match verdict {
    // A name with several readings comes first, so that it's seen without scrolling.
    :named(names) => for given in names.sorted_by(given => given.readings.size == 1) {
      show_name(items, class.members, given)
    }
    :intruded(intrusion) => {
      ui.text("Wanted: {spaced(class.members)}")
      ui.text("No name. The nearest stretch is:", style: styles.heading)
      show_stretch(items, class.members, intrusion.stretch)
    }
    :unplaced(sounds) => {
      ui.text("Wanted: {spaced(class.members)}")
      ui.text("No name. No stretch holds them all.", style: styles.heading)
      present = arrangement.sounds_of(items)
      list_if_any("No marker after:", sounds.intersection(present))
      list_if_any("Not in the rows:", sounds.difference(present))
    }
  }
}

fn show_name(items: [Item], class: Set<Symbol>, given: Abbreviation) {
  proved require naming.are_readings_of(items, given.name, given.readings)

  claim show_stretch.calls.size == given.readings.size
  claim before show_stretch(_, _, stretch) {
    given.readings.get(show_stretch.calls.size) == stretch
  }

  count = given.readings.size
  says: Text = if count == 1 { "names this class" } else { "can be read in {count} ways" }
  ui.text("{given.name.spoken()} {says}:", style: styles.heading)
  for stretch in given.readings { show_stretch(items, class, stretch) }
}

fn show_stretch(items: [Item], class: Set<Symbol>, stretch: Stretch) {
  proved require is_stretch(items, stretch)

  claim show_reading.calls.size == 1
  claim before show_reading(reading) { readings.describes(items, class, stretch, reading) }

  show_reading(readings.describe(items, class, stretch))
}

// Shows where a stretch runs, what it holds, and how that differs from the class.
fn show_reading(reading: Reading) {
  claim ui.text called
  claim before ui.text(content: content) { ui.text.calls.size > 0 or is_headline(content, reading) }
  claim ui.styled_text.calls.size == 1
  claim before ui.styled_text(runs: runs) {
    runs.size == reading.sounds.size and every at, sound in reading.sounds.keys() {
      runs[at].text == "{sound} "
        and (runs[at].style == styles.intruder) == reading.intruders.has(sound)
    }
  }

  claim list_if_any.calls.size == 2
  claim list_if_any("Intruding:", reading.intruders) called
  claim list_if_any("Left out:", reading.left_out) called

  (from, to) = (reading.from, reading.to)
  sign = if reading.is_exact { "✓" } else { "✗" }
  ui.text("{sign} {from.symbol} in row {from.row} to {to.symbol} in row {to.row}")
  ui.column(padding: (2, 0), () => {
    ui.styled_text(reading.sounds.keys().map(sound => Run {
      text: "{sound} ",
      style: if reading.intruders.has(sound) { styles.intruder } else { styles.member },
    }))

    list_if_any("Intruding:", reading.intruders)
    list_if_any("Left out:", reading.left_out)
  })
}

spec fn is_headline(text: Str, reading: Reading) -> Bool {
  (from, to) = (reading.from, reading.to)
  ends = "{from.symbol} in row {from.row} to {to.symbol} in row {to.row}"
  if reading.is_exact { text == "✓ {ends}" } else { text == "✗ {ends}" }
}

fn list_if_any(caption: Str, sounds: Set<Symbol>) {
  claim ui.text.calls.size == if sounds.is_empty() { 0 } else { 1 }
  claim before ui.text(content: content) { content == "{caption} {sounds.keys().join(" ")}" }

  if not sounds.is_empty() {
    ui.text("{caption} {spaced(sounds)}", style: styles.intruder)
  }
}
