// The page that y opens, which shows why's passages in a list that scrolls.
import extra/term_ui as ui
import extra/tui { Run, Style }
import ./styles
import ./why { Passage }
import ./workbench { Workbench }

// What's left of 80 columns inside the border, the padding and the scrollbar.
const text_width = 74

// A list scrolls by whole entries, so a passage that's taller than this is split into several.
const max_entry_lines = 8

data Line { text: Text, style: Style = styles.plain }
data Entry { lines: List<Line>, item: Size? }

// The work can't change while the page is open, so it's laid out just once.
pub type Page { entries: Frozen<List<Entry>>, selected: Size = 0 }

pub fn Page.new(bench: Workbench) -> Page {
  entries = why.explain(bench).flat_map(passage => {
    lines_of(passage).chunks(max_entry_lines).map(lines => Entry { lines, item: passage.item })
  })

  Page { entries: Frozen.of(entries) }
}

fn lines_of(passage: Passage) -> List<Line> {
  var lines = List<Line>()
  if passage.heading is some(heading) { lines.push(Line { text: heading, style: styles.heading }) }
  add_wrapped(edit lines, "  ", passage.text)
  for class in passage.classes { add_wrapped(edit lines, "    · ", class) }
  lines
}

// Later lines are indented as far as the first one's prefix reaches.
fn add_wrapped(edit lines: List<Line>, prefix: Str, text: Str) {
  indent = " ".repeat(prefix.char_count())
  for at, row in tui.wrap([Run { text }], text_width - indent.size) {
    wrapped = row.map(run => run.text).join("")
    margin = if at == 0 { prefix } else { indent }
    lines.push(Line { text: "{margin}{tui.without_line_break(wrapped).trim_end()}" })
  }
}

// `chose` has the position in the rows of the item that the student wants to go to.
pub type Outcome = open | closed | chose(Size)

pub fn Page.show(edit self) -> Outcome {
  // The foot of the screen stays in sight, for the keys and for any word of a failed save.
  var outcome = Outcome.open
  ui.dialog("why", "Why", width: :fill, height: :percent(84), () => {
    entries = @entries
    @selected = ui.list("passages", entries.size, @selected, at => {
      for line in entries[at].lines { ui.text(line.text, style: line.style) }
    })

    if ui.is_pressed(:escape) or ui.is_pressed(:char('y')) { outcome = :closed }
    if entries[@selected].item is some(at) and ui.is_pressed(:enter) { outcome = :chose(at) }
  })

  outcome
}
