// The lines of keys at the foot of the screen, and the page that ? opens.
import extra/term_ui as ui
import extra/tui { Run }
import ./editor { Editor }
import ./styles

const rules = """
  A sound and a later marker name all the sounds from one to the other. Markers are never members.
  Give every class a name, with as few repeats and markers as you can.
  """

const all_keys: List<(Text, Text)> = [
  ("arrows", "move about the rows. Home and End go to a row's ends"),
  ("Space", "pick up a sound or marker, or put it down. Esc puts it back"),
  ("r", "repeat a sound or marker, and pick up the copy"),
  ("m  s", "add a marker, or type sounds, after the cursor"),
  ("<  >", "move a closed row up or down"),
  ("e  x", "change or remove a sound, a marker or, in their list, a class"),
  ("c", "enter a class"),
  ("n  p", "show the next or the previous class"),
  ("Tab", "go to the classes, to their readings, and back to the rows"),
  ("y", "see why the order is economical, and what each marker is for"),
  ("h", "write a handout to print, in a .txt file beside your work"),
  ("u  U", "undo and redo"),
  ("q", "quit. The work is saved as you go"),
]

// Draws the page, and returns true when it's closed.
pub fn page() -> Bool {
  var is_closed = false
  ui.dialog("help", "Help", width: :fixed(76), () => ui.column(gap: 1, padding: (1, 0), () => {
    ui.column(() => {
      ui.text(rules)
      ui.styled_text([
        Run { text: "The selected class's " },
        Run { text: "sounds", style: styles.member },
        Run { text: " are bold. Its stretch is underlined, and any " },
        Run { text: "other sound", style: styles.intruder },
        Run { text: " in it intrudes." },
      ])
    })

    ui.column(() => {
      for (key, meaning) in all_keys { key_line([(key.pad_end(7), meaning)]) }
      key_line([("Esc", "close")])
    })

    is_closed = ui.is_pressed(:escape) or ui.is_pressed(:char('?')) or ui.is_pressed(:char('q'))
  }))

  is_closed
}

pub fn footer(editor: Editor) {
  if ui.has_focus("passages") {
    key_line([("↑ ↓", "scroll, and choose an item"), ("Enter", "go to that item in the rows")])
    key_line([("Esc y", "close")])
    return
  }

  if ui.has_focus("classes") {
    key_line([("↑ ↓", "choose"), ("e", "change"), ("x", "remove")])
  } else if ui.has_focus("details") {
    key_line([("↑ ↓", "scroll")])
  } else if editor.is_carrying() and editor.current_item() is some(item) {
    key_line([
      ("Carrying {item.symbol()}:", "arrows move it"),
      ("Space", "put down"),
      ("Esc", "put back"),
    ])
  } else {
    key_line([
      ("Space", "pick up"),
      ("r", "repeat"),
      ("m", "marker"),
      ("s", "sounds"),
      ("e", "change"),
      ("x", "remove"),
      ("< >", "move row"),
    ])
  }

  key_line([
    ("c", "new class"),
    ("n p", "other class"),
    ("Tab", "next pane"),
    ("u", "undo"),
    ("y", "why"),
    ("?", "help"),
    ("q", "quit"),
  ])
}

fn key_line(keys: [(Text, Text)]) {
  var runs = List<Run>()
  for (key, meaning) in keys {
    if not runs.is_empty() { runs.push(Run { text: "  " }) }
    runs.extend([Run { text: key, style: styles.key }, Run { text: " {meaning}" }])
  }

  ui.styled_text(runs, wraps: false)
}
