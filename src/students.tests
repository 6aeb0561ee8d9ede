// A student at the keyboard, for tests that run the view with no terminal and no files.
import extra/term_ui as ui
import extra/tui
import ./editor { Editor }
import ./helpers { written }
import ./keyboard { down, end, escape, home, left, right, up }
import ./view { App }
import ./workbench { Workbench }

pub data Student { app: App, session: ui.Session }

pub fn Student.new(take bench: Workbench, size: (Int, Int) = (80, 24)) -> Student {
  Student { app: App { editor: Editor(bench) }, session: ui.Session.new(size) }
}

// Returns the text on the screen after these keys.
pub fn Student.press(edit self, keys: Str) -> Text { @frame_after(keys).text() }

pub fn Student.frame_after(edit self, keys: Str) -> tui.Frame {
  @session.send_keys(keys)
  @session.render((edit provider) => with ui.View = edit provider { view.show_app(edit @app) })
}

pub fn Student.rows_after(edit self, keys: Str) -> Text {
  _ = @press(keys)
  written(@app.editor.bench.items)
}

// Reports whether the screen has these texts, in this order.
pub fn has_in_order(screen: Str, texts: [Str]) -> Bool {
  var rest = screen
  for text in texts { rest = rest.cut_text(text).1 else return false }
  true
}

// Returns the lines of the pane at the lower right, without its border or its scrollbar.
pub fn details_in(screen: Str) -> List<Text> {
  lines = screen.lines()
  top = lines.find_last_where(line => line.contains("╭")) else panic("there's no pane")
  lines[top + 1..].filter_map(line => {
    inside = try line.split_text("│").get(3)
    Text(inside.replace("┃", "").trim())
  })
}

pub const strokes: [Str] = [
  up,
  down,
  left,
  right,
  home,
  end,
  escape,
  " ",
  "\r",
  "\t",
  "r",
  "m",
  "x",
  "<",
  ">",
  "e",
  "n",
  "p",
  "u",
  "U",
  "?",
  "y",
  "c",
  "ca i\r",
  "ci u\tअ\r",
  "sक् a\r",
]

// Every edit judges every class, so thousands of keys take too long. test/large.py has large work.
pub type Choices = List<u8> where it.size <= 200
