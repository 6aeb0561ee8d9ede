// Steps for tests that run the real main on a simulated machine, where waiting takes no time.
import extra/tui
import server/scenarios { HostProcess, becomes_true, main_host, read_file, start_command, wait }
import ./document
import ./helpers { three_rows, work_from, written }
import ./main

pub const begun = `{"rows":[{"sounds":"a i"}],"classes":[{"sounds":"a"}]}`
pub const three_row_work = file_from(three_rows, "a i u")

pub fn file_from(rows: Str, classes: Str) -> Text { document.encode(work_from(rows, classes)) }

// Runs the scene on a machine whose only file is mine.json.
pub fn with_work(contents: Str, scene: fn()) {
  scenarios.run(main.main, autostart: false, files: [("mine.json", contents)], scene)
}

pub fn screen(app: HostProcess, columns: Int = 80, rows: Int = 24) -> Text {
  var pane = tui.Pane.new(columns, rows, 0)
  _ = pane.push(app.terminal_output().bytes)
  pane.frame(0).text()
}

// Types the keys, and waits for the screen to show the text.
pub fn press(app: HostProcess, keys: Str, expected: Str) {
  app.type_text(keys)
  expect becomes_true(2s, () => screen(app).contains(expected))
}

pub fn launch(arguments: Str = "mine.json") -> HostProcess {
  app = start_command(arguments, has_terminal: true)
  press(app, "", "Sounds in a Row")
  app
}

pub fn launch_and_edit(keys: Str) -> HostProcess {
  app = launch()
  app.type_text(keys)
  wait(1s)
  app
}

pub fn quit(app: HostProcess) -> Int? {
  app.type_text("q")
  app.wait_for_exit(5s)
}

pub fn saved_rows(path: Str = "mine.json") -> Text {
  written(document.decode(read_file(path) else panic("the file is gone")).items)
}

pub fn all_files() -> Map<Text, List<u8>> { main_host().edit_disk((edit disk) => copy disk.files) }
