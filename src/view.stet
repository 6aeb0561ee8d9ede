// What the screen shows, and what each key does.
import extra/term_ui as ui
import ./class_view
import ./editor { Editor }
import ./forms { Form }
import ./handout_file
import ./help
import ./rows_view
import ./saving { Saver }
import ./styles
import ./why_view { Page }
import ./workbench { Workbench }

const welcome = """
  Press c to enter a class that your grammar needs, such as a i u. Its sounds will appear in the rows.

  Then order them, and press m to close a row with a marker.
  """

pub data State {
  app: App,
  saver: Saver,
  handout_path: Path?,
  handout_report: handout_file.Report? = none,
}

// The part of the state that has nothing to do with files.
pub data App { editor: Editor, form: Form? = none, shows_help: Bool = false, why: Page? = none }

pub fn show(edit state: State) {
  show_app(edit state.app)
  saving_line(edit state.saver, state.app.editor)
  handout_line(edit state)
}

// Shows all but the lines about files, so a test can run it with no disk.
pub fn show_app(edit app: App) {
  // A key with Alt does nothing. This comes first, since a text input has Alt keys of its own.
  ui.intercept_keys(event => event is :key(_, mods) and mods.has_alt)

  header(app.editor.bench.value)
  ui.row(height: :fill, () => {
    rows_panel(edit app)
    ui.column(width: :fill, () => {
      classes_panel(edit app)
      details_panel(app.editor)
    })
  })

  help.footer(app.editor)

  if ui.is_pressed(:char('c')) { app.form = Form(:new_class) }
  if ui.is_pressed(:char('n')) { app.editor.step_class(:forward) }
  if ui.is_pressed(:char('p')) { app.editor.step_class(:back) }
  if ui.is_pressed(:char('u')) { app.editor.undo() }
  if ui.is_pressed(:char('U')) { app.editor.redo() }
  if ui.is_pressed(:char('y')) {
    app.editor.put_down()
    app.why = Page(app.editor.bench.value)
  }

  if ui.is_pressed(:char('?')) { app.shows_help = true }
  if ui.is_pressed(:char('q')) { ui.quit() }

  if edit app.form is some(form) and form.show(edit app.editor) { app.form = none }
  if app.shows_help and help.page() { app.shows_help = false }
  why_page(edit app)
}

fn why_page(edit app: App) {
  // **Only for reading.** None of the page's own keys changes the work.
  claim identical(app.editor.bench, old app.editor.bench)

  edit page = app.why else return
  match page.show() {
    :open => return
    :closed => {}
    :chose(at) => {
      app.editor.go_to(at)
      ui.focus("rows")
    }
  }

  app.why = none
}

fn header(bench: Workbench) {
  named = bench.named_count()
  counts = bench.counts()
  ui.row(gap: 3, padding: (1, 0), () => {
    ui.label("Sounds in a Row", style: styles.heading, width: :fill)
    style = if named > 0 and named == bench.classes.size { styles.member } else { styles.plain }
    ui.label(counts.named, style: style)
    ui.label(counts.repeats)
    ui.label(counts.markers)
  })
}

fn rows_panel(edit app: App) {
  ui.panel("Rows", width: :percent(40), height: :fill, padding: (1, 0), () => {
    ui.control("rows", width: :fill, height: :fill, _ => {
      ui.canvas((edit frame) => rows_view.draw(edit frame, app.editor))
      arranging_keys(edit app.editor)
      if ui.is_pressed(:char('s')) { app.form = Form(:add_sounds) }
      if app.editor.current_item() is some(item) and ui.is_pressed(:char('e')) {
        app.form = Form(:respell, [item.symbol()])
      }
    })

    ui.label("[K] marker   h* repeated", style: styles.quiet)
  })
}

fn arranging_keys(edit editor: Editor) {
  if ui.is_pressed(:left) { editor.go(:item(:back)) }
  if ui.is_pressed(:right) { editor.go(:item(:forward)) }
  if ui.is_pressed(:up) { editor.go(:row(:back)) }
  if ui.is_pressed(:down) { editor.go(:row(:forward)) }
  if ui.is_pressed(:home) { editor.go(:row_start) }
  if ui.is_pressed(:end) { editor.go(:row_end) }
  if ui.is_pressed(:char(' ')) or ui.is_pressed(:enter) {
    if editor.is_carrying() { editor.put_down() } else { editor.pick_up() }
  }

  if ui.is_pressed(:escape) { editor.put_back() }
  if ui.is_pressed(:char('r')) { editor.repeat_item() }
  if ui.is_pressed(:char('m')) { editor.add_marker() }
  if ui.is_pressed(:char('x')) or ui.is_pressed(:delete) { editor.remove_item() }
  if ui.is_pressed(:char('<')) { editor.move_row(:back) }
  if ui.is_pressed(:char('>')) { editor.move_row(:forward) }
}

fn classes_panel(edit app: App) {
  ui.panel("Classes", height: :fill, () => {
    bench = app.editor.bench
    if bench.classes.is_empty() { ui.column(padding: (1, 1), () => ui.text(welcome)) }

    selected = ui.list("classes", bench.classes.size, app.editor.selected, at => {
      class_view.summary(bench.classes[at], bench.verdicts[at])
    })

    app.editor.select_class(selected)

    class = bench.classes.get(selected) else return
    if ui.is_pressed(:char('x')) or ui.is_pressed(:delete) { app.editor.remove_class() }
    if ui.is_pressed(:char('e')) or ui.is_pressed(:enter) {
      app.form = Form(:edit_class, class.members.keys(), class.title)
    }
  })
}

fn details_panel(editor: Editor) {
  class = editor.bench.classes.get(editor.selected) else return
  ui.panel(class.label(), height: :percent(55), padding: (1, 0), () => {
    if ui.has_changed("class", "{editor.selected} {class}") { ui.scroll_to("details", 0) }
    ui.scroll_list("details", 1, _ => {
      class_view.details(editor.bench.items, class, editor.bench.verdicts[editor.selected])
    })
  })
}

// Saves on a timer, at Ctrl-Z and at W, and shows a line for as long as saves fail.
fn saving_line(edit saver: Saver, editor: Editor) {
  if ui.every("save", saving.interval) { saver.save(editor) }

  // Ctrl-Z stops that timer along with the program. The key still goes on to suspend it.
  ui.intercept_keys(event => {
    if event is :key(:char('z'), :ctrl) { saver.save(editor) }
    false
  })

  match saver.status {
    :saved => {}
    :failed(reason) => ui.text("Not saved: {reason}", style: styles.problem)
    :changed_elsewhere => {
      ui.text(
        "Not saved: something else changed the file. W overwrites it. To keep both, rename it.",
        style: styles.problem,
      )
      if ui.is_pressed(:char('W')) { saver.save(editor, overwrites: true) }
    }
  }
}

// Writes the handout at h, and shows what came of that until the next key, whoever takes it.
fn handout_line(edit state: State) {
  ui.intercept_keys(_ => {
    state.handout_report = none
    false
  })

  if ui.is_pressed(:char('h')) {
    state.handout_report =
      handout_file.write(state.saver.storage, state.handout_path, state.app.editor.bench.value)
  }

  report = state.handout_report else return
  ui.text(report.message, style: if report.is_written { styles.named } else { styles.problem })
}
