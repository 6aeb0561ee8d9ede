// The dialogs in which a student types a class, new sounds or a spelling.
import unicode
import extra/term_ui as ui
import ./editor { Editor }
import ./naming { Members }
import ./styles
import ./symbol { Symbol }
import ./workbench { Class }

pub table FormKind | heading: Str           | caption: Str {
  new_class        | "New class"            | "Sounds, with spaces between them:"
  edit_class       | "Change the class"     | "Sounds, with spaces between them:"
  add_sounds       | "Add after the cursor" | "Sounds, with spaces between them:"
  respell          | "Change the spelling"  | "One sound or marker:"
}

pub type Form { kind: FormKind, given: List<Symbol>, typed: Text, title: Text, problem: Text = "" }

// Opens a form with these spellings already in it.
pub fn Form.new(kind: FormKind, take given: List<Symbol> = [], take title: Text = "") -> Form {
  Form { kind, typed: given.join(" "), given, title }
}

table Problem | message: Str {
  unprintable | "That has a character that can't be shown."
  no_sounds   | "Type at least one sound."
  not_one     | "Type one spelling, with no spaces."
}

// Draws the form, and returns true once it has been accepted or canceled.
pub fn Form.show(edit self, edit editor: Editor) -> Bool {
  var is_done = false
  ui.dialog("form", @kind.heading, width: :fixed(64), () => ui.column(padding: (1, 0), () => {
    ui.label(@kind.caption, style: styles.heading)
    var is_entered = ui.text_input("typed", edit @typed, max_rows: 4)
    if @kind is :new_class | :edit_class {
      ui.label("Title:", style: styles.heading)
      if ui.text_input("title", edit @title, placeholder: "optional; Tab comes here") {
        is_entered = true
      }
    }

    ui.label(@problem, style: styles.problem)
    ui.text(
      `Type .r for ṛ, .t for ṭ, "n for ṅ, "s for ś, ~n for ñ and =a for ā.`,
      style: styles.quiet,
    )
    ui.label("Enter accept  Esc cancel", style: styles.quiet)

    if ui.is_pressed(:escape) { is_done = true }
    if is_entered {
      @apply(edit editor) catch problem {
        @problem = problem.message
        return
      }

      is_done = true
    }
  }))

  is_done
}

fn Form.apply(self, edit editor: Editor) {
  symbols = symbol.parse_typed(@typed, @given) catch symbol.Unprintable(_) {
    fail Problem.unprintable
  }

  match @kind {
    :new_class => editor.put_class(@class_of(symbols))
    :edit_class => editor.put_class(@class_of(symbols), replacing: editor.selected)
    :add_sounds => {
      if symbols.is_empty() { fail Problem.no_sounds }
      editor.add_sounds(symbols)
    }
    :respell => {
      [spelling] = symbols else fail Problem.not_one
      editor.respell_item(spelling)
    }
  }
}

fn Form.class_of(self, sounds: [Symbol]) -> Class {
  members = Members.of(Set.of(sounds)) else fail Problem.no_sounds
  Class { title: unicode.trim(@title), members }
}
