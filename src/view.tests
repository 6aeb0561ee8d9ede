// A Session runs the view with no terminal.
import extra/tui
import ./arrangement { Item }
import ./helpers { Letter, SmallItem, three_rows, work_from, written }
import ./keyboard { back_tab, clear_line, delete, down, end, escape, home, left, right, up }
import ./lessons { Lesson }
import ./model
import ./naming { Members }
import ./stretches { Stretch }
import ./symbol { Symbol }
import ./why

type Student { app: App, session: ui.Session }

fn Student.new(take bench: Workbench, size: (Int, Int) = (80, 24)) -> Student {
  Student { app: App { editor: Editor(bench) }, session: ui.Session.new(size) }
}

// Returns the text on the screen after these keys.
fn Student.press(edit self, keys: Str) -> Text { @frame_after(keys).text() }

fn Student.frame_after(edit self, keys: Str) -> tui.Frame {
  @session.send_keys(keys)
  @session.render((edit provider) => with ui.View = edit provider { show_app(edit @app) })
}

fn Student.rows_after(edit self, keys: Str) -> Text {
  _ = @press(keys)
  written(@app.editor.bench.items)
}

test "a student solves the lesson on repeats" {
  var student = Student(Lesson.repeat.workbench())
  expect student.press("").contains("0 of 5 named   0 repeats   0 markers")
  expect student.press("{right.repeat(3)}m{right.repeat(3)}m{right}m").contains("4 of 5 named")
  expect student.press("{left}r").contains("Carrying h")
  screen = student.press("{up}{up}{home} ")
  expect screen.contains("5 of 5 named   1 repeat   3 markers")
  expect screen.contains("1  h* y r l v [Ṇ]") and not screen.contains("Carrying")
}

test "keys put back, remove, move rows, undo and redo" {
  var student = Student(Workbench(helpers.items_from("a i [K] u [C]"), []))
  expect student.rows_after(" {down}") == "i [K] a u [C]"
  expect student.rows_after(escape) == "a i [K] u [C]"
  expect student.rows_after(">") == "u [C] a i [K]"
  expect student.rows_after("<{end}x") == "a i u [C]"
  expect student.rows_after("u") == "a i [K] u [C]"
  expect student.rows_after("U") == "a i u [C]"
}

test "a carried sound keeps its place from row to row, or is last in a short one" {
  var student = Student(work_from(three_rows, "a i u"))
  expect student.rows_after(" {down}") == "i u [Ṇ] a ṛ ḷ e [K] o [C]"
  expect student.rows_after(up) == three_rows
  expect student.rows_after(" {right}{right} {down}") == "a i [Ṇ] ṛ ḷ u e [K] o [C]"
  expect student.rows_after(down) == "a i [Ṇ] ṛ ḷ e [K] o u [C]"
  expect student.rows_after(down) == "a i [Ṇ] ṛ ḷ e [K] o [C] u"
}

test "a marker is carried down and up, and Esc puts it back" {
  var student = Student(work_from(three_rows, "a i u"))
  expect student.rows_after("{end} {down}") == "a i u ṛ ḷ e [K] [Ṇ] o [C]"
  expect student.rows_after(up) == "[Ṇ] a i u ṛ ḷ e [K] o [C]"
  expect student.rows_after(escape) == three_rows
}

test "adding a marker ends a carry, and each is a step to undo" {
  var student = Student(work_from(three_rows, "a i u"))
  expect student.rows_after(" {right}m") == "i a [Ṅ] u [Ṇ] ṛ ḷ e [K] o [C]"
  expect not student.press("").contains("Carrying")
  expect student.rows_after("u") == "i a u [Ṇ] ṛ ḷ e [K] o [C]"
  expect student.rows_after("u") == three_rows
}

test "Enter and Delete act on an item in the rows, and on a class in their list" {
  var student = Student(work_from(three_rows, "a i u"))
  expect student.press("\r").contains("Carrying a")
  expect student.rows_after("{right}\r{delete}") == "i u [Ṇ] ṛ ḷ e [K] o [C]"
  expect student.press("\t\r").contains("Change the class")
  _ = student.press(escape)
  expect student.press(delete).contains("0 of 0 named")
  expect student.rows_after("") == "i u [Ṇ] ṛ ḷ e [K] o [C]"
}

// Reports whether the screen has these texts, in this order.
fn has_in_order(screen: Str, texts: [Str]) -> Bool {
  var rest = screen
  for text in texts { rest = rest.cut_text(text).1 else return false }
  true
}

fn screen_for(rows: Str, class: Str) -> Text {
  classes: List<workbench.Class> = [
    workbench.Class { title: "mine", members: helpers.sounds_from(class) },
  ]
  var student = Student(Workbench(helpers.items_from(rows), classes))
  student.press("")
}

test "a named class shows its name and its stretch" {
  screen = screen_for("a i [K] u [C]", "u i")
  expect has_in_order(screen, [
    "✓ mine",
    "iC",
    "iC names this class",
    "✓ i in row 1 to C in row 2",
    " i u ",
  ])
}

test "a class with no name shows what intrudes" {
  screen = screen_for("a i [K] u e [C]", "a u")
  expect has_in_order(screen, ["✗ mine", "+ i e", "✗ a in row 1 to C in row 2", "Intruding: i e "])
  expect not screen.contains("aC")
}

test "a class with no stretch shows what it lacks" {
  screen = screen_for("a [K] i", "a i u")
  expect has_in_order(screen, ["no stretch", "No marker after: i ", "Not in the rows: u "])
}

test "both readings of haL are on an 80 by 24 screen" {
  var student = Student(Lesson.panini.workbench())
  expect has_in_order(student.press("ppppp"), [
    "✓ consonants ",
    "haL (2 ways)",
    "haL can be read in 2 ways",
    "✓ h in row 5 to L in row 14",
    "h y v r l ñ m",
    "ś ṣ s",
    "✗ h in row 14 to L in row 14",
    "│   h  ",
  ])
}

test "Tab reaches the classes, and then the readings, which scroll" {
  var student = Student(Lesson.panini.workbench(), size: (80, 12))
  expect student.press("\t{down}").contains("aK names this class")
  expect not student.press(up).contains("to Ṇ in row 6")
  expect student.press("\t{down}{down}").contains("to Ṇ in row 6")
  expect student.press("np").contains("aṆ can be read in 2 ways")
  expect student.session.focused_name() == "details"
}

// Returns the lines of the pane at the lower right, without its border or its scrollbar.
fn details_in(screen: Str) -> List<Text> {
  lines = screen.lines()
  top = lines.find_last_where(line => line.contains("╭")) else panic("there's no pane")
  lines[top + 1..].filter_map(line => {
    inside = try line.split_text("│").get(3)
    Text(inside.replace("┃", "").trim())
  })
}

// Goes to that pane, and returns all of its words, as they're read by scrolling down a line at a
// time.
fn Student.read_details(edit self) -> Text {
  var in_sight = details_in(@press("\t\t")), seen = copy in_sight
  loop {
    next = details_in(@press(down))
    if next == in_sight { return seen.join(" ").words().list().join(" ") }
    seen.push(next[next.size - 1])
    in_sight = next
  }
}

fn model_list(caption: Str, sounds: [Symbol]) -> Text {
  if sounds.is_empty() { "" } else { " {caption} {sounds.join(" ")}" }
}

fn model_reading(items: [Item], class: Members, stretch: Stretch) -> Text {
  held = model.sounds_of(items, stretch)
  sign = if held == class { "✓" } else { "✗" }
  ends = [stretch.first, stretch.marker].map(
    at => "{items[at].symbol()} in row {model.row_number(items, at)}"
  )
  " {sign} {ends.join(" to ")} {held.keys().join(" ")}"
    + model_list("Intruding:", held.keys().filter(sound => not class.has(sound)))
    + model_list("Left out:", class.keys().filter(sound => not held.has(sound)))
}

fn model_details(items: [Item], class: Members) -> Text {
  wanted = model_list("Wanted:", class.keys())
  var words = ""
  match model.verdict(items, class) {
    :named(names) => {
      for given in names.filter(one => one.readings.size > 1)
          + names.filter(one => one.readings.size == 1) {
        count = given.readings.size
        words += " {given.name.spoken()} "
        words += if count == 1 { "names this class:" } else { "can be read in {count} ways:" }
        for stretch in given.readings { words += model_reading(items, class, stretch) }
      }
    }
    :intruded(nearest) => words =
      "{wanted} No name. The nearest stretch is:{model_reading(items, class, nearest.stretch)}"
    :unplaced(sounds) => words = "{wanted} No name. No stretch holds them all."
      + model_list("No marker after:", sounds.keys().filter(sound => items.has(:sound(sound))))
      + model_list("Not in the rows:", sounds.keys().filter(sound => not items.has(:sound(sound))))
  }

  words.trim()
}

fn model_summary(items: [Item], class: Members) -> Text {
  match model.verdict(items, class) {
    :named(names) => "✓ mine "
      + names
        .map(given => {
          ways: Text = if given.readings.size > 1 { " ({given.readings.size} ways)" } else { "" }
          given.name.spoken() + ways
        })
        .join(" ")
    :intruded(nearest) => "✗ mine + {nearest.intruders.keys().join(" ")}"
    :unplaced(_) => "· mine no stretch"
  }
}

fn expect_screen_of_model(items: [Item], class: Members, size: (Int, Int)) {
  var student = Student(Workbench(items, [workbench.Class { title: "mine", members: class }]), size)
  lines = student.press("").lines().map(line => line.words().list().join(" "))

  named = if model.verdict(items, class) is :named(_) { 1 } else { 0 }
  sounds = items.filter(item => item is :sound(_))
  repeats = (sounds.size - Set.of(sounds).size).with_noun("repeat", "repeats")
  markers = (items.size - sounds.size).with_noun("marker", "markers")
  expect lines[0] == "Sounds in a Row {named} of 1 named {repeats} {markers}"

  // The list of classes has room for only the first few names.
  summary = (lines[2].split_text("│").get(3) else panic("there's no list")).trim()
  if summary.strip_suffix("…") is some(shown) {
    expect shown.char_count() >= 24 and model_summary(items, class).starts_with(shown)
  } else {
    expect summary == model_summary(items, class)
  }

  expect student.read_details() == model_details(items, class)
}

// Each line that's scrolled to takes a frame, and lines grow with the square of the items.
type ScreenItems = List<SmallItem> where it.size <= 12

test "the screen says what the model does, and all of it can be reached" (
  small: ScreenItems,
  member: Letter,
  others: List<Letter>,
  is_short: Bool,
) {
  class: Members = Set.of((others + [member]).map(letter => letter.symbol()))
  expect_screen_of_model(small.map(one => one.item()), class, (80, if is_short { 12 } else { 24 }))
}

test "every reading of Pāṇini's classes can be reached, though their lines wrap" {
  bench = Lesson.panini.workbench()
  expect_screen_of_model(bench.items, bench.classes[each(0..41)].members, (80, 24))
}

test "an edit that takes readings away leaves the others in sight" {
  classes: List<workbench.Class> = [
    workbench.Class { title: "", members: helpers.sounds_from("a") },
  ]
  var student = Student(Workbench(helpers.items_from("a [K] [K] [K] [K] [K] [K] [K] [K]"), classes))
  expect details_in(student.press("\t\t{end}")).has("✓ a in row 1 to K in row 8")
  screen = student.press("\t{right}xxxxxx")
  expect has_in_order(screen, ["aK can be read in 2 ways", "to K in row 1", "to K in row 2"])
}

// Each of the two classes has more readings than its pane has room for.
fn student_with_long_panes() -> Student {
  classes =
    ["a i", "i"].map(class => workbench.Class { title: "", members: helpers.sounds_from(class) })

  Student(Workbench(helpers.items_from("a i [K] u [K] [K] [K] [K] [K]"), classes))
}

test "the class that takes a removed one's place is shown from its name" {
  var student = student_with_long_panes()
  expect details_in(student.press("\t\t{end}{back_tab}x"))[0] == "iK can be read in 6 ways:"
}

const class_strokes: [Str] = ["n", "p", "u", "U", "x", "e{clear_line}i\r", "ca i\r", down]

type FewChoices = List<u8> where it.size <= 12

test "whichever way another class comes into the pane, it's shown from its top" (
  choices: FewChoices,
) {
  var student = student_with_long_panes()
  _ = student.press("\t")
  for choice in choices {
    before = student.app.editor.bench.classes.get(student.app.editor.selected) else return
    screen = student.press("\t{end}{back_tab}{class_strokes[choice % class_strokes.size]}")
    after = student.app.editor.bench.classes.get(student.app.editor.selected) else return
    if after != before { expect details_in(screen)[0].ends_with("ways:") }
  }
}

test "a student enters classes, with or without a title, and names them" {
  var student = Student(Workbench([], []))
  expect student.rows_after("ca i .r\tquick vowels\rci, .r, i\r") == "a i ṛ"
  expect has_in_order(student.press("{end}m"), ["✓ quick vowels", "aṆ", "✓ i ṛ ", "iṆ"])
}

test "a class is changed and removed from its list" {
  var student = Student(Workbench([], []))
  expect student.press("ca i\tfront\r{end}m\te u\r").contains("No marker after: u")
  expect student.app.editor.bench.classes.map(class => class.title) == ["front"]
  expect student.press("x").contains("0 of 0 named")
  expect student.rows_after("x") == "a i [Ṇ] u"
}

test "it's the selected class that's changed or removed" {
  var student = Student(Workbench([], []))
  _ = student.press("ca\rci\rcu\rp\te o\r")
  expect student.app.editor.bench.classes.map(class => class.label()) == ["a", "i o", "u"]
  _ = student.press("x")
  expect student.app.editor.bench.classes.map(class => class.label()) == ["a", "u"]
}

test "sounds are added, and sounds and markers are respelled" {
  var student = Student(Workbench([], []))
  expect student.rows_after("sअ k\reh\rme{clear_line}ण्\r") == "अ kh [ण्]"
}

test "respelling a repeated sound changes just that copy, and no class" {
  bench = work_from("h y [K] s h [L]", "h y; s h")
  var student = Student(bench)
  expect student.press("").contains("2 of 2 named   1 repeat ")
  expect student.rows_after("e{clear_line}H\r") == "H y [K] s h [L]"
  expect student.app.editor.bench.classes == bench.classes

  screen = student.press("")
  expect screen.contains("1 of 2 named   0 repeats") and details_in(screen).has("Intruding: s")
}

test "giving a class a title doesn't change a sound that a file spells as .r" {
  classes: List<workbench.Class> = [
    workbench.Class { title: "", members: helpers.sounds_from("a .r") },
  ]
  var student = Student(Workbench(helpers.items_from("a .r [K]"), classes))
  expect student.rows_after("\te\tmine\r") == "a .r [K]"
  expect has_in_order(student.press(""), ["✓ mine", "aK"])
}

// Spellings are built from the signs and letters that typed accents use, in both encodings.
const pieces: [Str] = [".", "\"", "~", "=", "r", "n", "s", "a", "ṛ", "\u{323}", "\u{304}", " "]

type Pieces = List<u8> where it.size <= 20

test "a form changes no spelling that the student leaves alone" (choices: Pieces) {
  sounds = symbol.parse_all("k " + choices.map(choice => pieces[choice % pieces.size]).join(""))
  items = sounds.map(sound => Item.sound(sound)) + sounds.map(sound => Item.marker(sound))
  bench = Workbench(items, [workbench.Class { title: "mine", members: Set.of(sounds) }])
  var student = Student(bench)
  _ = student.press("e\r{right}".repeat(items.size) + "\te\r")
  expect student.app.editor.bench.is_same_work(bench)

  _ = student.press("e .t\r")
  expect student.app.editor.bench.classes[0].members == Set.of(sounds + ["ṭ"])
}

test "an anusvāra can be seen in the rows, and in the name that it begins" {
  var student = Student(Workbench([], []))
  screen = student.press("c\u{902} \u{903}\r{end}m")
  expect has_in_order(screen.lines()[2], ["1 ", "\u{902}", "\u{903}", "[Ṇ]"])
  expect screen.contains("\u{902}Ṇ names this class")
}

test "a form says what's wrong, and Esc leaves it with nothing changed" {
  var student = Student(Workbench(helpers.items_from("a"), []))
  (keys, problem) = each(
    ("c \r", "at least one sound"),
    ("s\r", "at least one sound"),
    ("e i\r", "one spelling"),
    ("c\u{e000}\r", "can't be shown"),
  )
  expect student.press(keys).contains(problem)
  expect student.rows_after(escape) == "a" and student.app.form is none
  expect student.app.editor.bench.classes.is_empty()
}

test "an empty workbench says how to begin, and the keys shown follow the focus" {
  var student = Student(Workbench([], []))
  expect has_in_order(student.press(""), ["Press c", "< > move row", "q quit"])
  screen = student.press("ca\r\t")
  expect screen.contains("↑ ↓ choose") and not screen.contains("Press c")
  expect student.press("\t").contains("↑ ↓ scroll")
}

test "all of the help fits on the screen, and keys don't edit behind it" {
  var student = Student(Workbench(helpers.items_from("a"), []))
  expect has_in_order(student.press("?x"), ["A sound and a later marker", "Esc close"])
  expect student.rows_after(each(escape, "?", "q")) == "a"
  expect not student.app.shows_help and not student.session.has_quit()
}

test "the hints and the help mention the page Why" {
  var student = Student(Workbench([], []))
  expect student.press("").contains("y why  ? help  q quit")
  expect student.press("?").contains("y       see why the order is economical")
}

test "the help mentions the handout, and is whole at 80 by 24" {
  var student = Student(Workbench([], []))
  lines = student.press("?").lines()
  expect lines[1].contains("╭ Help") and lines[21].contains("Esc close") and lines[22].contains("╰")
  expect lines.any(line => line.contains("h       write a handout") and line.contains("your work"))
}

test "y opens the page from any pane, and Esc or y goes back to that pane" {
  var student = Student(work_from("a i [K]", "a i"))
  before = student.press("\t".repeat(each(0..3)))
  expect has_in_order(student.press("y"), ["The saving", "What each is for", "Esc y close"])
  expect student.press(each(escape, "y")) == before
}

test "in a form, y is a sound" {
  var student = Student(Workbench([], []))
  expect student.rows_after("cy\r") == "y" and student.app.why is none
}

test "with no classes, the page says only that" {
  var student = Student(Workbench(helpers.items_from("a a [K]"), []))
  expect student.read_why() == "Therearenoclassesyet."
}

test "opening the page puts down what's carried, where it is, as one step to undo" {
  var student = Student(work_from("a i u [K]", "i a"))
  expect student.press(" {right}{right}y").contains("1 class has no name")
  expect student.rows_after("{escape}{escape}") == "i u a [K]"
  expect student.rows_after("u") == "a i u [K]"
}

fn without_spaces(text: Str) -> Text { text.words().list().join("") }

// Opens the page, and returns each part of it that's highlighted on the way down. Spaces are left
// out, since a line may also break inside a long word.
fn Student.read_why(edit self) -> Text {
  var frame = @frame_after("y"), seen = ""
  loop {
    seen += without_spaces(ui.highlighted_text(frame))
    before = copy @app.why
    frame = @frame_after(down)
    if @app.why == before { return seen }
  }
}

fn expect_all_of_why(bench: Workbench) {
  texts = why.explain(bench).map(passage => {
    (passage.heading else "") + passage.text + passage.classes.map(class => "·{class}").join("")
  })

  var student = Student(bench)
  expect student.read_why() == without_spaces(texts.join(""))
}

test "all of a lesson's page can be read at 80 by 24" {
  expect_all_of_why(each(Lesson.all).workbench())
}

test "so can a large group, an item that many classes need, and long titles and spellings" {
  ring = List.filled_by(30, at => "s{at} s{(at + 1) % 30}").join("; ")
  expect_all_of_why(work_from("s0 s1 [K]", ring + "; s1 s0".repeat(40)))

  long = each("ṭh", "音", "कि").repeat(900)
  class = workbench.Class { title: "one\n".repeat(30) + "{long} end", members: Set.of([long]) }
  expect_all_of_why(Workbench(helpers.items_from("{long} [K] {long}"), [class]))
}

test "the page is of the work as it is each time, through undo" {
  var student = Student(work_from("a i u e", "a i; i u; u e; e a; a u"))
  first_group = ["a i → a i", "i u → i u", "u e → u e", "e a → e a", "The verdict"]
  expect has_in_order(student.press("y"), first_group)
  screen = student.press("y\t{down.repeat(3)}xy")
  expect has_in_order(screen, ["a i → a i", "i u → i u", "a u → a u"]) and screen.count("→") == 3
  expect has_in_order(student.press("yuy"), first_group)
}

test "a student chooses spare items and removes them, from whichever pane" {
  var student = Student(work_from("a i a [K] [L]", "a i"))
  var screen = student.press("\t".repeat(each(0..3)) + "y")
  expect screen.count("is spare.") == 4 and screen.contains("It can be done with no repeat")
  expect ui.highlighted_text(student.frame_after(down.repeat(6))).contains("[K] (row 1, place 4)")

  expect student.rows_after("\rxy") == "a i a [L]"
  expect has_in_order(student.press(""), [
    "a (row 1, place 1) is spare.",
    "a (row 1, place 3) is spare.",
    "[L] (row 1, place 4) is needed by:",
    "· a i",
  ])

  expect student.rows_after("{down.repeat(4)}\rxy") == "i a [L]"
  screen = student.press("")
  expect screen.count("(row ") == 1 and screen.contains("No order has fewer repeats")
}

test "Enter goes to each item in turn, and does nothing above the items" {
  bench = Lesson.panini.workbench()
  downs = each(0..20)
  var student = Student(bench)
  _ = student.press("\ty{down.repeat(downs)}\r")
  if downs < 4 {
    expect student.app.why is not none and student.app.editor.cursor == 0
  } else {
    listed = model.purposes_of(bench.items, [])
    expect student.app.why is none and student.session.focused_name() == "rows"
    expect student.app.editor.cursor == listed[downs - 4].at
  }
}

test "Enter goes to an item from anywhere in a long list of its classes" {
  var student = Student(work_from("a i [K] u", "a i" + "; i a".repeat(40)))
  expect student.rows_after("y{end}\rx") == "a i u"
}

test "no keys on the page change the work, or what there is to undo and redo" (choices: Choices) {
  var student = Student(work_from("a i a [K] [L]", "a i"))
  expect student.rows_after("xxuy") == "i a [K] [L]"
  before = student.app.editor.bench
  for choice in choices {
    _ = student.press(strokes[choice % strokes.size])
    if student.app.why is none { _ = student.press("y") }
  }

  expect student.app.editor.bench.is_same_work(before.value)
  expect student.rows_after("yU") == "a [K] [L]"
  expect student.rows_after("uu") == "a i a [K] [L]"
}

const strokes: [Str] = [
  up,
  down,
  left,
  right,
  home,
  end,
  escape,
  " ",
  "\r",
  "\t",
  "r",
  "m",
  "x",
  "<",
  ">",
  "e",
  "n",
  "p",
  "u",
  "U",
  "?",
  "y",
  "c",
  "ca i\r",
  "ci u\tअ\r",
  "sक् a\r",
]

// Every edit judges every class, so thousands of keys take too long. test/large.py has large work.
type Choices = List<u8> where it.size <= 200

test "no keys break the view, on a screen of any size" (choices: Choices, columns: u8, rows: u8) {
  var student = Student(Workbench([], []), size: (columns, rows / 4))
  for choice in choices { _ = student.press(strokes[choice % strokes.size]) }

  student.session.resize((80, 24))
  bench = student.app.editor.bench
  expect student.press("").contains("{bench.named_count()} of {bench.classes.size} named")
}
