// Says in words why the order is economical, or isn't. These are the four parts of the page Why.
import ./arrangement { Item, repeats_in }
import ./forcing { is_cut_down, needs_repeat }
import ./purposes { Purpose }
import ./spelling
import ./stretches { has_name }
import ./symbol { Symbol, spaced }
import ./workbench { Class, Workbench }

// Some sentences, and a line for each class that they speak of. `item` is the position in the rows
// of the marker or the copy that they're about.
pub data Passage { heading: Text? = none, text: Text, classes: List<Text> = [], item: Size? = none }

pub fn explain(bench: Workbench) -> List<Passage> {
  claim if not bench.classes.is_empty() {
    any listed: List<Purpose> {
      purposes.are_purposes(bench, listed)
        and result.size == 4 + listed.size
        and every index, purpose in listed { is_about(bench, purpose, result[4 + index]) }
    }
  }

  claim if not bench.classes.is_empty() {
    result.size >= 4
      and is_true_clash(bench, result[1])
      and is_true_assessment(bench, result[2].text)
  }

  if bench.classes.is_empty() { return [Passage { text: "There are no classes yet." }] }

  listed = purposes.find_all(bench)
  var passages: List<Passage> = [
    saving(bench),
    repeat_needed(bench),
    assessment(bench),
    advice(listed),
  ]
  passages + listed.map(purpose => about_item(bench, purpose))
}

fn saving(bench: Workbench) -> Passage {
  in_full = bench.classes.sum(class => class.members.size).with_noun("sound", "sounds")
  sounds = (bench.items.size - bench.marker_count()).with_noun("sound", "sounds")
  markers = bench.marker_count().with_noun("marker", "markers")
  text = "Listed in full, the classes take {in_full}.\nThe rows have {sounds} and {markers}."
  Passage { heading: "The saving", text }
}

const not_needed = "No repeat is needed. Some order with each sound once names every class."

const needed = """
  A repeat is needed. These classes can't all be named without one, but can once any one of them is left out. To show the clash, each is cut down to a few sounds:
  """

spec fn members_in(bench: Workbench) -> List<Set<Symbol>> {
  bench.classes.map(class => class.members)
}

// It says that a repeat is needed just when one is, and then shows each class of the group, cut
// down.
spec fn is_true_clash(bench: Workbench, passage: Passage) -> Bool {
  if not needs_repeat(members_in(bench)) {
    return passage.text == not_needed and passage.classes.size == 0
  }

  group = bench.forcing_group
  passage.text == needed
    and passage.classes.size == group.size
    and (every at in group { at < bench.classes.size })
    and any cut: List<Set<Symbol>> {
      cut.size == group.size
        and is_cut_down(group.map(at => bench.classes[at].members), cut)
        and every index, at in group {
          passage.classes[index] == cut_line(bench.classes[at], cut[index])
        }
    }
}

fn cut_line(class: Class, sounds: Set<Symbol>) -> Text { "{class.label()} → {spaced(sounds)}" }

fn repeat_needed(bench: Workbench) -> Passage {
  claim is_true_clash(bench, result)

  heading = "Is a repeat needed?"
  if bench.forcing_group.is_empty() { return Passage { heading, text: not_needed } }

  group = bench.forcing_group
  members = group.map(at => bench.classes[at].members)
  proof forcing.group_needs_repeat(members_in(bench), group, members)
  cut = forcing.cut_down(members)
  classes = List.filled_by(group.size, index => cut_line(bench.classes[group[index]], cut[index]))
  Passage { heading, text: needed, classes }
}

spec fn names_all(items: [Item], bench: Workbench) -> Bool {
  every class in bench.classes { has_name(items, class.members) }
}

spec fn is_true_assessment(bench: Workbench, text: Str) -> Bool {
  if not names_all(bench.items, bench) { return text.ends_with(" no name.") }

  is_needed = needs_repeat(members_in(bench))
  (text == "No order has fewer repeats.")
      == (bench.repeats == 0 or (bench.repeats == 1 and is_needed))
    and (text == "It can be done with no repeat.") == (bench.repeats > 0 and not is_needed)
    and (text == "Fewer repeats may be possible.") == (bench.repeats > 1 and is_needed)
}

// Judges the order as a whole. The page calls this "The verdict", but a `Verdict` is on one class.
fn assessment(bench: Workbench) -> Passage {
  claim is_true_assessment(bench, result.text)

  // A student is never told to stop looking while there's a better order to find.
  claim if result.text == "No order has fewer repeats." {
    names_all(bench.items, bench) and every items: List<Item> {
      if names_all(items, bench) { repeats_in(items) >= bench.repeats }
    }
  }

  unnamed = bench.classes.size - bench.named_count()
  prove every at, class in bench.classes {
    (bench.verdicts[at] is :named(_)) == has_name(bench.items, class.members)
  }

  text: Text = if unnamed > 0 {
    "{unnamed.with_noun("class has", "classes have")} no name."
  } else {
    assess_repeats(bench.repeats, not bench.forcing_group.is_empty())
  }

  Passage { heading: "The verdict", text }
}

table assess_repeats(repeats: Size, is_needed: Bool) -> Str {
  0 | _     => "No order has fewer repeats."
  1 | true  => "No order has fewer repeats."
  _ | false => "It can be done with no repeat."
  _ | true  => "Fewer repeats may be possible."
}

fn advice(listed: [Purpose]) -> Passage {
  heading = "What each is for"
  if listed.is_empty() {
    return Passage { heading, text: "There are no markers or repeats yet." }
  }

  var text = "A class needs a marker or a copy if it would have no name without it."
  if listed.any(purpose => purpose.is_spare()) {
    text += "\nSpare items may cover for each other, so remove them one at a time."
  }

  Passage { heading, text }
}

spec fn is_about(bench: Workbench, purpose: Purpose, passage: Passage) -> Bool {
  passage.item == purpose.at
    and passage.text.ends_with(" is spare.") == (purpose.needed_by.size == 0)
    and passage.classes.size == purpose.needed_by.size
    and every index, at in purpose.needed_by {
      at < bench.classes.size and passage.classes[index] == bench.classes[at].label()
    }
}

fn about_item(bench: Workbench, purpose: Purpose) -> Passage {
  claim is_about(bench, purpose, result)

  shown = spelling.without_star(bench.items[purpose.at])
  says = if purpose.is_spare() { "is spare." } else { "is needed by:" }
  Passage {
    text: "{shown} (row {purpose.row}, place {purpose.place}) {says}",
    classes: purpose.needed_by.map(at => bench.classes[at].label()),
    item: purpose.at,
  }
}
