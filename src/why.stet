// Says in words why the order is economical, or isn't. These are the four parts of the page Why.
import ./arrangement { Item }
import ./forcing
import ./purposes { Purpose }
import ./rows_view
import ./symbol { spaced }
import ./workbench { Workbench, members_of }

// Some sentences, and a line for each class that they speak of. `item` is the position in the rows
// of the marker or the copy that they're about.
pub data Passage { heading: Text? = none, text: Text, classes: List<Text> = [], item: Size? = none }

pub fn explain(bench: Workbench) -> List<Passage> {
  if bench.classes.is_empty() { return [Passage { text: "There are no classes yet." }] }

  listed = purposes.find_all(bench)
  var passages: List<Passage> = [
    saving(bench),
    repeat_needed(bench),
    verdict(bench),
    advice(listed),
  ]
  passages + listed.map(purpose => about_item(bench, purpose))
}

fn saving(bench: Workbench) -> Passage {
  in_full = bench.classes.sum(class => class.members.size).with_noun("sound", "sounds")
  sounds = (bench.items.size - bench.marker_count()).with_noun("sound", "sounds")
  markers = bench.marker_count().with_noun("marker", "markers")
  text = "Listed in full, the classes take {in_full}.\nThe rows have {sounds} and {markers}."
  Passage { heading: "The saving", text }
}

const not_needed = "No repeat is needed. Some order with each sound once names every class."

const needed = """
  A repeat is needed. These classes can't all be named without one, but can once any one of them is left out. To show the clash, each is cut down to a few sounds:
  """

fn repeat_needed(bench: Workbench) -> Passage {
  heading = "Is a repeat needed?"
  if bench.forcing_group.is_empty() { return Passage { heading, text: not_needed } }

  group = bench.forcing_group.map(at => bench.classes[at])
  cut = forcing.cut_down(members_of(group))
  classes = List.filled_by(group.size, at => "{group[at].label()} → {spaced(cut[at])}")
  Passage { heading, text: needed, classes }
}

fn verdict(bench: Workbench) -> Passage {
  unnamed = bench.classes.size - bench.named_count()
  text: Text = if unnamed > 0 {
    "{unnamed.with_noun("class has", "classes have")} no name."
  } else {
    repeats_verdict(bench.repeats, not bench.forcing_group.is_empty())
  }

  Passage { heading: "The verdict", text }
}

table repeats_verdict(repeats: Size, is_needed: Bool) -> Str {
  0 | _     => "No order has fewer repeats."
  1 | true  => "No order has fewer repeats."
  _ | false => "It can be done with no repeat."
  _ | true  => "Fewer repeats may be possible."
}

fn advice(listed: [Purpose]) -> Passage {
  heading = "What each is for"
  if listed.is_empty() {
    return Passage { heading, text: "There are no markers or repeats yet." }
  }

  var text = "A class needs a marker or a copy if it would have no name without it."
  if listed.any(purpose => purpose.is_spare()) {
    text += "\nSpare items may cover for each other, so remove them one at a time."
  }

  Passage { heading, text }
}

fn about_item(bench: Workbench, purpose: Purpose) -> Passage {
  shown: Text = match bench.items[purpose.at] {
    :marker(marker) => "[{marker}]"
    :sound(sound) => rows_view.undisguised(sound)
  }

  says = if purpose.is_spare() { "is spare." } else { "is needed by:" }
  Passage {
    text: "{shown} (row {purpose.row}, place {purpose.place}) {says}",
    classes: purpose.needed_by.map(at => bench.classes[at].label()),
    item: purpose.at,
  }
}
