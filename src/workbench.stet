// A student's work: the classes that are required, the arrangement, and what follows from them.
import ./arrangement { Item }
import ./forcing
import ./naming { Members, Verdict }
import ./symbol

pub data Class { title: Text, members: Members }

// A class with no title goes by its sounds.
pub fn Class.label(self) -> Text {
  if @title.is_empty() { symbol.spaced(@members) } else { @title }
}

// A workbench never changes. An edit makes a new one, so the verdicts are worked out once for each
// edit, and not for each frame.
pub type Workbench {
  pub readonly items: List<Item>,
  pub readonly classes: List<Class>,
  pub readonly verdicts: List<Verdict>,
  pub readonly repeats: Size,
  // The positions of the classes that force a repeat. It's empty if none is needed.
  pub readonly forcing_group: List<Size>,
}
  // **Never stale.** The verdicts, the count and the group are those of these very items and
  // classes.
  claim @verdicts.size == @classes.size and every at in 0..@classes.size {
    naming.is_verdict_on(@items, @classes[at].members, @verdicts[at])
  }
  claim @repeats == arrangement.repeats_in(@items)
  claim forcing.is_forcing_group(@classes.map(class => class.members), @forcing_group)

pub fn Workbench.new(take items: List<Item>, take classes: List<Class>) -> Workbench {
  claim result.items == old items and identical(result.classes, old classes)

  forcing_group = forcing.find_group(classes.map(class => class.members))
  judged(items, classes, forcing_group)
}

// The group depends on the classes alone, so a carry doesn't have to wait for that search.
pub fn Workbench.with_items(self, take items: List<Item>) -> Workbench {
  claim result.items == old items and identical(result.classes, @classes)

  judged(items, copy @classes, copy @forcing_group)
}

fn judged(
  take items: List<Item>,
  take classes: List<Class>,
  take forcing_group: List<Size>,
) -> Workbench {
  proved require forcing.is_forcing_group(classes.map(class => class.members), forcing_group)

  claim result.items == old items and identical(result.classes, old classes)

  verdicts = classes.map(class => naming.judge(items, class.members))
  repeats = arrangement.count_repeats(items)
  Workbench { items, classes, verdicts, repeats, forcing_group }
}

// Reports whether an edit has changed nothing. `==` won't do, since it ignores the order of a
// class's sounds, which a student chooses and sees.
pub fn Workbench.is_same_work(self, other: Workbench) -> Bool {
  claim result == (@items == other.items and identical(@classes, other.classes))

  proof maps_go_by_entries()
  @items == other.items and @classes.size == other.classes.size and every at, class in @classes {
    class.title == other.classes[at].title
      and class.members.keys() == other.classes[at].members.keys()
  }
}

pub fn Workbench.named_count(self) -> Size { @verdicts.count(verdict => verdict is :named(_)) }

pub fn Workbench.marker_count(self) -> Size { @items.count(item => item is :marker(_)) }

// The counts in words, such as "2 of 3 named", "1 repeat" and "2 markers".
pub data Counts { named: Text, repeats: Text, markers: Text }

pub fn Workbench.counts(self) -> Counts {
  Counts {
    named: "{@named_count()} of {@classes.size} named",
    repeats: @repeats.with_noun("repeat", "repeats"),
    markers: @marker_count().with_noun("marker", "markers"),
  }
}
