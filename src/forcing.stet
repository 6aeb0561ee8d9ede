// Finds which classes force a repeat, and which of their sounds show it. A group is a list of
// positions among the classes.
import ./ordering
import ./symbol { Symbol }

// Returns the earliest group that forces a repeat and has no class to spare. It's empty if no
// repeat is needed.
pub fn find_group(classes: [Set<Symbol>]) -> List<Size> {
  numbered = Numbered(classes)
  if not numbered.forces(first_positions(classes.size)) { return [] }

  // From the last class back, each is left out if the rest still force a repeat. Most can be, so
  // they're tried several at a time.
  var group = List<Size>(), undecided = classes.size, step: Size = 1
  while undecided > 0 {
    step = min(step, undecided)
    if numbered.forces(first_positions(undecided - step) + copy group) {
      undecided -= step
      step *= 2
    } else if step > 1 {
      step /= 2
    } else {
      undecided -= 1
      group.insert(0, undecided)
    }
  }

  group
}

// Returns sounds with only which a group still forces a repeat, and none of which can be left out.
pub fn find_sounds(classes: [Set<Symbol>], group: [Size]) -> Set<Symbol> {
  members = group.map(at => classes[at])
  var kept = all_sounds(members)
  for sound in kept.keys().reversed() {
    fewer = kept.filter(other => other != sound)
    if Numbered(cut_down(members, fewer)).forces(first_positions(group.size)) { kept = fewer }
  }

  kept
}

fn cut_down(classes: [Set<Symbol>], sounds: Set<Symbol>) -> List<Set<Symbol>> {
  classes.map(class => class.intersection(sounds))
}

fn all_sounds(classes: [Set<Symbol>]) -> Set<Symbol> {
  var sounds = Set<Symbol>()
  for class in classes { sounds.add_all(class) }
  sounds
}

fn first_positions(count: Size) -> List<Size> { List.filled_by(count, at => at) }

// The classes, with each sound replaced by its position in `sounds`.
type Numbered { sounds: List<Symbol>, classes: List<Set<Size>> }

fn Numbered.new(classes: [Set<Symbol>]) -> Numbered {
  sounds = all_sounds(classes)
  Numbered { sounds: sounds.keys(), classes: classes.map(class => numbers_of(class, sounds)) }
}

fn numbers_of(class: Set<Symbol>, sounds: Set<Symbol>) -> Set<Size> {
  var numbers = Set<Size>()
  for sound in class {
    numbers.add(sounds.position(sound) else panic("every sound has a number"))
  }

  numbers
}

// With a marker after each sound, every class that's unbroken has a name.
fn Numbered.forces(self, group: [Size]) -> Bool {
  proved require ordering.is_problem(@sounds.size, @classes, group)

  not ordering.can_order(@sounds.size, @classes, group)
}
