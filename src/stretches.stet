// Finds the stretches of an arrangement that hold a class.
import ./arrangement { Item, sounds_of }
import ./symbol { Symbol }

// The positions of a sound and of a later marker. The stretch holds that sound, and every other up
// to the marker.
pub data Stretch { first: Size, marker: Size }

pub spec fn is_stretch(items: [Item], stretch: Stretch) -> Bool {
  stretch.first < stretch.marker < items.size
    and items[stretch.first] is :sound(_)
    and items[stretch.marker] is :marker(_)
}

pub spec fn holds(items: [Item], stretch: Stretch, sound: Symbol) -> Bool {
  any at in stretch.first..stretch.marker { at < items.size and items[at] == :sound(sound) }
}

pub spec fn holds_all(items: [Item], stretch: Stretch, class: Set<Symbol>) -> Bool {
  is_stretch(items, stretch) and every sound: Symbol {
    if class.has(sound) { holds(items, stretch, sound) }
  }
}

pub spec fn holds_exactly(items: [Item], stretch: Stretch, class: Set<Symbol>) -> Bool {
  is_stretch(items, stretch)
    and every sound: Symbol { holds(items, stretch, sound) == class.has(sound) }
}

pub spec fn has_name(items: [Item], class: Set<Symbol>) -> Bool {
  any stretch: Stretch { holds_exactly(items, stretch, class) }
}

// Where a stretch starts once it has lost its first sound.
pub spec fn next_sound(items: [Item], from: Int) -> Int {
  require 0 <= from <= items.size
  decreases items.size - from

  claim from <= result <= items.size and (result == items.size or items[result] is :sound(_))
  claim every at in from..result { items[at] is :marker(_) }

  if from == items.size or items[from] is :sound(_) { from } else { next_sound(items, from + 1) }
}

// Returns the sounds that a stretch holds, in its own order.
pub fn sounds_in(items: [Item], stretch: Stretch) -> Set<Symbol> {
  require stretch.first < stretch.marker < items.size

  claim every sound: Symbol { result.has(sound) == holds(items, stretch, sound) }

  sounds_of(items[stretch.first..stretch.marker])
}

// Returns every stretch that holds exactly this class, the earliest first.
pub fn find_exact(items: [Item], class: Set<Symbol>) -> List<Stretch> {
  claim every stretch: Stretch { result.has(stretch) == holds_exactly(items, stretch, class) }

  // If no such stretch starts at one of the class's sounds, a later start only leaves out more. So
  // the search rests from that dead end until the next sound that isn't in the class.
  var found = List<Stretch>(), dead_end: Size? = none
  for first in 0..items.size {
    invariant every stretch: Stretch {
      found.has(stretch) == (stretch.first < first and holds_exactly(items, stretch, class))
    }

    invariant if dead_end is some(start) {
      start < first
        and items[start] is :sound(_)
        and (every marker: Size {
          not holds_exactly(items, Stretch { first: start, marker }, class)
        })
        and every at in start..first {
          if items[at] is :sound(sound) { class.has(sound) }
        }
    }

    :sound(sound) = items[first] else continue
    if not class.has(sound) {
      dead_end = none
    } else if dead_end is none {
      from_here = find_exact_from(items, class, first)
      if from_here.is_empty() { dead_end = first }
      found.append(from_here)
    }
  }

  found
}

fn find_exact_from(items: [Item], class: Set<Symbol>, first: Size) -> List<Stretch> {
  require first < items.size

  claim every stretch: Stretch {
    result.has(stretch) == (stretch.first == first and holds_exactly(items, stretch, class))
  }

  if items[first] is :marker(_) { return [] }

  var found = List<Stretch>(), held = Set<Symbol>()
  for at in first..items.size {
    invariant every sound: Symbol {
      held.has(sound) == holds(items, Stretch { first, marker: at }, sound)
    }

    invariant class.has_all(held)

    match items[at] {
      :sound(sound) => {
        if not class.has(sound) {
          // Every longer stretch has this intruder too.
          prove every stretch: Stretch {
            if stretch.first == first and stretch.marker > at { holds(items, stretch, sound) }
          }

          break
        }

        held.add(sound)
      }
      :marker(_) => if held.has_all(class) { found.push(Stretch { first, marker: at }) }
    }
  }

  found
}

pub spec fn is_placed(items: [Item], sound: Symbol) -> Bool {
  any stretch: Stretch { is_stretch(items, stretch) and holds(items, stretch, sound) }
}

pub spec fn are_unplaced(items: [Item], class: Set<Symbol>, sounds: Set<Symbol>) -> Bool {
  every sound: Symbol {
    sounds.has(sound) == (class.has(sound) and not is_placed(items, sound))
  }
}

// Returns the sounds of a class that no stretch holds, because they aren't in a closed row.
pub fn find_unplaced(items: [Item], class: Set<Symbol>) -> Set<Symbol> {
  claim are_unplaced(items, class, result)
  claim if result.is_empty() and not class.is_empty() {
    any stretch: Stretch { holds_all(items, stretch, class) }
  }

  last_marker = items.find_last_where(item => item is :marker(_)) else return class

  // One stretch holds every sound that's placed.
  spec widest = Stretch {
    first: items.find_where(item => item is :sound(_)) else 0,
    marker: last_marker,
  }

  prove every sound: Symbol {
    if items[..last_marker].has(:sound(sound)) {
      is_stretch(items, widest) and holds(items, widest, sound)
    }
  }

  class.difference(sounds_of(items[..last_marker]))
}

// A stretch that holds all of a class, and the other sounds that it holds.
pub data Intrusion { stretch: Stretch, intruders: Set<Symbol> }

pub spec fn is_intrusion(items: [Item], class: Set<Symbol>, intrusion: Intrusion) -> Bool {
  is_stretch(items, intrusion.stretch) and every sound: Symbol {
    if class.has(sound) {
      holds(items, intrusion.stretch, sound) and not intrusion.intruders.has(sound)
    } else {
      holds(items, intrusion.stretch, sound) == intrusion.intruders.has(sound)
    }
  }
}

// **Fewest intruders.** No stretch that holds the class has fewer. This one starts at a sound of
// the class, and it's the earliest and shortest of those that do and are as good.
pub spec fn is_nearest(items: [Item], class: Set<Symbol>, nearest: Intrusion) -> Bool {
  is_intrusion(items, class, nearest)
    and is_member_at(items, class, nearest.stretch.first)
    and every other: Intrusion {
      if is_intrusion(items, class, other) { is_no_worse(items, class, nearest, other) }
    }
}

spec fn is_no_worse(items: [Item], class: Set<Symbol>, one: Intrusion, other: Intrusion) -> Bool {
  wins_tie = not is_member_at(items, class, other.stretch.first)
    or one.stretch == other.stretch
    or precedes(one.stretch, other.stretch)
  one.intruders.size < other.intruders.size
    or (one.intruders.size == other.intruders.size and wins_tie)
}

pub spec fn precedes(one: Stretch, other: Stretch) -> Bool {
  one.first < other.first or (one.first == other.first and one.marker < other.marker)
}

spec fn is_member_at(items: [Item], class: Set<Symbol>, at: Int) -> Bool {
  0 <= at < items.size and items[at] is :sound(sound) and class.has(sound)
}

spec fn has_member_before(items: [Item], class: Set<Symbol>, stretch: Stretch, end: Int) -> Bool {
  any at in stretch.first..end { is_member_at(items, class, at) }
}

// Returns the stretch that holds all of a class with the fewest intruders, if any holds it.
pub fn find_nearest(items: [Item], class: Set<Symbol>) -> Intrusion? {
  claim if result is some(nearest) { is_nearest(items, class, nearest) }
  claim if result is none and not class.is_empty() {
    every stretch: Stretch { not holds_all(items, stretch, class) }
  }

  var nearest: Intrusion? = none
  for first, item in items {
    invariant if nearest is some(best) {
      is_intrusion(items, class, best)
        and is_member_at(items, class, best.stretch.first)
        and best.stretch.first < first
    }

    invariant every other: Stretch {
      if holds_all(items, other, class) and has_member_before(items, class, other, first) {
        nearest is not none
      }
    }

    invariant every other: Intrusion {
      if is_intrusion(items, class, other)
          and has_member_before(items, class, other.stretch, first) {
        nearest is some(best) and is_no_worse(items, class, best, other)
      }
    }

    if not (item is :sound(sound) and class.has(sound)) { continue }

    // If no stretch from here holds the class, none that starts later does.
    stretch = shortest_from(items, class, first) else break
    intruders = sounds_in(items, stretch).difference(class)

    // Any stretch whose first member is this sound contains this one, and so has its intruders too.
    prove every other: Intrusion {
      if is_intrusion(items, class, other)
          and other.stretch.first <= first
          and not has_member_before(items, class, other.stretch, first) {
        intruders.size <= other.intruders.size
      }
    } by {
      subset_is_no_larger(intruders, other.intruders)
    }

    if nearest is some(best) and best.intruders.size <= intruders.size { continue }
    nearest = Intrusion { stretch, intruders }
  }

  nearest
}

proof fn subset_is_no_larger(part: Set<Symbol>, whole: Set<Symbol>) {
  require every sound: Symbol {
    if part.has(sound) { whole.has(sound) }
  }

  claim part.size <= whole.size

  // Each sound of the part takes up a different sound of the whole.
  pigeonhole(part.keys(), sound => sound, whole.keys())
}

// Returns the shortest stretch from `first` that holds all of a class.
fn shortest_from(items: [Item], class: Set<Symbol>, first: Size) -> Stretch? {
  require first < items.size, items[first] is :sound(start) and class.has(start)

  claim if result is some(shortest) {
    shortest.first == first and holds_all(items, shortest, class)
  }

  claim every other: Stretch {
    if holds_all(items, other, class) and not has_member_before(items, class, other, first) {
      result is some(shortest) and shortest.marker <= other.marker
    }
  }

  var lacking = copy class
  for at in first..items.size {
    invariant every sound: Symbol {
      lacking.has(sound)
        == (class.has(sound) and not holds(items, Stretch { first, marker: at }, sound))
    }

    invariant every other: Stretch {
      if holds_all(items, other, class) and not has_member_before(items, class, other, first) {
        other.marker >= at
      }
    }

    match items[at] {
      :sound(sound) => lacking.swap_remove(sound)
      :marker(_) => if lacking.is_empty() { return Stretch { first, marker: at } }
    }
  }

  none
}
