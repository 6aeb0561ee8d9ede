// Finds the stretches of an arrangement that hold a class.
import ./arrangement { Item, sounds_of }
import ./symbol { Symbol }

// The positions of a sound and of a later marker. The stretch holds that sound, and every other up
// to the marker.
pub data Stretch { first: Size, marker: Size }

pub spec fn is_stretch(items: [Item], stretch: Stretch) -> Bool {
  stretch.first < stretch.marker < items.size
    and items[stretch.first] is :sound(_)
    and items[stretch.marker] is :marker(_)
}

pub spec fn holds(items: [Item], stretch: Stretch, sound: Symbol) -> Bool {
  any at in stretch.first..stretch.marker { at < items.size and items[at] == :sound(sound) }
}

pub spec fn holds_exactly(items: [Item], stretch: Stretch, class: Set<Symbol>) -> Bool {
  is_stretch(items, stretch)
    and every sound: Symbol { holds(items, stretch, sound) == class.has(sound) }
}

// Returns the sounds that a stretch holds, in its own order.
pub fn sounds_in(items: [Item], stretch: Stretch) -> Set<Symbol> {
  require stretch.first < stretch.marker < items.size

  claim every sound: Symbol { result.has(sound) == holds(items, stretch, sound) }

  sounds_of(items[stretch.first..stretch.marker])
}

// Returns every stretch that holds exactly this class, the earliest first.
pub fn find_exact(items: [Item], class: Set<Symbol>) -> List<Stretch> {
  claim every stretch: Stretch { result.has(stretch) == holds_exactly(items, stretch, class) }

  var found = List<Stretch>()
  for first in 0..items.size {
    invariant every stretch: Stretch {
      found.has(stretch) == (stretch.first < first and holds_exactly(items, stretch, class))
    }

    found.append(find_exact_from(items, class, first))
  }

  found
}

fn find_exact_from(items: [Item], class: Set<Symbol>, first: Size) -> List<Stretch> {
  require first < items.size

  claim every stretch: Stretch {
    result.has(stretch) == (stretch.first == first and holds_exactly(items, stretch, class))
  }

  if items[first] is :marker(_) { return [] }

  var found = List<Stretch>(), held = Set<Symbol>()
  for at in first..items.size {
    invariant every sound: Symbol {
      held.has(sound) == holds(items, Stretch { first, marker: at }, sound)
    }

    invariant class.has_all(held)
    invariant every stretch: Stretch {
      found.has(stretch)
        == (stretch.first == first and stretch.marker < at and holds_exactly(items, stretch, class))
    }

    match items[at] {
      :sound(sound) => {
        if not class.has(sound) {
          // Every longer stretch has this intruder too.
          prove every stretch: Stretch {
            if stretch.first == first and stretch.marker > at { holds(items, stretch, sound) }
          }

          break
        }

        held.add(sound)
      }
      :marker(_) => if held.has_all(class) { found.push(Stretch { first, marker: at }) }
    }
  }

  found
}
