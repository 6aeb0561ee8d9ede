// Decides whether sounds can be put in one line, each once, so that no class is broken up. Sounds
// are numbers here, since the search looks at each of them many times.
//
// It starts from the largest class, and adds the classes that cross what it has so far. Each of
// those fits in just one way, if at all, so nothing is ever guessed and taken back. The classes
// that are left don't cross any of them, and are a smaller problem of the same kind.

// What's known about the order: sounds of a lower level come first, and those of one level may
// still go in any order. The sounds at level 0 aren't placed yet, and may go at either end.
type Levels = List<Size>

// Reports whether some order of the sounds in `0..count` keeps each class of the group unbroken.
// The group has positions in `classes`.
pub fn can_order(count: Size, classes: [Set<Size>], group: [Size]) -> Bool {
  var pending = copy group
  while pending.max_by(at => classes[at].size) is some(largest) {
    if not place_from(count, classes, largest, edit pending) { return false }
  }

  true
}

// Places the largest pending class, and then any that cross what's placed, and takes them out of
// `pending`. Returns false if one doesn't fit.
fn place_from(count: Size, classes: [Set<Size>], largest: Size, edit pending: List<Size>) -> Bool {
  var levels: Levels =
    List.filled_by(count, sound => if classes[largest].has(sound) { 1 } else { 0 })
  pending.retain(at => classes[at] != classes[largest])
  while pending.find_where(at => crosses(levels, classes[at])) is some(next) {
    class = classes[pending.remove(next)]
    levels = split(extended(levels, class), class) else return false
  }

  true
}

fn crosses(levels: [Size], class: Set<Size>) -> Bool {
  class.any(sound => levels[sound] != levels[class.key_at(0)])
}

// Returns the lowest and the highest level of a class's placed sounds.
fn span(levels: [Size], class: Set<Size>) -> (Size, Size) {
  var low: Size = 0, high: Size = 0
  for sound in class {
    level = levels[sound]
    if level > 0 and (low == 0 or level < low) { low = level }
    high = max(high, level)
  }

  (low, high)
}

// Places a class's new sounds after all the others or, if that would break it up, before them.
fn extended(levels: [Size], class: Set<Size>) -> Levels {
  low = span(levels, class).0
  goes_first = any sound, level in levels { level > low and not class.has(sound) }
  new_level = if goes_first { 1 } else { (levels.max() else 0) + 2 }
  List.filled_by(levels.size, sound => {
    if levels[sound] > 0 { levels[sound] + 1 } else if class.has(sound) { new_level } else { 0 }
  })
}

// Moves other sounds outward from the two levels at a class's ends. Returns none if there's one in
// a level between them.
fn split(levels: [Size], class: Set<Size>) -> Levels? {
  (low, high) = span(levels, class)
  if any sound, level in levels { low < level < high and not class.has(sound) } { return none }

  List.filled_by(levels.size, sound => {
    level = levels[sound]
    if class.has(sound) { level + 1 } else if level >= high { level + 2 } else { level }
  })
}
