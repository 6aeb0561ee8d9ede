// Decides whether sounds can be put in one line, each once, so that no class is broken up. Sounds
// are numbers here, since the search looks at each of them many times.
//
// It starts from the largest class, and adds the classes that cross what it has so far. Each of
// those fits in just one way, if at all, so nothing is ever guessed and taken back. The classes
// that are left don't cross any of them, and are a smaller problem of the same kind.
part proofs/ordering

import ./proofs/bounds { max_list_size }

// What's known about the order: sounds of a lower level come first, and those of one level may
// still go in any order. The sounds at level 0 aren't placed yet, and may go at either end.
type Levels = List<Size>

pub spec fn is_within(class: Set<Size>, count: Int) -> Bool {
  every sound: Size {
    if class.has(sound) { sound < count }
  }
}

// An order gives each sound a rank. Sounds may share one, if it doesn't matter which comes first.
pub spec fn is_unbroken(ranks: [Size], class: Set<Size>) -> Bool {
  every one in 0..ranks.size {
    every other in 0..ranks.size {
      every between in 0..ranks.size {
        if class.has(one) and class.has(other) and ranks[one] <= ranks[between] <= ranks[other] {
          class.has(between)
        }
      }
    }
  }
}

pub spec fn is_order(count: Size, classes: [Set<Size>], group: [Size], ranks: [Size]) -> Bool {
  ranks.size == count
    and every at in group { at < classes.size and is_unbroken(ranks, classes[at]) }
}

pub spec fn has_order(count: Size, classes: [Set<Size>], group: [Size]) -> Bool {
  any ranks: List<Size> { is_order(count, classes, group, ranks) }
}

pub spec fn is_problem(count: Size, classes: [Set<Size>], group: [Size]) -> Bool {
  count <= max_list_size
    and every at in group { at < classes.size and is_within(classes[at], count) }
}

// Reports whether some order of the sounds in `0..count` keeps each class of the group unbroken.
// The group has positions in `classes`.
pub fn can_order(count: Size, classes: [Set<Size>], group: [Size]) -> Bool {
  proved require is_problem(count, classes, group)

  claim result == has_order(count, classes, group)

  var pending = copy group
  while pending.max_by(at => classes[at].size) is some(largest) {
    // What's pending is a smaller problem with the same answer.
    invariant has_order(count, classes, pending) == has_order(count, classes, group)

    if not place_from(count, classes, largest, edit pending) { return false }
  }

  proof nothing_to_order(count, classes, pending)
  true
}

// Places the largest pending class, and then any that cross what's placed, and takes them out of
// `pending`. Returns false if one doesn't fit.
fn place_from(count: Size, classes: [Set<Size>], largest: Size, edit pending: List<Size>) -> Bool {
  proved require is_problem(count, classes, pending), pending.has(largest)
  proved require every at in pending { classes[at].size <= classes[largest].size }

  claim is_problem(count, classes, pending)
  claim has_order(count, classes, old pending) == (result and has_order(count, classes, pending))

  spec group = pending
  var levels: Levels =
    List.filled_by(count, sound => if classes[largest].has(sound) { 1 } else { 0 })
  pending.retain(at => classes[at] != classes[largest])

  while pending.find_where(at => crosses(levels, classes[at])) is some(next) {
    invariant levels.size == count and is_placed(levels, classes[largest])
    invariant every at in pending { group.has(at) and classes[at] != classes[largest] }
    invariant every at in group { pending.has(at) or is_settled(levels, classes[at]) }

    // So a class that doesn't fit these levels doesn't fit any order.
    invariant is_forced(count, classes, group, levels)

    at = pending.remove(next)
    class = classes[at]
    proof leaves_one_out(levels, class, classes[largest])
    wider = extended(levels, class)
    proof extending_is_forced(count, classes, group, at, levels, wider)
    prove every done in group {
      if is_settled(levels, classes[done]) { is_settled(wider, classes[done]) }
    }

    finer = split(wider, class) else {
      proof misfit_is_final(count, classes, group, at, wider)
      return false
    }

    proof splitting_is_forced(count, classes, group, at, wider, finer)
    prove every done in group {
      if is_settled(wider, classes[done]) { is_settled(finer, classes[done]) }
    }

    levels = finer
  }

  proof rest_is_apart(count, classes, group, pending, levels)
  true
}

spec fn is_level(levels: [Size], class: Set<Size>) -> Bool {
  every one in 0..levels.size {
    every other in 0..levels.size {
      if class.has(one) and class.has(other) { levels[one] == levels[other] }
    }
  }
}

fn crosses(levels: [Size], class: Set<Size>) -> Bool {
  claim if is_within(class, levels.size) { result == not is_level(levels, class) }

  class.any(sound => levels[sound] != levels[class.key_at(0)])
}

spec fn is_span(levels: [Size], class: Set<Size>, low: Size, high: Size) -> Bool {
  low > 0
    and (any sound in 0..levels.size { class.has(sound) and levels[sound] == low })
    and (any sound in 0..levels.size { class.has(sound) and levels[sound] == high })
    and every sound in 0..levels.size {
      if class.has(sound) and levels[sound] > 0 { low <= levels[sound] <= high }
    }
}

// Returns the lowest and the highest level of a class's placed sounds.
fn span(levels: [Size], class: Set<Size>) -> (Size, Size) {
  proved require is_within(class, levels.size), not is_level(levels, class)

  claim is_span(levels, class, result.0, result.1)

  var low: Size = 0, high: Size = 0
  for sound in class {
    invariant (low == 0) == (high == 0)
    invariant low == 0 or any one in 0..levels.size { class.has(one) and levels[one] == low }
    invariant high == 0 or any one in 0..levels.size { class.has(one) and levels[one] == high }
    invariant every one in 0..levels.size {
      if class.has(one) and not _rest.has(one) and levels[one] > 0 {
        0 < low <= levels[one] <= high
      }
    }

    level = levels[sound]
    if level > 0 and (low == 0 or level < low) { low = level }
    high = max(high, level)
  }

  (low, high)
}

// Places a class's new sounds after all the others or, if that would break it up, before them.
fn extended(levels: [Size], class: Set<Size>) -> Levels {
  proved require is_within(class, levels.size), not is_level(levels, class)

  claim is_extension(levels, class, result)
  claim is_placed(result, class) and not is_level(result, class)

  low = span(levels, class).0
  goes_first = any sound, level in levels { level > low and not class.has(sound) }
  new_level = if goes_first { 1 } else { (levels.max() else 0) + 2 }
  List.filled_by(levels.size, sound => {
    if levels[sound] > 0 { levels[sound] + 1 } else if class.has(sound) { new_level } else { 0 }
  })
}

// Moves other sounds outward from the two levels at a class's ends. Returns none if there's one in
// a level between them.
fn split(levels: [Size], class: Set<Size>) -> Levels? {
  proved require is_within(class, levels.size),
    is_placed(levels, class),
    not is_level(levels, class)

  claim match result {
    some(finer) => is_split(levels, class, finer) and is_settled(finer, class)
    none => has_other_inside(levels, class)
  }

  (low, high) = span(levels, class)
  prove low < high
  if any sound, level in levels { low < level < high and not class.has(sound) } { return none }

  List.filled_by(levels.size, sound => {
    level = levels[sound]
    if class.has(sound) { level + 1 } else if level >= high { level + 2 } else { level }
  })
}
