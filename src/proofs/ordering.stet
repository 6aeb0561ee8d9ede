// Why the search never has to take a step back, and why the classes that it leaves are a problem of
// their own.
part of ordering

spec fn is_placed(levels: [Size], class: Set<Size>) -> Bool {
  every sound in 0..levels.size {
    if class.has(sound) { levels[sound] > 0 }
  }
}

spec fn is_settled(levels: [Size], class: Set<Size>) -> Bool {
  is_placed(levels, class) and is_unbroken(levels, class)
}

// Whether one rank comes before another, reading the order forward or backward.
spec fn precedes(one: Size, other: Size, is_forward: Bool) -> Bool {
  if is_forward { one < other } else { one > other }
}

// The order has the placed sounds by their levels, and no other sound among them.
spec fn agrees(ranks: [Size], is_forward: Bool, levels: [Size]) -> Bool {
  ranks.size == levels.size
    and every one in 0..levels.size {
      every other in 0..levels.size {
        if 0 < levels[one] < levels[other] { precedes(ranks[one], ranks[other], is_forward) }
      }
    }
    and every one in 0..levels.size {
      every other in 0..levels.size {
        every between in 0..levels.size {
          if levels[one] > 0
              and levels[other] > 0
              and ranks[one] <= ranks[between] <= ranks[other] {
            levels[between] > 0
          }
        }
      }
    }
}

// Nothing has been guessed: every order that would do agrees with the levels, or its reverse does.
spec fn is_forced(count: Size, classes: [Set<Size>], group: [Size], levels: [Size]) -> Bool {
  every ranks: List<Size> {
    if is_order(count, classes, group, ranks) {
      agrees(ranks, true, levels) or agrees(ranks, false, levels)
    }
  }
}

spec fn has_outsider(levels: [Size], class: Set<Size>) -> Bool {
  any sound in 0..levels.size { levels[sound] > 0 and not class.has(sound) }
}

spec fn has_other_above(levels: [Size], class: Set<Size>) -> Bool {
  any member in 0..levels.size {
    any other in 0..levels.size {
      class.has(member) and not class.has(other) and 0 < levels[member] < levels[other]
    }
  }
}

spec fn is_extension(levels: [Size], class: Set<Size>, wider: [Size]) -> Bool {
  wider.size == levels.size and every one in 0..levels.size {
    if levels[one] > 0 {
      wider[one] == levels[one] + 1
    } else if class.has(one) {
      wider[one] > 0 and every other in 0..levels.size {
        if levels[other] == 0 {
          not class.has(other) or wider[other] == wider[one]
        } else if has_other_above(levels, class) {
          wider[one] < wider[other]
        } else {
          wider[one] > wider[other]
        }
      }
    } else {
      wider[one] == 0
    }
  }
}

spec fn has_other_inside(levels: [Size], class: Set<Size>) -> Bool {
  any one in 0..levels.size {
    any other in 0..levels.size {
      any between in 0..levels.size {
        class.has(one)
          and class.has(other)
          and not class.has(between)
          and 0 < levels[one] < levels[between] < levels[other]
      }
    }
  }
}

// Two sounds of one level are parted only if one is in the class, which goes on at its side.
spec fn is_split(levels: [Size], class: Set<Size>, finer: [Size]) -> Bool {
  finer.size == levels.size and every one in 0..levels.size {
    (finer[one] > 0) == (levels[one] > 0) and every other in 0..levels.size {
      if levels[one] < levels[other] {
        finer[one] < finer[other]
      } else if levels[one] == levels[other] and finer[one] < finer[other] {
        class.has(one) != class.has(other) and any member in 0..levels.size {
          class.has(member)
            and levels[member] > 0
            and if class.has(one) {
              levels[member] < levels[one]
            } else {
              levels[member] > levels[one]
            }
        }
      } else {
        true
      }
    }
  }
}

proof fn nothing_to_order(count: Size, classes: [Set<Size>], group: [Size]) {
  require is_problem(count, classes, group), group.size == 0

  claim has_order(count, classes, group)

  ranks: List<Size> = List.filled(count, 0)
  prove is_order(count, classes, group, ranks)
}

proof fn leaves_one_out(levels: [Size], class: Set<Size>, largest: Set<Size>) {
  require is_within(largest, levels.size), is_placed(levels, largest)
  require class.size <= largest.size, class != largest

  claim has_outsider(levels, class)

  if class.has_all(largest) { pigeonhole(largest.keys(), sound => sound, class.keys()) }
  prove any sound: Size { largest.has(sound) and not class.has(sound) }
}

proof fn extending_is_forced(
  count: Size,
  classes: [Set<Size>],
  group: [Size],
  at: Size,
  levels: [Size],
  wider: [Size],
) {
  require is_forced(count, classes, group, levels),
    group.has(at),
    at < classes.size,
    levels.size == count
  require is_extension(levels, classes[at], wider), not is_level(levels, classes[at])
  require has_outsider(levels, classes[at])

  claim is_forced(count, classes, group, wider)

  prove every ranks: List<Size> {
    if is_order(count, classes, group, ranks) {
      agrees(ranks, true, wider) or agrees(ranks, false, wider)
    }
  } by {
    extension_agrees(ranks, agrees(ranks, true, levels), levels, classes[at], wider)
  }
}

proof fn extension_agrees(
  ranks: [Size],
  is_forward: Bool,
  levels: [Size],
  class: Set<Size>,
  wider: [Size],
) {
  require agrees(ranks, is_forward, levels), is_unbroken(ranks, class)
  require is_extension(levels, class, wider), not is_level(levels, class)
  require has_outsider(levels, class)

  claim agrees(ranks, true, wider) or agrees(ranks, false, wider)

  sounds = range_list(0, levels.size)
  prove every sound in 0..levels.size { sounds[sound] == sound }
  outsider = sounds.first_where(sound => levels[sound] > 0 and not class.has(sound)) else 0
  member = sounds.first_where(sound => levels[sound] > 0 and class.has(sound)) else 0
  prove levels[outsider] > 0 and not class.has(outsider)
  prove levels[member] > 0 and class.has(member)

  // The new sounds are beyond all of the placed ones, on the side that's away from the outsider.
  is_after = ranks[outsider] < ranks[member]
  prove every new in 0..levels.size {
    every placed in 0..levels.size {
      if levels[new] == 0 and class.has(new) and levels[placed] > 0 {
        precedes(ranks[placed], ranks[new], is_after)
      }
    }
  }

  prove every one in 0..levels.size {
    every other in 0..levels.size {
      every between in 0..levels.size {
        if wider[one] > 0 and wider[other] > 0 and ranks[one] <= ranks[between] <= ranks[other] {
          wider[between] > 0
        }
      }
    }
  }

  has_new = any new in 0..levels.size { levels[new] == 0 and class.has(new) }
  if not has_new { return }
  if has_other_above(levels, class) {
    prove is_after != is_forward
    prove agrees(ranks, is_forward, wider)
  } else if is_after == is_forward {
    prove agrees(ranks, is_forward, wider)
  } else {
    // There's just one level so far, so the order can as well be read the other way.
    prove every sound in 0..levels.size {
      if levels[sound] > 0 and class.has(sound) { levels[sound] == levels[outsider] }
    }

    prove every sound in 0..levels.size {
      if levels[sound] > 0 { levels[sound] == levels[member] }
    }

    prove agrees(ranks, is_after, wider)
  }
}

proof fn misfit_is_final(
  count: Size,
  classes: [Set<Size>],
  group: [Size],
  at: Size,
  levels: [Size],
) {
  require is_forced(count, classes, group, levels), group.has(at), at < classes.size
  require has_other_inside(levels, classes[at])

  claim not has_order(count, classes, group)
}

proof fn splitting_is_forced(
  count: Size,
  classes: [Set<Size>],
  group: [Size],
  at: Size,
  levels: [Size],
  finer: [Size],
) {
  require is_forced(count, classes, group, levels), group.has(at), at < classes.size
  require is_split(levels, classes[at], finer)

  claim is_forced(count, classes, group, finer)

  prove every ranks: List<Size> {
    if is_order(count, classes, group, ranks) {
      agrees(ranks, true, finer) or agrees(ranks, false, finer)
    }
  }
}

// Each class that's left lies within one level. So any order for those can be sorted by level, and
// then suits the settled classes too.
proof fn rest_is_apart(
  count: Size,
  classes: [Set<Size>],
  group: [Size],
  rest: [Size],
  levels: [Size],
) {
  require is_problem(count, classes, group), levels.size == count
  require every at in rest {
    group.has(at) and at < classes.size and is_level(levels, classes[at])
  }

  require every at in group { rest.has(at) or is_unbroken(levels, classes[at]) }

  claim has_order(count, classes, group) == has_order(count, classes, rest)

  prove every ranks: List<Size> {
    if is_order(count, classes, rest, ranks) { has_order(count, classes, group) }
  } by {
    merged = by_level_then_rank(levels, ranks)
    merge_keeps_order(levels, ranks, merged)
    prove every at in group { is_unbroken(merged, classes[at]) }
  }
}

spec fn is_ahead(levels: [Size], ranks: [Size], one: Int, other: Int) -> Bool {
  0 <= one < levels.size
    and 0 <= other < levels.size
    and ranks.size == levels.size
    and (levels[one] < levels[other]
      or (levels[one] == levels[other] and ranks[one] < ranks[other]))
}

spec fn count_ahead(levels: [Size], ranks: [Size], sound: Int, end: Size) -> Size {
  claim result <= end

  if end == 0 { return 0 }
  count_ahead(levels, ranks, sound, end - 1)
    + if is_ahead(levels, ranks, end - 1, sound) { 1 } else { 0 }
}

spec fn by_level_then_rank(levels: [Size], ranks: [Size]) -> List<Size> {
  require levels.size <= max_list_size
  claim result.size == levels.size
  claim every sound in 0..levels.size {
    result[sound] == count_ahead(levels, ranks, sound, levels.size)
  }

  range_list(0, levels.size).map(sound => count_ahead(levels, ranks, sound, levels.size))
}

spec fn is_merge(levels: [Size], ranks: [Size], merged: [Size]) -> Bool {
  merged.size == levels.size and ranks.size == levels.size and every one in 0..levels.size {
    every other in 0..levels.size {
      if is_ahead(levels, ranks, one, other) { merged[one] < merged[other] }
    }
  }
}

proof fn merge_keeps_order(levels: [Size], ranks: [Size], merged: [Size]) {
  require levels.size <= max_list_size,
    ranks.size == levels.size,
    merged == by_level_then_rank(levels, ranks)

  claim is_merge(levels, ranks, merged)
}
