// Why a class loses its name just when all of its stretches rely on the item that's removed.
part of purposes

proof fn lost_if_all_rely(items: [Item], class: Set<Symbol>, exact: [Stretch], at: Size) {
  require at < items.size
  require every stretch: Stretch { exact.has(stretch) == holds_exactly(items, stretch, class) }

  claim loses_name(items, class, at) == all_rely_on(items, exact, at)

  if exact.size == 0 { return }
  if exact.first_where(stretch => not relies_on(items, stretch, at)) is some(kept) {
    outlives_removal(items, class, kept, at)
  } else {
    prove every left: Stretch { not holds_exactly(items.without(at), left, class) } by {
      if holds_exactly(items.without(at), left, class) { was_there_before(items, class, left, at) }
    }
  }
}

proof fn outlives_removal(items: [Item], class: Set<Symbol>, stretch: Stretch, at: Size) {
  require at < items.size, holds_exactly(items, stretch, class), not relies_on(items, stretch, at)

  claim has_name(items.without(at), class)

  first = if stretch.first == at { stretches.next_sound(items, at + 1) } else { stretch.first }
  prove first != at and stretch.first <= first < stretch.marker and items[first] is :sound(_)
  prove every other in stretch.first..first { other == at or items[other] is :marker(_) }
  rest = items.without(at)
  left = Stretch { first: after_removal(first, at), marker: after_removal(stretch.marker, at) }
  prove every other in first..stretch.marker {
    if other != at and items[other] is :sound(sound) {
      rest[after_removal(other, at)] == items[other] and holds(rest, left, sound)
    }
  }

  prove every sound: Symbol {
    if holds(items, stretch, sound) { holds(rest, left, sound) }
  }

  prove every sound: Symbol {
    if holds(rest, left, sound) { holds(items, stretch, sound) }
  }

  prove holds_exactly(rest, left, class)
}

spec fn after_removal(position: Size, at: Size) -> Size {
  if position > at { position - 1 } else { position }
}

// Removing a marker, or one of a class's own sounds, makes no new stretch for that class.
proof fn was_there_before(items: [Item], class: Set<Symbol>, left: Stretch, at: Size) {
  require at < items.size, items.size <= max_position, holds_exactly(items.without(at), left, class)
  require if items[at] is :sound(sound) { class.has(sound) }

  claim any stretch: Stretch {
    holds_exactly(items, stretch, class) and not relies_on(items, stretch, at)
  }

  rest = items.without(at)
  stretch = Stretch {
    first: if left.first < at { left.first } else { left.first + 1 },
    marker: if left.marker < at { left.marker } else { left.marker + 1 },
  }

  prove every sound: Symbol {
    if holds(rest, left, sound) { holds(items, stretch, sound) }
  }
}
