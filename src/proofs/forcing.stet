// Why an order of numbered sounds is as good as rows with no repeat, and why leaving out classes
// and sounds one by one ends with none to spare.
part of forcing

spec fn are_numbers_of(class: Set<Symbol>, sounds: [Symbol], numbers: Set<Size>) -> Bool {
  every number: Size {
    numbers.has(number) == (number < sounds.size and class.has(sounds[number]))
  }
}

spec fn is_numbering(classes: [Set<Symbol>], numbered: Numbered) -> Bool {
  numbered.sounds.all_distinct(sound => sound)
    and numbered.sounds.size <= max_sounds
    and numbered.classes.size == classes.size
    and every at in 0..classes.size {
      are_numbers_of(classes[at], numbered.sounds, numbered.classes[at]) and every sound: Symbol {
        if classes[at].has(sound) { numbered.sounds.has(sound) }
      }
    }
}

spec fn has_each_once(items: [Item]) -> Bool {
  every at in 0..items.size {
    every earlier in 0..at { items[at] is :marker(_) or items[earlier] != items[at] }
  }
}

proof fn no_repeats(items: [Item]) {
  claim repeats_in(items) >= 0 and (repeats_in(items) == 0) == has_each_once(items)

  if items.size > 0 { no_repeats(items[..items.size - 1]) }
}

proof fn numbers_decide(classes: [Set<Symbol>], numbered: Numbered, group: [Size]) {
  require is_numbering(classes, numbered), every at in group { at < classes.size }

  claim is_problem(numbered.sounds.size, numbered.classes, group)
  claim forces_repeat(classes, group)
    == not has_order(numbered.sounds.size, numbered.classes, group)

  (sounds, numbers) = (numbered.sounds, numbered.classes)
  prove every items: List<Item> {
    if names_group(items, classes, group) and repeats_in(items) <= 0 {
      has_order(sounds.size, numbers, group)
    }
  } by {
    no_repeats(items)
    ranks = ranks_in(items, sounds)
    prove every at in group { is_unbroken(ranks, numbers[at]) }
  }

  prove every ranks: List<Size> {
    if is_order(sounds.size, numbers, group, ranks) { not forces_repeat(classes, group) }
  } by {
    line = line_of(ranks)
    items = rows_for(sounds, line)
    rows_have_each_once(sounds, line)
    prove every at in group { is_served(items, classes[at]) } by {
      unbroken_is_named(classes[at], sounds, numbers[at], ranks, line)
    }
  }
}

proof fn rows_refute(items: List<Item>, classes: [Set<Symbol>], group: [Size]) {
  require items.size <= max_list_size, names_group(items, classes, group), repeats_in(items) == 0

  claim not forces_repeat(classes, group)
}

// A sound's rank is its position in the rows, or comes after them all.
spec fn ranks_in(items: [Item], sounds: [Symbol]) -> List<Size> {
  require items.size <= max_list_size

  claim result.size == sounds.size and every number, rank in result {
    rank == items.size or (rank < items.size and items[rank] == :sound(sounds[number]))
  }

  claim every number, rank in result {
    if items.has(:sound(sounds[number])) { rank < items.size }
  }

  sounds.map(sound => Size(items.find_where(item => item == :sound(sound)) else items.size))
}

spec fn is_line(count: Int, line: [Int]) -> Bool {
  line.size == count
    and line.all_distinct(number => number)
    and (every at in 0..count { 0 <= line[at] < count })
    and every number in 0..count { line.has(number) }
}

spec fn is_by_rank(ranks: [Size], line: [Int]) -> Bool {
  is_line(ranks.size, line) and every at in 0..line.size {
    every earlier in 0..at { ranks[line[earlier]] <= ranks[line[at]] }
  }
}

// The sounds' numbers, by rank.
spec fn line_of(ranks: [Size]) -> List<Int> {
  claim is_by_rank(ranks, result)

  if ranks.size == 0 { return [] }
  last = ranks.size - 1
  line = line_of(ranks[..last])
  at = line.find_where(number => ranks[number] > ranks[last]) else line.size
  longer = line[..at] + [last] + line[at..]
  prove every index in 0..last {
    longer[if index < at { index } else { index + 1 }] == line[index]
  }

  prove longer[at] == last
  prove is_line(ranks.size, longer)
  longer
}

// Each sound of the line, and after it a marker that's spelled the same.
spec fn rows_for(sounds: [Symbol], line: [Int]) -> List<Item> {
  require is_line(sounds.size, line)

  claim result.size == 2 * line.size and every at in 0..result.size {
    result[at]
      == if at % 2 == 0 {
        Item.sound(sounds[line[at / 2]])
      } else {
        Item.marker(sounds[line[at / 2]])
      }
  }

  range_list(0, 2 * line.size).map(at => {
    if at % 2 == 0 { Item.sound(sounds[line[at / 2]]) } else { Item.marker(sounds[line[at / 2]]) }
  })
}

proof fn rows_have_each_once(sounds: [Symbol], line: [Int]) {
  require is_line(sounds.size, line), sounds.all_distinct(sound => sound)

  claim has_each_once(rows_for(sounds, line))
}

proof fn unbroken_is_named(
  class: Set<Symbol>,
  sounds: [Symbol],
  numbers: Set<Size>,
  ranks: [Size],
  line: [Int],
) {
  require sounds.size <= max_sounds, ranks.size == sounds.size, is_by_rank(ranks, line)
  require are_numbers_of(class, sounds, numbers), is_unbroken(ranks, numbers)
  require every sound: Symbol {
    if class.has(sound) { sounds.has(sound) }
  }

  claim is_served(rows_for(sounds, line), class)

  spelled = line.map(number => sounds[number])
  prove every sound: Symbol {
    if class.has(sound) { spelled.has(sound) }
  }

  if class.is_empty() { return }
  prove class.has(class.keys()[0])
  first = spelled.find_where(sound => class.has(sound)) else 0
  last = spelled.find_last_where(sound => class.has(sound)) else 0
  prove every at in 0..line.size { class.has(spelled[at]) == (first <= at <= last) } by {
    prove numbers.has(line[first]) and numbers.has(line[last])
    prove if first <= at <= last {
      ranks[line[first]] <= ranks[line[at]] <= ranks[line[last]] and numbers.has(line[at])
    }
  }

  items = rows_for(sounds, line)
  stretch = Stretch { first: 2 * first, marker: 2 * last + 1 }
  prove every at in first..=last {
    items[2 * at] == :sound(spelled[at]) and holds(items, stretch, spelled[at])
  }

  prove holds_exactly(items, stretch, class)
}

proof fn whole_group(classes: [Set<Symbol>], all: [Size]) {
  require every at: Size { all.has(at) == (at < classes.size) }, classes.size <= max_list_size

  claim needs_repeat(classes) == forces_repeat(classes, all)
}

// Without this class, the group's later ones force no repeat, even with all the earlier classes.
spec fn is_kept_for_cause(classes: [Set<Symbol>], group: [Size], at: Size) -> Bool {
  any items: List<Item> {
    repeats_in(items) <= 0 and every other in 0..classes.size {
      if other < at or (other > at and group.has(other)) { is_served(items, classes[other]) }
    }
  }
}

proof fn search_is_done(classes: [Set<Symbol>], group: [Size], forcing: [Size]) {
  require classes.size <= max_list_size, needs_repeat(classes), forces_repeat(classes, forcing)
  require every at: Size { forcing.has(at) == group.has(at) }
  require group.strictly_sorted((one, other) => one < other)
  require every at in group { at < classes.size and is_kept_for_cause(classes, group, at) }

  claim is_forcing_group(classes, group)

  if group.size == 0 { rows_refute([], classes, group) }
}

spec fn holds_but(items: [Item], stretch: Stretch, class: Set<Symbol>, left_out: Symbol) -> Bool {
  is_stretch(items, stretch) and every sound: Symbol {
    holds(items, stretch, sound) == (class.has(sound) and sound != left_out)
  }
}

spec fn is_served_but(items: [Item], class: Set<Symbol>, left_out: Symbol) -> Bool {
  (every sound: Symbol {
    if class.has(sound) { sound == left_out }
  }) or any stretch: Stretch { holds_but(items, stretch, class, left_out) }
}

spec fn serves_all_but(items: [Item], classes: [Set<Symbol>], left_out: Symbol) -> Bool {
  has_each_once(items)
    and every at in 0..classes.size { is_served_but(items, classes[at], left_out) }
}

spec fn can_do_without(classes: [Set<Symbol>], left_out: Symbol) -> Bool {
  any items: List<Item> { serves_all_but(items, classes, left_out) }
}

proof fn leaving_out(classes: [Set<Symbol>], left_out: Symbol, fewer: [Set<Symbol>]) {
  require is_without(classes, left_out, fewer)

  claim needs_repeat(fewer) == not can_do_without(classes, left_out)

  prove every items: List<Item> {
    serves_all_but(items, classes, left_out)
      == (repeats_in(items) <= 0 and every class in fewer { is_served(items, class) })
  } by {
    prove every at in 0..classes.size {
      is_served(items, fewer[at]) == is_served_but(items, classes[at], left_out)
    }
  }
}

// The rows with a marker in place of this sound.
spec fn silenced(items: [Item], sound: Symbol) -> List<Item> {
  claim result.size == items.size and every at in 0..items.size {
    result[at] == if items[at] == :sound(sound) { Item.marker(sound) } else { items[at] }
  }

  items.map(item => if item == :sound(sound) { Item.marker(sound) } else { item })
}

proof fn silencing_serves(
  items: [Item],
  class: Set<Symbol>,
  left_out: Symbol,
  dropped: Symbol,
  fewer: Set<Symbol>,
) {
  require every sound: Symbol { fewer.has(sound) == (class.has(sound) and sound != dropped) }
  require is_served_but(items, class, left_out)

  claim is_served_but(silenced(items, dropped), fewer, left_out)

  rest = silenced(items, dropped)
  prove every stretch: Stretch {
    if holds_but(items, stretch, class, left_out) { is_served_but(rest, fewer, left_out) }
  } by {
    first = stretches.next_sound(rest, stretch.first)
    if first < stretch.marker {
      shorter = Stretch { first, marker: stretch.marker }
      prove holds_but(rest, shorter, fewer, left_out)
    }
  }
}

proof fn fewer_sounds(
  classes: [Set<Symbol>],
  cut: [Set<Symbol>],
  dropped: Symbol,
  fewer: [Set<Symbol>],
) {
  require is_cut(classes, cut), is_without(cut, dropped, fewer)

  claim is_cut(classes, fewer)
  claim every sound: Symbol {
    has_sound(fewer, sound) == (has_sound(cut, sound) and sound != dropped)
  }

  claim every sound: Symbol {
    if can_do_without(cut, sound) { can_do_without(fewer, sound) }
  }

  prove every sound: Symbol, items: List<Item> {
    if serves_all_but(items, cut, sound) { can_do_without(fewer, sound) }
  } by {
    rest = silenced(items, dropped)
    prove every at in 0..cut.size { is_served_but(rest, fewer[at], sound) } by {
      silencing_serves(items, cut[at], sound, dropped, fewer[at])
    }

    prove serves_all_but(rest, fewer, sound)
  }
}
