// Finds which classes force a repeat, and which of their sounds show it. A group is a list of
// positions among the classes.
part proofs/forcing

import ./arrangement { Item, repeats_in }
import ./ordering { has_order, is_order, is_problem, is_unbroken }
import ./proofs/bounds { max_list_size, max_sounds }
import ./stretches { Stretch, has_name, holds, holds_exactly, is_stretch }
import ./symbol { Symbol }

// A class that has been cut down to nothing needs no name.
pub spec fn is_served(items: [Item], class: Set<Symbol>) -> Bool {
  class.is_empty() or has_name(items, class)
}

pub spec fn names_group(items: [Item], classes: [Set<Symbol>], group: [Size]) -> Bool {
  every at in 0..classes.size {
    if group.has(at) { is_served(items, classes[at]) }
  }
}

// No rows without a repeat name all of the group, whatever their order and their markers.
pub spec fn forces_repeat(classes: [Set<Symbol>], group: [Size]) -> Bool {
  every items: List<Item> {
    if names_group(items, classes, group) { repeats_in(items) > 0 }
  }
}

// The same, for all of the classes.
pub spec fn needs_repeat(classes: [Set<Symbol>]) -> Bool {
  every items: List<Item> {
    if every class in classes { is_served(items, class) } { repeats_in(items) > 0 }
  }
}

// A group that forces a repeat needs one when its classes are taken by themselves.
pub proof fn group_needs_repeat(classes: [Set<Symbol>], group: [Size], members: [Set<Symbol>]) {
  require forces_repeat(classes, group), members.size == group.size
  require every index, at in group { at < classes.size and identical(members[index], classes[at]) }

  claim needs_repeat(members)
}

// Read from their last classes back, the first difference is a class that only `group` has.
pub spec fn is_earlier(other: [Size], group: [Size]) -> Bool {
  any at in group {
    not other.has(at) and every later: Size {
      if later > at { other.has(later) == group.has(later) }
    }
  }
}

// **A true clash.** There's a group just when a repeat is needed. It forces one, it doesn't once
// any of its classes is left out, and no earlier group does.
pub spec fn is_forcing_group(classes: [Set<Symbol>], group: [Size]) -> Bool {
  opaque

  if group.size == 0 { return not needs_repeat(classes) }

  needs_repeat(classes)
    and group.strictly_sorted((one, other) => one < other)
    and (every at in group { at < classes.size })
    and forces_repeat(classes, group)
    and (every index in 0..group.size { not forces_repeat(classes, group.without(index)) })
    and every other: List<Size> {
      if is_earlier(other, group) { not forces_repeat(classes, other) }
    }
}

// Returns the earliest group that forces a repeat. It's empty if no repeat is needed.
pub fn find_group(classes: [Set<Symbol>]) -> List<Size> {
  claim is_forcing_group(classes, result)

  numbered = Numbered(classes)
  all = first_positions(classes.size)
  if not numbered.forces(proof_only(classes), all) { return [] }

  // From the last class back, each is left out if the rest still force a repeat. Most can be, so
  // they're tried several at a time.
  var group = List<Size>(), undecided = classes.size, step: Size = 1
  spec var forcing = all
  while undecided > 0 {
    invariant every at in group {
      undecided <= at < classes.size and is_kept_for_cause(classes, group, at)
    }

    // The undecided classes and those that were kept still force a repeat.
    invariant forces_repeat(classes, forcing)
    invariant every at: Size { forcing.has(at) == (at < undecided or group.has(at)) }

    step = min(step, undecided)
    tried = first_positions(undecided - step) + copy group
    prove every at: Size { tried.has(at) == (at < undecided - step or group.has(at)) }
    if numbered.forces(proof_only(classes), tried) {
      spec forcing = tried
      undecided -= step
      step *= 2
    } else if step > 1 {
      step /= 2
    } else {
      undecided -= 1
      group.insert(0, undecided)
    }
  }

  proof search_is_done(classes, group, forcing)
  group
}

pub spec fn is_without(classes: [Set<Symbol>], left_out: Symbol, cut: [Set<Symbol>]) -> Bool {
  cut.size == classes.size and every at in 0..classes.size {
    every sound: Symbol {
      cut[at].has(sound) == (classes[at].has(sound) and sound != left_out)
    }
  }
}

pub spec fn has_sound(classes: [Set<Symbol>], sound: Symbol) -> Bool {
  any at in 0..classes.size { classes[at].has(sound) }
}

// **A clash with no sound to spare.** Each class keeps just its sounds that any of them keeps. They
// still need a repeat, and without any one of those sounds they don't.
pub spec fn is_cut_down(classes: [Set<Symbol>], cut: [Set<Symbol>]) -> Bool {
  is_cut(classes, cut) and needs_repeat(cut) and every sound: Symbol, fewer: List<Set<Symbol>> {
    if has_sound(cut, sound) and is_without(cut, sound, fewer) { not needs_repeat(fewer) }
  }
}

pub spec fn is_cut(classes: [Set<Symbol>], cut: [Set<Symbol>]) -> Bool {
  cut.size == classes.size and every at in 0..classes.size {
    every sound: Symbol {
      cut[at].has(sound) == (classes[at].has(sound) and has_sound(cut, sound))
    }
  }
}

// Cuts classes that need a repeat down to a few sounds that show it.
pub fn cut_down(classes: [Set<Symbol>]) -> List<Set<Symbol>> {
  claim if needs_repeat(classes) { is_cut_down(classes, result) }

  var cut = copy classes
  sounds = all_sounds(classes).keys()
  all = first_positions(classes.size)
  for at, sound in reverse sounds {
    invariant is_cut(classes, cut) and if needs_repeat(classes) { needs_repeat(cut) }
    invariant every done in at..sounds.size {
      if has_sound(cut, sounds[done]) { can_do_without(cut, sounds[done]) }
    }

    fewer = cut.map(class => class.filter(other => other != sound))
    prove is_without(cut, sound, fewer)
    proof whole_group(fewer, all)
    proof leaving_out(cut, sound, fewer)
    if Numbered(fewer).forces(proof_only(fewer), all) {
      proof fewer_sounds(classes, cut, sound, fewer)
      cut = fewer
    }
  }

  prove every sound: Symbol, fewer: List<Set<Symbol>> {
    if has_sound(cut, sound) and is_without(cut, sound, fewer) { not needs_repeat(fewer) }
  } by {
    prove sounds.has(sound)
    leaving_out(cut, sound, fewer)
  }

  cut
}

fn all_sounds(classes: [Set<Symbol>]) -> Set<Symbol> {
  claim every sound: Symbol { result.has(sound) == has_sound(classes, sound) }

  var sounds = Set<Symbol>()
  for at, class in classes {
    invariant every sound: Symbol {
      sounds.has(sound) == any done in 0..at { classes[done].has(sound) }
    }

    sounds.add_all(class)
  }

  sounds
}

fn first_positions(count: Size) -> List<Size> {
  claim every at: Size { result.has(at) == (at < count) }

  List.filled_by(count, at => at)
}

// The classes, with each sound replaced by its position in `sounds`.
type Numbered { sounds: List<Symbol>, classes: List<Set<Size>> }

fn Numbered.new(classes: [Set<Symbol>]) -> Numbered {
  claim is_numbering(classes, result)

  sounds = all_sounds(classes)
  Numbered { sounds: sounds.keys(), classes: classes.map(class => numbers_of(class, sounds)) }
}

fn numbers_of(class: Set<Symbol>, sounds: Set<Symbol>) -> Set<Size> {
  claim are_numbers_of(class, sounds.keys(), result)

  var numbers = Set<Size>()
  for sound in class {
    invariant every number: Size {
      numbers.has(number)
        == (number < sounds.size
          and class.has(sounds.keys()[number])
          and not _rest.has(sounds.keys()[number]))
    }

    numbers.add(sounds.position(sound) else panic("every sound has a number"))
  }

  numbers
}

// With a marker after each sound, every class that's unbroken has a name.
fn Numbered.forces(self, classes: ProofOnly<[Set<Symbol>]>, group: [Size]) -> Bool {
  proved require is_numbering(classes, self), every at in group { at < classes.size }

  claim result == forces_repeat(classes, group)

  proof numbers_decide(classes, self, group)
  not ordering.can_order(@sounds.size, @classes, group)
}
