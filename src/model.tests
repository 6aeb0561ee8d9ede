// A model, from the spec's words, that tries every pair of a sound and a later marker.
import ./arrangement { Item }
import ./naming { Abbreviation, Members, Name, Verdict }
import ./purposes { Purpose }
import ./stretches { Intrusion, Stretch }
import ./symbol { Symbol }

pub data ModelStretch { stretch: Stretch, name: Name, sounds: Set<Symbol> }

pub fn all_stretches(items: [Item]) -> List<ModelStretch> {
  var all = List<ModelStretch>()
  for from in 0..items.size {
    for to in from + 1..items.size {
      :sound(first) = items[from] else continue
      :marker(marker) = items[to] else continue
      var sounds = Set<Symbol>()
      for at in from..=to {
        if items[at] is :sound(sound) { sounds.add(sound) }
      }

      stretch = Stretch { first: from, marker: to }
      all.push(ModelStretch { stretch, name: Name { first, marker }, sounds })
    }
  }

  all
}

pub fn verdict(items: [Item], class: Members) -> Verdict {
  all = all_stretches(items)
  var found = List<Abbreviation>()
  for exact in all.filter(one => one.sounds == class) {
    readings = all.filter(one => one.name == exact.name).map(one => one.stretch)
    found.push_unique(Abbreviation { name: exact.name, readings })
  }

  if not found.is_empty() { return :named(found) }

  unplaced = class.filter(sound => not all.any(one => one.sounds.has(sound)))
  if not unplaced.is_empty() { return :unplaced(unplaced) }

  covering = all.filter(one => class.has(one.name.first) and one.sounds.has_all(class))
  best = covering.min_by(one => one.sounds.size) else panic("placed sounds share a stretch")
  :intruded(Intrusion { stretch: best.stretch, intruders: best.sounds.difference(class) })
}

// Returns the number of the row that has this position, counting from 1.
pub fn row_number(items: [Item], at: Size) -> Size {
  var number: Size = 1
  for earlier in 0..at {
    if items[earlier] is :marker(_) { number += 1 }
  }

  number
}

pub fn sounds_of(items: [Item], stretch: Stretch) -> Set<Symbol> {
  found =
    all_stretches(items).first_where(one => one.stretch == stretch) else panic("it's a stretch")
  found.sounds
}

pub fn repeat_count(items: [Item]) -> Int {
  sounds = items.filter(item => item is :sound(_))
  sounds.size - Set.of(sounds).size
}

// Returns the three counts in words, as the screen and the handout give them.
pub fn counts(items: [Item], classes: [Set<Symbol>]) -> List<Text> {
  [
    "{classes.count(class => has_name(items, class))} of {classes.size} named",
    repeat_count(items).with_noun("repeat", "repeats"),
    items.count(item => item is :marker(_)).with_noun("marker", "markers"),
  ]
}

// This leaves out the quotes around a sound such as h*, which generated items never need.
pub fn spelling_of(items: [Item], item: Item) -> Text {
  star = if items.count(other => other == item) > 1 { "*" } else { "" }
  if item is :marker(_) { "[{item.symbol()}]" } else { "{item.symbol()}{star}" }
}

fn all_orders(sounds: [Symbol]) -> List<List<Symbol>> {
  last = sounds.last() else return [[]]
  all_orders(sounds[..sounds.size - 1]).flat_map(shorter => {
    List.filled_by(sounds.size, at => shorter[..at] + [last] + shorter[at..])
  })
}

// Tries every order with each sound once. Another marker never takes a name away, so each sound is
// given one.
pub fn forces_repeat(classes: [Set<Symbol>]) -> Bool {
  sounds = Set.of(classes.flat_map(class => class.keys())).keys()
  not all_orders(sounds).any(order => {
    all = all_stretches(order.flat_map(sound => [Item.sound(sound), Item.marker(sound)]))
    classes.all(class => all.any(one => one.sounds == class))
  })
}

// Counting in binary goes through the groups by their last class, then their last but one, and so
// on.
pub fn forcing_group(classes: [Set<Symbol>]) -> List<Size> {
  for bits in 0..1 << classes.size {
    group = List.filled_by(classes.size, at => Size(at)).filter(at => (bits >> at) & 1 == 1)
    needs_each = group.all(left_out => {
      not forces_repeat(group.filter(at => at != left_out).map(at => classes[at]))
    })

    if needs_each and forces_repeat(group.map(at => classes[at])) { return group }
  }

  []
}

pub fn has_name(items: [Item], class: Set<Symbol>) -> Bool {
  all_stretches(items).any(one => one.sounds == class)
}

// Removes each marker and each copy of a repeated sound in turn, and sees which names are lost.
pub fn purposes_of(items: [Item], classes: [Set<Symbol>]) -> List<Purpose> {
  var listed = List<Purpose>(), row: Size = 1, place: Size = 1
  for at, item in items {
    others = items[..at] + items[at + 1..]
    if item is :marker(_) or others.has(item) {
      needed_by = List.filled_by(classes.size, class => Size(class)).filter(class => {
        has_name(items, classes[class]) and not has_name(others, classes[class])
      })

      listed.push(Purpose { at, row, place, needed_by })
    }

    (row, place) = if item is :marker(_) { (row + 1, 1) } else { (row, place + 1) }
  }

  listed
}
