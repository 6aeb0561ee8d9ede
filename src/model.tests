// A model, from the spec's words, that tries every pair of a sound and a later marker.
import ./arrangement { Item }
import ./naming { Abbreviation, Members, Name, Verdict }
import ./stretches { Intrusion, Stretch }
import ./symbol { Symbol }

pub data ModelStretch { stretch: Stretch, name: Name, sounds: Set<Symbol> }

pub fn all_stretches(items: [Item]) -> List<ModelStretch> {
  var all = List<ModelStretch>()
  for from in 0..items.size {
    for to in from + 1..items.size {
      :sound(first) = items[from] else continue
      :marker(marker) = items[to] else continue
      var sounds = Set<Symbol>()
      for at in from..=to {
        if items[at] is :sound(sound) { sounds.add(sound) }
      }

      stretch = Stretch { first: from, marker: to }
      all.push(ModelStretch { stretch, name: Name { first, marker }, sounds })
    }
  }

  all
}

pub fn verdict(items: [Item], class: Members) -> Verdict {
  all = all_stretches(items)
  var found = List<Abbreviation>()
  for exact in all.filter(one => one.sounds == class) {
    readings = all.filter(one => one.name == exact.name).map(one => one.stretch)
    found.push_unique(Abbreviation { name: exact.name, readings })
  }

  if not found.is_empty() { return :named(found) }

  unplaced = class.filter(sound => not all.any(one => one.sounds.has(sound)))
  if not unplaced.is_empty() { return :unplaced(unplaced) }

  covering = all.filter(one => class.has(one.name.first) and one.sounds.has_all(class))
  best = covering.min_by(one => one.sounds.size) else panic("placed sounds share a stretch")
  :intruded(Intrusion { stretch: best.stretch, intruders: best.sounds.difference(class) })
}

// Returns the number of the row that has this position, counting from 1.
pub fn row_number(items: [Item], at: Size) -> Size {
  var number: Size = 1
  for earlier in 0..at {
    if items[earlier] is :marker(_) { number += 1 }
  }

  number
}

pub fn sounds_of(items: [Item], stretch: Stretch) -> Set<Symbol> {
  found =
    all_stretches(items).first_where(one => one.stretch == stretch) else panic("it's a stretch")
  found.sounds
}
