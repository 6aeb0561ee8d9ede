// Decides which names a class has, and how each of them can be read.
import ./arrangement { Item }
import ./stretches {
  Intrusion, Stretch, are_unplaced, holds_all, holds_exactly, is_nearest, is_stretch,
}
import ./symbol { Symbol }

pub type Members = Set<Symbol> where not it.is_empty()

// A name gives only spellings, so it doesn't say which copy of a repeated sound or marker it means.
pub data Name { first: Symbol, marker: Symbol }

// A name of a class, with all of its readings. Some of those may hold other sounds.
pub data Abbreviation { name: Name, readings: List<Stretch> }

pub type Verdict = named(List<Abbreviation>) | intruded(Intrusion) | unplaced(Set<Symbol>)

pub spec fn is_reading(items: [Item], name: Name, stretch: Stretch) -> Bool {
  stretch.first < stretch.marker < items.size
    and items[stretch.first] == :sound(name.first)
    and items[stretch.marker] == :marker(name.marker)
}

pub spec fn are_readings_of(items: [Item], name: Name, readings: [Stretch]) -> Bool {
  readings.all_distinct(stretch => stretch)
    and every stretch: Stretch { readings.has(stretch) == is_reading(items, name, stretch) }
}

// **Exact names.** A class has a name when one of that name's readings holds exactly its sounds.
// **All readings.** The name comes with every way to read it.
// **Once each.** No name or reading is listed twice, so the size of a list is a true count.
pub spec fn are_names_of(items: [Item], class: Set<Symbol>, names: [Abbreviation]) -> Bool {
  each_is_exact = every given in names {
    any reading in given.readings { holds_exactly(items, reading, class) }
  }

  has_all_readings = every given in names { are_readings_of(items, given.name, given.readings) }

  none_is_missed = every stretch: Stretch {
    if holds_exactly(items, stretch, class) {
      any given in names { is_reading(items, given.name, stretch) }
    }
  }

  each_is_exact and has_all_readings and none_is_missed and names.all_distinct(given => given.name)
}

pub spec fn is_verdict_on(items: [Item], class: Set<Symbol>, verdict: Verdict) -> Bool {
  has_no_name = every stretch: Stretch { not holds_exactly(items, stretch, class) }
  match verdict {
    :named(names) => names.size > 0 and are_names_of(items, class, names)
    :intruded(intrusion) => has_no_name and is_nearest(items, class, intrusion)
    :unplaced(sounds) => {
      none_holds_it = every stretch: Stretch { not holds_all(items, stretch, class) }
      none_holds_it and not sounds.is_empty() and are_unplaced(items, class, sounds)
    }
  }
}

pub fn judge(items: [Item], class: Members) -> Verdict {
  claim is_verdict_on(items, class, result)

  names = find_names(items, class)
  if not names.is_empty() { return :named(names) }
  if stretches.find_nearest(items, class) is some(nearest) { return :intruded(nearest) }
  :unplaced(stretches.find_unplaced(items, class))
}

fn find_names(items: [Item], class: Set<Symbol>) -> List<Abbreviation> {
  claim are_names_of(items, class, result)

  var names = List<Abbreviation>()
  exact = stretches.find_exact(items, class)
  for at, stretch in exact {
    invariant every earlier in exact[..at] {
      any given in names { is_reading(items, given.name, earlier) }
    }

    invariant every given in names {
      any reading in given.readings { holds_exactly(items, reading, class) }
    }

    name = name_of(items, stretch)
    if not names.any(given => given.name == name) {
      readings = find_readings(items, name)
      names.push(Abbreviation { name, readings })
    }
  }

  names
}

fn name_of(items: [Item], stretch: Stretch) -> Name {
  claim if is_stretch(items, stretch) { is_reading(items, result, stretch) }

  Name { first: items[stretch.first].symbol(), marker: items[stretch.marker].symbol() }
}

fn find_readings(items: [Item], name: Name) -> List<Stretch> {
  claim are_readings_of(items, name, result)

  var readings = List<Stretch>()
  for first in 0..items.size {
    if not (items[first] is :sound(sound) and sound == name.first) { continue }
    for marker in first + 1..items.size {
      invariant every stretch: Stretch {
        is_done = stretch.first < first or (stretch.first == first and stretch.marker < marker)
        readings.has(stretch) == (is_done and is_reading(items, name, stretch))
      }

      if items[marker] is :marker(spelling) and spelling == name.marker {
        readings.push(Stretch { first, marker })
      }
    }
  }

  readings
}

const consonants = "k kh g gh ṅ c ch j jh ñ ṭ ṭh ḍ ḍh ṇ t th d dh n p ph b bh m y r l v ś ṣ s h"

// The Devanagari sign that takes away a consonant's own vowel.
const virama = "\u{94d}"

// By tradition a consonant is said with an a, so h and L make haL, and ह् and ल् make हल्.
pub fn Name.spoken(self) -> Text {
  vowel = if consonants.words().has(@first) { "a" } else { "" }
  "{@first.trim_suffix(virama)}{vowel}{@marker}"
}
