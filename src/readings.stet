// What a student is told about one reading. The screen and the file both take it from here.
import ./arrangement { Item, markers_before, row_at }
import ./stretches { Stretch, holds, holds_exactly, is_stretch }
import ./symbol { Symbol }

// A reading's first sound or its marker, and the number of its row, counting from 1.
pub data Endpoint { symbol: Symbol, row: Size }

pub data Reading {
  from: Endpoint,
  to: Endpoint,
  sounds: Set<Symbol>,
  intruders: Set<Symbol>,
  left_out: Set<Symbol>,
  is_exact: Bool,
}

// **True reports.** All that's said about a stretch is so.
pub spec fn describes(
  items: [Item],
  class: Set<Symbol>,
  stretch: Stretch,
  reading: Reading,
) -> Bool {
  if not is_stretch(items, stretch) { return false }

  has_ends = items[stretch.first] == :sound(reading.from.symbol)
    and items[stretch.marker] == :marker(reading.to.symbol)
  has_rows = reading.from.row == markers_before(items, stretch.first) + 1
    and reading.to.row == markers_before(items, stretch.marker) + 1
  has_sounds = every sound: Symbol {
    is_held = holds(items, stretch, sound)
    reading.sounds.has(sound) == is_held
      and reading.intruders.has(sound) == (is_held and not class.has(sound))
      and reading.left_out.has(sound) == (class.has(sound) and not is_held)
  }

  has_ends and has_rows and has_sounds and reading.is_exact == holds_exactly(items, stretch, class)
}

pub fn describe(items: [Item], class: Set<Symbol>, stretch: Stretch) -> Reading {
  claim if is_stretch(items, stretch) { describes(items, class, stretch, result) }

  // A reading is never marked wrong without a sound to show for it, or right in spite of one.
  claim result.is_exact == (result.intruders.is_empty() and result.left_out.is_empty())

  sounds = stretches.sounds_in(items, stretch)
  (intruders, left_out) = (sounds.difference(class), class.difference(sounds))
  is_exact = intruders.is_empty() and left_out.is_empty()
  (from, to) = (endpoint(items, stretch.first), endpoint(items, stretch.marker))
  Reading { from, to, sounds, intruders, left_out, is_exact }
}

fn endpoint(items: [Item], at: Size) -> Endpoint {
  Endpoint { symbol: items[at].symbol(), row: row_at(items, at) + 1 }
}
