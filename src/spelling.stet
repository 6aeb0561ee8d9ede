// How a sound or a marker is written for a reader, in the rows, the page Why and the handout.
import ./arrangement { Item }
import ./symbol { Symbol }

// A marker is in brackets, and a sound that's listed more than once has a star.
pub spec fn is_spelled_as(items: [Item], item: Item, text: Str) -> Bool {
  match item {
    :marker(marker) => text == "[{marker}]"
    :sound(sound) => {
      shown = undisguised(sound)
      if items.count_of(item) > 1 { text == "{shown}*" } else { text == shown }
    }
  }
}

// Puts a sound in quotes if its own spelling would pass for a marker or a repeat.
fn undisguised(sound: Symbol) -> Text {
  claim result == sound or result == "“{sound}”"
  claim not result.is_empty() and not result.starts_with("[") and not result.ends_with("*")

  if sound.starts_with("[") or sound.ends_with("*") { "“{sound}”" } else { sound }
}

pub fn without_star(item: Item) -> Text {
  match item {
    :marker(marker) => "[{marker}]"
    :sound(sound) => undisguised(sound)
  }
}

pub fn of_items(items: [Item]) -> List<Text> {
  claim result.size == items.size
    and every at, item in items { is_spelled_as(items, item, result[at]) }

  var copies = Map<Item, Int>()
  for at, item in items {
    invariant every counted: Item {
      (copies.get(counted) else 0) == items[..at].count_of(counted)
    }

    copies.increment(item)
  }

  items.map(item => {
    shown = without_star(item)
    if item is :marker(_) or copies.get(item) == 1 { shown } else { "{shown}*" }
  })
}
