// Short ways to write arrangements and classes in tests.
import ./arrangement { Item }
import ./symbol { Symbol }
import ./workbench { Class, Workbench }

pub const three_rows = "a i u [Ṇ] ṛ ḷ e [K] o [C]"

// Reads an arrangement such as "a i u [Ṇ] e o [Ṅ]".
pub fn items_from(text: Str) -> List<Item> {
  text.words().map(word => {
    if word.starts_with("[") {
      Item.marker("{word.trim_prefix("[").trim_suffix("]")}")
    } else {
      Item.sound("{word}")
    }
  })
}

pub fn written(items: [Item]) -> Text {
  items
    .map(item => if item is :marker(marker) { "[{marker}]" } else { "{item.symbol()}" })
    .join(" ")
}

pub fn sounds_from(text: Str) -> Set<Symbol> { Set.of(symbol.parse_all(text)) }

// Reads classes such as "a i; i u".
pub fn members_from(text: Str) -> List<Set<Symbol>> {
  text.split(';').map(class => sounds_from(class))
}

// Reads a class such as "i e", or one with a title, such as "front: i e".
pub fn class_from(text: Str) -> Class {
  (title, some(sounds)) = text.cut(':') else return Class { title: "", members: sounds_from(text) }
  Class { title: title.trim(), members: sounds_from(sounds) }
}

// The classes have semicolons between them.
pub fn work_from(rows: Str, classes: Str = "") -> Workbench {
  listed: List<Class> = if classes.is_empty() { [] } else { classes.split(';').map(class_from) }
  Workbench(items_from(rows), listed)
}

// Generated arrangements use few letters, so that sounds and markers often repeat, and markers are
// often spelled like sounds.
pub type Letter = a | b | c | d

pub type SmallItem = sound(Letter) | marker(Letter)

pub type SmallItems<max_size> = List<SmallItem> where it.size <= max_size

pub fn Letter.symbol(self) -> Symbol { "{@name}" }

pub fn items_of(small: [SmallItem]) -> List<Item> {
  small.map(item => match item {
    :sound(letter) => Item.sound(letter.symbol())
    :marker(letter) => Item.marker(letter.symbol())
  })
}
