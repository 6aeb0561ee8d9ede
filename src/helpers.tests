// Short ways to write arrangements and classes in tests.
import ./arrangement { Item }
import ./symbol { Symbol }
import ./workbench { Class, Workbench }

pub const three_rows = "a i u [Ṇ] ṛ ḷ e [K] o [C]"

// Reads an arrangement such as "a i u [Ṇ] e o [Ṅ]".
pub fn items_from(text: Str) -> List<Item> {
  text.words().map(word => {
    if word.starts_with("[") {
      Item.marker("{word.trim_prefix("[").trim_suffix("]")}")
    } else {
      Item.sound("{word}")
    }
  })
}

pub fn written(items: [Item]) -> Text {
  items
    .map(item => if item is :marker(marker) { "[{marker}]" } else { "{item.symbol()}" })
    .join(" ")
}

pub fn sounds_from(text: Str) -> Set<Symbol> { Set.of(symbol.parse_all(text)) }

// Reads classes such as "a i; i u".
pub fn members_from(text: Str) -> List<Set<Symbol>> {
  text.split(';').map(class => sounds_from(class))
}

pub fn work_from(rows: Str, classes: Str) -> Workbench {
  Workbench(items_from(rows), members_from(classes).map(members => Class { title: "", members }))
}

// Generated arrangements use few letters, so that sounds and markers often repeat, and markers are
// often spelled like sounds.
pub type Letter = a | b | c | d

pub type SmallItem = sound(Letter) | marker(Letter)

pub fn Letter.symbol(self) -> Symbol { "{@name}" }

pub fn SmallItem.item(self) -> Item {
  match self {
    :sound(letter) => :sound(letter.symbol())
    :marker(letter) => :marker(letter.symbol())
  }
}
