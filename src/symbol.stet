// How sounds and markers are spelled, and how they're typed.
import unicode

// The spelling of one sound or marker, such as "a", "kh" or "ण्". It's in one normal form, so that
// a letter is the same sound whether or not its accent was typed separately.
pub type Symbol = Text where is_symbol(it)

pub data Unprintable {}

fn is_symbol(text: Str) -> Bool {
  not text.is_empty()
    and text.chars.all(char => unicode.is_printable(char) and not char.is_space() and char != ',')
    and text == normalized(text)
    and not lacks_base(text)
    and unicode.graphemes(text).all(grapheme => unicode.display_width(grapheme) > 0)
}

// A sign such as the anusvāra is drawn on the letter before it, and is lost if there's none.
fn lacks_base(text: Str) -> Bool {
  first = text.chars.first() else return false
  unicode.char_width(first) == 0 or unicode.category(first) is :spacing_mark
}

// Invisible characters are dropped, such as the joiners that Devanagari keyboards add. They would
// make two sounds out of what looks like one.
fn normalized(text: Str) -> Text {
  var visible = ""
  for char in text.chars {
    if not unicode.is_default_ignorable(char) { visible.push_char(char) }
  }

  unicode.nfc(visible)
}

pub spec fn lists(text: Str, symbols: Set<Symbol>) -> Bool { text == symbols.keys().join(" ") }

pub fn spaced(symbols: Set<Symbol>) -> Text {
  claim lists(result, symbols)

  symbols.keys().join(" ")
}

// Reads symbols that are separated by spaces or commas.
pub fn parse_all(text: Str) -> List<Symbol> {
  var symbols = List<Symbol>()
  spelled = normalized(text).replace(",", " ")
  for word in unicode.words(spelled) {
    base = if lacks_base(word) { "◌" } else { "" }
    symbols.push(Symbol.of("{base}{word}") else fail Unprintable {})
  }

  symbols
}

// A sign before one of its letters stands for an accent, for keyboards that have none.
table Accent | sign: Char | letters: Str       | mark: Char {
  dot_below  | '.'        | "rltdnsmhRLTDNSMH" | '\u{323}'
  dot_above  | '"'        | "nN"               | '\u{307}'
  acute      | '"'        | "sS"               | '\u{301}'
  tilde      | '~'        | "nN"               | '\u{303}'
  macron     | '='        | "aiuṛḷAIUṚḶ"       | '\u{304}'
}

// Like `parse_all`, for what a person types, in which `.r` is ṛ and `"s` is ś. The spellings in
// `given` were there before they began, and are left as they are.
pub fn parse_typed(typed: Str, given: [Symbol] = []) -> List<Symbol> {
  parse_all(typed).map(word => if given.has(word) { word } else { with_accents(word) })
}

fn with_accents(word: Symbol) -> Symbol {
  var text: Text = word
  for accent in Accent.all {
    for letter in accent.letters.chars {
      text = text.replace("{accent.sign}{letter}", unicode.nfc("{letter}{accent.mark}"))
    }
  }

  unicode.nfc(text)
}
