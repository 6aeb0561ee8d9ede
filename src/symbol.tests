test "symbols are separated by any spaces" {
  expect parse_all(" a  kh\tai\u{a0}ण् ") == ["a", "kh", "ai", "ण्"]
  expect parse_all("  ").is_empty()
}

test "a letter is one sound however it was encoded" {
  expect parse_all("r\u{323} \u{1e5b}") == ["ṛ", "ṛ"]
  expect parse_all("क्\u{200d} \u{200c}") == ["क्"]
}

test "a sign with no letter is the same sound with or without its dotted circle" {
  expect parse_all("\u{902} ◌\u{902} \u{903} अ\u{902}")
    == ["◌\u{902}", "◌\u{902}", "◌\u{903}", "अ\u{902}"]
}

test "a control character is refused" { expect parse_all("a \x1b[2J") fails Unprintable {} }

test "a part of a Hangul syllable that takes no room on its own is refused" {
  expect parse_all(each("\u{1161}", "a\u{1161}")) fails Unprintable {}
  expect parse_all("\u{1100}\u{1161} ㅏ") == ["가", "ㅏ"]
}

test "accents can be typed on a plain keyboard" {
  expect parse_typed(`.r .th "n "s ~n =a =.r .N`) == ["ṛ", "ṭh", "ṅ", "ś", "ñ", "ā", "ṝ", "Ṇ"]
  expect parse_typed("k. .k aa") == ["k.", ".k", "aa"]
}

test "a typed accent is added to a letter however that was encoded" {
  expect parse_typed("=r\u{323} =\u{1e5b}") == ["ṝ", "ṝ"]
}

test "what's typed means the same in either encoding" (letter: Char) {
  for accent in Accent.all {
    for accented in "{letter}ṛḷṚḶāśṅñ".chars {
      typed = "{accent.sign}{accented}"
      composed = parse_typed(unicode.nfc(typed)) catch Unprintable(_) { continue }
      expect parse_typed(unicode.nfd(typed)) == composed
    }
  }
}

test "commas separate sounds, whether they're typed or in a file" {
  expect parse_typed("a, i,u") == ["a", "i", "u"]
  expect parse_all("a, i,u") == ["a", "i", "u"]
}

test "whatever is typed reads back from its own spelling" (typed: Text) {
  symbols = parse_typed(typed) catch Unprintable(_) { return }
  expect parse_all(symbols.join(" ")) == symbols
}
