import ./helpers { Letter, SmallItems, items_from, items_of, sounds_from }
import ./model

// Returns each name of a class, with the sounds of each of its readings.
fn names(rows: Str, class: Str) -> List<Text> {
  items = items_from(rows)
  :named(found) = judge(items, sounds_from(class)) else return []
  found.map(given => {
    readings = given.readings.map(reading => stretches.sounds_in(items, reading).keys().join(" "))
    "{given.name.spoken()}: {readings.join(" / ")}"
  })
}

test "a class is named by its first sound and a marker" {
  expect names("a i [K] u [C]", "i u") == ["iC: i u"]
  expect names("a i [K] u [C]", "a u").is_empty()
}

test "a repeated sound gives a name two readings, whichever of them is the class" {
  expect names("h y [T] s h [L]", "h y s").has("haL: h y s / h")
  expect names("h y [T] s h [L]", "h") == ["haL: h y s / h"]
}

test "a repeat after the marker is no second reading" {
  expect names("h y [T] s h [L]", "h y") == ["haT: h y"]
}

test "a repeated marker gives a name two readings too" {
  expect names("a i [N] e [N]", "a i") == ["aN: a i / a i e"]
}

test "a consonant is said with an a" {
  expect Name { first: "jh", marker: "Ś" }.spoken() == "jhaŚ"
  expect Name { first: "ṛ", marker: "K" }.spoken() == "ṛK"
  expect Name { first: each("ह्", "ह"), marker: "ल्" }.spoken() == "हल्"
}

// The model's time can grow with the fourth power of the size.
test "verdicts match the model" (small: SmallItems<80>, member: Letter, others: List<Letter>) {
  items = items_of(small)
  class: Members = Set.of((others + [member]).map(letter => letter.symbol()))
  expect judge(items, class) == model.verdict(items, class)
}

test "verdicts match the model on every arrangement of six items from five" {
  choices = items_from("a b c [a] [K]")
  class: Members = sounds_from(each("a", "a b", "a b c"))
  for number in 0..choices.size.pow(6) {
    items = List.filled_by(6, at => choices[number / choices.size.pow(at) % choices.size])
    expect judge(items, class) == model.verdict(items, class)
  }
}
