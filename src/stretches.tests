import ./helpers { items_from, sounds_from }

fn exact(rows: Str, class: Str) -> List<(Size, Size)> {
  find_exact(items_from(rows), sounds_from(class)).map(found => (found.first, found.marker))
}

test "a stretch may cross markers, which aren't members" {
  expect exact("a i [K] u [C]", "u i") == [(1, 4)]
  expect exact("a [k] i [C]", "a k i").is_empty()
}

test "one sound too many or too few is no match" {
  expect exact("a i u [K]", "a u").is_empty()
  expect exact("a i u [K]", "a i").is_empty()
  expect exact("a i [K]", "a i u").is_empty()
}

test "a stretch needs a marker after it" { expect exact("[K] a i", "a i").is_empty() }

test "a stretch may list a sound twice, and several may hold one class" {
  expect exact("a i a [K] [C]", "a i") == [(0, 3), (0, 4), (1, 3), (1, 4)]
}

test "nothing holds an empty class" { expect exact("a [K] [C]", "").is_empty() }

fn intruders(rows: Str, class: Str) -> Text? {
  nearest = try find_nearest(items_from(rows), sounds_from(class))
  nearest.intruders.keys().join(" ")
}

test "sounds intrude between members, and between the last member and the marker" {
  expect intruders("o a i [K] u e [C] ai [M]", "a u") == "i e"
}

test "a repeat can give a stretch with fewer intruders" {
  expect intruders("a i e [K] a o u [C]", "a u") == "o"
}

test "an intruder that's listed twice counts once, and the earliest stretch wins a tie" {
  expect intruders("a i i u [K] a o u [C]", "a u") == "i"
}

test "a sound that's missing, or after the last marker, is unplaced" {
  expect find_unplaced(items_from("a [u] i"), sounds_from("a i u")) == sounds_from("i u")
  expect find_unplaced(items_from("a"), sounds_from("a")) == sounds_from("a")
  expect intruders("a [u] i", "a i") is none
}
