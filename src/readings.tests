import ./helpers { items_from, sounds_from }

test "a reading can have intruders and leave sounds out, and a marker is in the row it closes" {
  items = items_from("[C] u [K] a [u] i e [K]")
  expect describe(items, sounds_from("a i u"), Stretch { first: 3, marker: 7 }) == Reading {
    from: Endpoint { symbol: "a", row: 3 },
    to: Endpoint { symbol: "K", row: 4 },
    sounds: sounds_from("a i e"),
    intruders: sounds_from("e"),
    left_out: sounds_from("u"),
    is_exact: false,
  }
}

test "a reading is exact in any order, and with a sound listed twice" {
  stretch = Stretch { first: 0, marker: 3 }
  expect describe(items_from("i a i [K]"), sounds_from("a i"), stretch).is_exact
}
