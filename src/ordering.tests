import random

fn all_orders(count: Size) -> List<List<Size>> {
  if count == 0 { return [[]] }
  all_orders(count - 1).flat_map(shorter => {
    List.filled_by(count, at => shorter[..at] + [count - 1] + shorter[at..])
  })
}

fn is_together(order: [Size], class: Set<Size>) -> Bool {
  first = order.find_where(sound => class.has(sound)) else return true
  order[first..first + class.size].all(sound => class.has(sound))
}

fn can_order_all(count: Size, classes: [Set<Size>]) -> Bool {
  can_order(count, classes, List.filled_by(classes.size, at => at))
}

fn class_of(bits: Size) -> Set<Size> {
  Set.of(List.filled_by(6, sound => Size(sound)).filter(sound => (bits >> sound) & 1 == 1))
}

test "any four classes of four sounds can be ordered just when trying every order says so" {
  orders = all_orders(4)
  for bits in 0..1 << 16 {
    classes = List.filled_by(4, at => class_of((bits >> (4 * at)) & 15))
    expect can_order_all(4, classes)
      == orders.any(order => classes.all(class => is_together(order, class)))
  }
}

test "and so can a few classes of six sounds" (seed: u64) {
  var rng = random.new(seed)
  classes = List.filled_by(3 + rng.below(5), _ => class_of(rng.below(64)))
  expect can_order_all(6, classes)
    == all_orders(6).any(order => classes.all(class => is_together(order, class)))
}

test "stretches of a shuffled line can be ordered, however they nest and overlap" (seed: u64) {
  var rng = random.new(seed), line = List.filled_by(30, sound => Size(sound))
  rng.shuffle(edit line)
  classes = List.filled_by(rng.below(40), _ => {
    Set.of(line[rng.below(30)..].first_items(1 + rng.below(12)))
  })

  expect can_order_all(30, classes)
}

test "a ring of a hundred pairs can't be ordered, until one is left out of the group" {
  ring = List.filled_by(100, at => Set<Size>.of([at, (at + 1) % 100]))
  expect not can_order_all(100, ring)
  expect can_order(100, ring, List.filled_by(100, at => Size(at)).filter(at => at != 37))
}
