import random
import ./helpers { members_from, sounds_from }
import ./lessons { Lesson }
import ./model

fn classes_of(lesson: Lesson) -> List<Set<Symbol>> {
  lesson.workbench().classes.map(class => class.members)
}

test "three of Pāṇini's classes force a repeat, and y, l and h show it" {
  classes = classes_of(:panini)
  expect find_group(classes) == [9, 12, 37]
  expect cut_down([classes[9], classes[12], classes[37]]) == members_from("y h; y l; l h")
}

test "in the lesson on repeats it's h, a semivowel and a sibilant, and the vowels need none" {
  classes = classes_of(:repeat)
  expect find_group(classes) == [2, 3, 4]
  sounds = all_sounds(cut_down(classes[2..]))
  expect sounds.size == 3 and sounds.has("h")
  expect sounds.has_any(sounds_from("y r l v")) and sounds.has_any(sounds_from("ś ṣ s"))
  expect find_group(classes_of(:vowels)).is_empty()
}

test "the earliest group is taken, though a later one is smaller" {
  classes = members_from("a i; i u; u e; e a; a u")
  expect find_group(classes) == [0, 1, 2, 3]
  expect cut_down(classes[..4]) == classes[..4]
  expect find_group(members_from("a i; i u; u e; a u")) == [0, 1, 3]
}

test "no classes, classes that are alike and classes that are apart need no repeat" {
  expect find_group([]).is_empty()
  expect find_group(members_from(each("a", "a i; i a; a i", "a i; u e; o"))).is_empty()
}

// The model tries every order for every group, so there are at most five sounds and six classes.
test "the group is the model's, and its sounds force a repeat with none to spare" (seed: u64) {
  var rng = random.new(seed), letters = sounds_from("a b c d e").keys()
  classes = List.filled_by(3 + rng.below(4), _ => {
    rng.shuffle(edit letters)
    Set.of(letters[..2 + rng.below(2)])
  })

  group = find_group(classes)
  expect group == model.forcing_group(classes)
  if group.is_empty() { return }

  shown = cut_down(group.map(at => classes[at]))
  sounds = Set.of(shown.flat_map(class => class.keys()))
  expect shown == group.map(at => classes[at].filter(sound => sounds.has(sound)))
  expect model.forces_repeat(shown)
  for left_out in sounds {
    expect not model.forces_repeat(shown.map(class => class.filter(sound => sound != left_out)))
  }
}

test "a ring of a hundred pairs is found among a hundred classes that do no harm" {
  var classes = List<Set<Symbol>>()
  for at in 0..100 {
    classes.append(members_from("s{at}; s{at} s{(at + 1) % 100}"))
  }

  group = find_group(classes)
  expect group == List.filled_by(100, at => 2 * at + 1)
  ring = group.map(at => classes[at])
  expect cut_down(ring) == ring
}
