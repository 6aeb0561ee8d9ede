import ./helpers { items_from }
import ./naming { Abbreviation }

fn abbreviations(bench: Workbench) -> List<Abbreviation> {
  bench.verdicts.flat_map(verdict => if verdict is :named(names) { names } else { [] })
}

test "Pāṇini's rows give his classes their 41 traditional names, with one repeat" {
  bench = Lesson.panini.workbench()
  traditional = """
    aṆ aK iK uK eṄ aC iC eC aiC aṬ aṆ iṆ yaṆ aM yaM ṅaM yaÑ jhaṢ bhaṢ aŚ haŚ vaŚ jhaŚ jaŚ baŚ
    chaV yaY maY jhaY khaY yaR jhaR khaR caR śaR aL haL vaL raL jhaL śaL
    """
  expect bench.classes.size == 41 and bench.repeats == 1 and bench.marker_count() == 14
  for at, name in traditional.words().list() {
    expect bench.verdicts[at] is :named(names) and names.any(given => given.name.spoken() == name)
  }
}

test "only aṆ, iṆ and haL can be read in two ways" {
  twofold = abbreviations(Lesson.panini.workbench()).filter(given => given.readings.size > 1)
  expect twofold.map(given => given.name.spoken()) == ["aṆ", "aṆ", "iṆ", "haL"]
}

test "the exercises begin unsolved" {
  expect each(Lesson.vowels, Lesson.repeat, Lesson.sanskrit).workbench().named_count() == 0
}

test "the vowels can be named with no repeat" {
  items = items_from("a i u [Ṇ] ṛ ḷ [K] e o [Ṅ] ai au [C]")
  solved = Workbench(items, Lesson.vowels.workbench().classes)
  expect solved.named_count() == 9 and solved.repeats == 0
}

test "the lesson on repeats can be solved with one" {
  solved = Workbench(items_from("h y r l v [Ṇ] ś ṣ s [R] h [L]"), Lesson.repeat.workbench().classes)
  expect solved.named_count() == 5 and solved.repeats == 1
}

// The semivowels and the sibilants are classes, so with no repeat each has to stay together.
test "the lesson on repeats can't be solved with none" {
  var rows: List<Text> = ["y r l v [Ṇ]"]
  rows.insert(each(0..2), "ś ṣ s [R]")
  rows.insert(each(0..3), "h [L]")
  expect Workbench(items_from(rows.join(" ")), Lesson.repeat.workbench().classes).named_count() == 4
}
