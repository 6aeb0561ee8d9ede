// Ready-made work to start from. The sounds are listed in the order of the Sanskrit alphabet, so
// that a class doesn't give away Pāṇini's order.
import ./arrangement { Item }
import ./symbol { Symbol }
import ./workbench { Class, Workbench }

pub type Lesson =
  | vowels    // nine classes of vowels, which need no repeat
  | repeat    // five classes that can't all be named without a repeat
  | sanskrit  // Pāṇini's 41 classes, with the sounds in alphabetical order
  | panini    // the same classes, with Pāṇini's own rows

const vowels = "a i u ṛ ḷ e ai o au"
const semivowels = "y r l v"
const nasals = "ṅ ñ ṇ n m"
const sibilants = "ś ṣ s"
const voiced_stops = "g gh j jh ḍ ḍh d dh b bh"
const voiceless_stops = "k kh c ch ṭ ṭh t th p ph"
const stops = "{voiceless_stops} {voiced_stops}"

const alphabet =
  "{vowels} k kh g gh ṅ c ch j jh ñ ṭ ṭh ḍ ḍh ṇ t th d dh n p ph b bh m y r l v ś ṣ s h"

const vowel_classes: List<(Text, Text)> = [
  ("a, i and u", "a i u"),
  ("simple vowels", "a i u ṛ ḷ"),
  ("simple vowels but a", "i u ṛ ḷ"),
  ("u, ṛ and ḷ", "u ṛ ḷ"),
  ("guṇa diphthongs", "e o"),
  ("vowels", vowels),
  ("vowels but a", "i u ṛ ḷ e ai o au"),
  ("diphthongs", "e ai o au"),
  ("vṛddhi diphthongs", "ai au"),
]

const other_classes: List<(Text, Text)> = [
  ("vowels, y, r, v and h", "{vowels} y r v h"),
  ("vowels, semivowels, h", "{vowels} {semivowels} h"),
  ("sounds that turn s to ṣ", "i u ṛ ḷ e ai o au {semivowels} h"),
  ("semivowels", semivowels),
  ("sonorants and h", "{vowels} {nasals} {semivowels} h"),
  ("nasals and semivowels", "{nasals} {semivowels}"),
  ("nasals that double", "ṅ ṇ n"),
  ("nasals, semivowels, jh, bh", "{nasals} {semivowels} jh bh"),
  ("voiced aspirates", "gh jh ḍh dh bh"),
  ("voiced aspirates but jh", "gh ḍh dh bh"),
  ("voiced sounds", "{vowels} {voiced_stops} {nasals} {semivowels} h"),
  ("voiced consonants", "{voiced_stops} {nasals} {semivowels} h"),
  ("voiced consonants but y, h", "{voiced_stops} {nasals} r l v"),
  ("voiced stops", voiced_stops),
  ("plain voiced stops", "g j ḍ d b"),
  ("plain voiced stops but j", "g ḍ d b"),
  ("voiceless coronal stops", "c ch ṭ ṭh t th"),
  ("stops, nasals, semivowels", "{stops} {nasals} {semivowels}"),
  ("stops and nasals but ñ", "{stops} ṅ ṇ n m"),
  ("stops", stops),
  ("voiceless stops", voiceless_stops),
  ("consonants but h", "{stops} {nasals} {semivowels} {sibilants}"),
  ("stops and sibilants", "{stops} {sibilants}"),
  ("voiceless sounds", "{voiceless_stops} {sibilants}"),
  ("plain voiceless sounds", "k c ṭ t p {sibilants}"),
  ("sibilants", sibilants),
  ("all sounds", alphabet),
  ("consonants", "{stops} {nasals} {semivowels} {sibilants} h"),
  ("consonants but y", "{stops} {nasals} r l v {sibilants} h"),
  ("consonants but y, v", "{stops} {nasals} r l {sibilants} h"),
  ("stops and fricatives", "{stops} {sibilants} h"),
  ("fricatives", "{sibilants} h"),
]

// These are five of Pāṇini's classes, cut down to eight sounds. They show why he lists h twice.
const repeat_classes: List<(Text, Text)> = [
  ("semivowels", semivowels),
  ("sibilants", sibilants),
  ("fricatives", "{sibilants} h"),
  ("voiced sounds", "{semivowels} h"),
  ("all but h", "{semivowels} {sibilants}"),
]

const shiva_sutras: List<(Text, Text)> = [
  ("a i u", "Ṇ"),
  ("ṛ ḷ", "K"),
  ("e o", "Ṅ"),
  ("ai au", "C"),
  ("h y v r", "Ṭ"),
  ("l", "Ṇ"),
  ("ñ m ṅ ṇ n", "M"),
  ("jh bh", "Ñ"),
  ("gh ḍh dh", "Ṣ"),
  ("j b g ḍ d", "Ś"),
  ("kh ph ch ṭh th c ṭ t", "V"),
  ("k p", "Y"),
  ("ś ṣ s", "R"),
  ("h", "L"),
]

pub fn Lesson.workbench(self) -> Workbench {
  match self {
    :vowels => Workbench(open_row(vowels), classes_from(vowel_classes))
    :repeat => Workbench(open_row("{semivowels} {sibilants} h"), classes_from(repeat_classes))
    :sanskrit => Workbench(open_row(alphabet), classes_from(vowel_classes + other_classes))
    :panini => Workbench(closed_rows(shiva_sutras), classes_from(vowel_classes + other_classes))
  }
}

fn open_row(sounds: Str) -> List<Item> { sounds.words().map(sound => Item.sound("{sound}")) }

fn closed_rows(rows: [(Text, Text)]) -> List<Item> {
  rows.flat_map(((sounds, marker)) => open_row(sounds) + [Item.marker(marker)])
}

fn classes_from(listed: [(Text, Text)]) -> List<Class> {
  order = alphabet.words().list()
  listed.map(((title, sounds)) => {
    var members = List<Symbol>()
    for sound in sounds.words() { members.push("{sound}") }
    members.sort_by(sound => order.find(sound) else panic("a lesson's sounds are Sanskrit"))
    Class { title, members: Set.of(members) }
  })
}
