# Sounds in a Row

A terminal workbench for ordering speech sounds and end markers, so that every class a grammar needs
can be named as one unbroken stretch. With the rows `a i u [Ṇ]` and `ṛ ḷ [K]`, the name *iK* means
i, u, ṛ and ḷ. You enter the classes, and then move, repeat and regroup the sounds. The screen shows
which classes have a name, which sounds intrude on the others, and every way that a name can be read.

## Running it

    stet build
    tmp/main mine.json                    # an empty workbench, or go on with that file
    tmp/main first.json --lesson vowels   # begin a new file with ready-made classes

| Lesson | What it has |
|-|-|
| `vowels` | Nine classes of vowels, which need no repeat |
| `repeat` | Five classes that can't all be named without a repeat |
| `sanskrit` | Pāṇini's 41 classes, with the sounds in alphabetical order |
| `panini` | The same classes with Pāṇini's own rows, to study or take apart |

It's laid out for a terminal of at least 80 by 24. `?` lists all of the keys.

| Key | What it does |
|-|-|
| `c` | Enter a class. Its new sounds appear at the end of the rows |
| arrows, Space | Move about, and pick up or put down a sound or marker |
| `r` | Repeat a sound or marker, and pick up the copy |
| `m`, `x` | Close a row with a marker, or remove what's at the cursor |
| `n`, `p` | Show the next or the previous class |
| `u`, `U`, `q` | Undo, redo and quit |

Sounds can be in any script that your terminal draws, with spaces between them. On a plain keyboard,
type `.r` for ṛ (and so ḷ, ṭ, ḍ, ṇ, ṣ, ṃ and ḥ), `"n` for ṅ, `"s` for ś, `~n` for ñ and `=a` for ā.

The file is saved as you work. It's JSON, with the rows, the count of repeats, and each class with its
abbreviations and their readings. To set an exercise, enter its classes and hand out copies of the file.

## What's proved

For any rows and classes, as the program works them out:
- A class gets a name only if a reading of that name holds exactly its sounds, and it gets every such name.
- A marker never counts as a member, even if it's spelled like a sound.
- Each of a class's names comes with all of its readings, and no others.
- The sounds reported as intruders are exactly the others in a stretch that holds all of the class.
- The names, the intruders and the count of repeats are never out of date with the rows.
- Moving a sound or marker to a given place leaves the rest in their order, and exchanging two rows
  loses and adds nothing.

## What's only tested

- Finding the stretch with the fewest intruders for an unnamed class, or else which of its sounds are
  outside every stretch. Both are compared with a plain model.
- How names are spelled. Pāṇini's rows give his classes their 41 traditional names.
- Drawing all of this on the screen, where each key moves things, the other edits, and undo.
- Saving and opening, including power cuts, a full disk and two copies of the program on one file.

Positions are checked at run time. If a key ever runs into such a check, its edit is undone.
