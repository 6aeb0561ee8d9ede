# Sounds in a Row

Traditional Sanskrit grammar lists its sounds in rows, each closed by a marker, and names a class of
sounds by its first sound and a later marker. With the rows `a i u [Ṇ]` and `ṛ ḷ [K]`, the name *iK*
means the stretch i, u, ṛ and ḷ.

This terminal program lets a student discover why that order is so economical. You enter the classes
that a grammar needs, and then move, repeat and regroup the sounds. The screen shows which classes have
a name, which sounds intrude on the others, and every way that a name can be read.

## A first example

In a terminal of at least 80 by 24, build the program and start it on a new file:

    stet build
    tmp/main mine.json

1. Press `c`, type `a i u` and press Enter. That enters a class, and puts its sounds in the rows.
2. Press End and then `m`, to close the row with a marker. The row is `a i u [Ṇ]`, and the screen says
   "aṆ names this class".
3. Press `c`, type `a u` and press Enter. This class has no name, because i is in the way:

       Wanted: a u
       No name. The nearest stretch is:
       ✗ a in row 1 to Ṇ in row 1
         a i u
         Intruding: i

4. Press Home, Space, → and Space, which picks up a, carries it past i and puts it down. The row is
   `i a u [Ṇ]`, the first class is now *iṆ*, and the screen says "2 of 2 named" and:

       aṆ names this class:
       ✓ a in row 1 to Ṇ in row 1
         a u

5. Press `q` to quit. Your work is in `mine.json`, and the same command takes it up again.

## Using it

To begin a new file with ready-made classes, name a lesson, as in `tmp/main first.json --lesson vowels`.

| Lesson | What it has |
|-|-|
| `vowels` | Nine classes of vowels, which need no repeat |
| `repeat` | Five classes that can't all be named without a repeat |
| `sanskrit` | Pāṇini's 41 classes, with the sounds in alphabetical order |
| `panini` | The same classes with Pāṇini's own rows, to study or take apart |

These are the main keys, and `?` lists them all.

| Key | What it does |
|-|-|
| `c` | Enter a class. Its new sounds appear at the end of the rows |
| arrows, Space | Move about, and pick up or put down a sound or marker |
| `r` | Repeat a sound or marker, and pick up the copy |
| `m`, `x` | Close a row with a marker, or remove what's at the cursor |
| `n`, `p` | Show the next or the previous class |
| `y` | Open the page Why. `y` or Esc closes it |
| `h` | Write a handout to print |
| `u`, `U`, `q` | Undo, redo and quit |

Sounds can be in any script that your terminal draws, with spaces between them. On a plain keyboard,
type `.r` for ṛ (and so ḷ, ṭ, ḍ, ṇ, ṣ, ṃ and ḥ), `"n` for ṅ, `"s` for ś, `~n` for ñ and `=a` for ā.

The page Why shows how many sounds the order saves, which classes force a repeat, a verdict on your
repeats, and which classes need each marker and each copy of a sound. Enter goes to the chosen item.

Your work is saved as you go, as JSON with its abbreviations and its count of repeats. To set an
exercise, enter its classes and hand out copies of the file. Once you've edited the work, a file that's
removed is written again. If something else changes it, the screen says so, and only `W` overwrites it.
Work that's still unsaved when you leave, in whatever way, goes to a new file such as
`mine.json.unsaved1`, which opens like any other. If that fails too, it's printed.

The handout is plain text, with the counts, the rows and every reading. It goes beside the file, as
`mine.txt`, and replaces an empty file or an earlier handout without asking. If anything else has that
name, even a link that leads nowhere, no handout is written.

## Limits

- A handout is known by its first line, the counts, so **notes that you add under that line are
  replaced with it.**
- A title in a file may begin with spaces, and can then pass for a reading in the handout.
- A key pressed with Alt does nothing. A terminal sends Alt as Esc, so a key within 50 ms of Esc counts
  as Alt. The one exception is Esc twice, which is how Alt-Esc arrives, and which works as Esc.
- The help covers most of the warning of a changed file. Under the page Why the warning can be read, but
  the page's hints are hidden. `W` does nothing until the help or the page is closed.
- Names that are merely spelled alike aren't flagged. The sounds *h* and *ha* both make *haL*, but those
  are two names, each with only its own readings.
- The list of classes cuts off the names and intruders that don't fit, which can hide that a name has
  two readings. The class's own pane has them all. A spelling that's wider than the rows' pane is cut off
  there, and `e` shows all of it.
- The program doesn't search for the fewest repeats. It knows only whether one is needed.
- You can make any number of repeats, but hundreds are slow, since n copies each of a sound and its
  marker have n × n readings. An edit or the page Why may then take over a second, and a changed file
  over two seconds to be noticed.

## What's proved

`stet prove` shows that these rules hold for any rows and classes. It takes Stet's own library on trust.
Positions, spellings and that a class isn't empty are checked at run time, and the proofs don't cover a
key that fails such a check. Its edit is undone.

**Names**
- A class gets just the names that have a reading with exactly its sounds. Each name comes with all of
  its readings, once each, and no others. A marker never counts as a member.
- A class with no name gets a stretch that holds it with the fewest intruders, which are exactly the
  other sounds there. If no stretch holds it, the sounds blamed are just those in no stretch.
- The names, the intruders and the count of repeats are never out of date with the rows.

**Edits**
- Carrying a sound or marker leaves the rest in their order. A sound that's carried up or down to
  another row takes the same place there, or is its last sound if the row is too short.
- Moving a closed row exchanges it with the closed row beside it, and the cursor keeps its item.
- Adding, repeating, respelling or removing one sound or marker changes no other, and no class.
- Entering, changing or removing a class changes nothing else, except that its new sounds join the
  rows, once each.

**The screen**
- A class is marked ✓ just when it's named. Its pane has every reading of every name, or else its
  nearest stretch, each with the right ✓ or ✗, ends, row numbers, sounds, "Intruding" and "Left out".
- At any width, the lines of the rows hold every sound and marker once and in order, under the right
  row numbers. Only the markers begin with a bracket, and only the repeated sounds end with a star.

**The page Why,** once there's a class
- It says that a repeat is needed exactly when no rows without one name every class.
- It picks the earliest group of classes that forces a repeat, and a few of their sounds that still do.
  Neither a class nor a sound could be left out.
- It chooses its verdict as NOTES.md says, and "No order has fewer repeats" is always true when shown.
- It lists every marker and every copy of a repeated sound, once and in order. Removing one takes the
  name from exactly the classes listed for it, and it's called spare just when there are none.
- None of its own keys changes the work.

**The file and the handout**
- What's made for the file has every row and class. Its names, readings, intruders, count of repeats,
  forcing group and spare items are right for those rows.
- A save updates the file or fails. It's skipped only if that same work was the last to be saved, and
  no save has failed since.
- Any change makes the work count as edited, and no undo takes that back. If the last save of edited
  work fails, a new file is written, which replaces nothing, or only failing that is something printed.
- The handout's line for each row has its number and its items, spelled as in the rows' pane. A class
  gets "no name for" its sounds, or else a line for every reading of every name. That has just the
  stretch's sounds, and "(not this class)" just when they aren't the class.
- Opening a file only reads it. Nothing but a save, a new file of unsaved work or a handout changes a
  file, and a handout is written only after a check that it isn't the work's own file.

## What's only tested

The rest is only tested, by `stet test --scripts`. The screen's words, the file and the handout are also
compared with a slow, plain model on generated rows.

- **Keys.** Tests cover which key does what and where, Alt, the forms, typed accents, Esc and undo, and
  where a carried item lands, unless it's a sound going up or down to another row.
- **The screen.** The proofs stop at the text of the lines above. Tests cover placing, wrapping,
  scrolling, underlining and drawing them. They also cover all other words, such as the counts, the
  saving, each item's spelling, row and place on the page Why, and how a name or a title is written.
  Pāṇini's rows give his classes their 41 traditional names.
- **Saving.** Tests cover turning work into JSON and back, that this JSON is what's written or printed,
  the files' names, when saves happen, and that every way of leaving comes to the last save. They show
  that a failed start creates no file, and that someone else's changes are noticed and kept. They include
  power cuts, a full disk, a closed terminal and two copies of the program on one file.
- **The handout.** Tests show that all of its lines reach the file, that `h` uses the work as it is and
  leaves it alone, that it replaces only an empty file or a handout, and that a failed write damages
  nothing.
- **Speed.** With 100 sounds and 200 classes, the page Why opens within a second.
