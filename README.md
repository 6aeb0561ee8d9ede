# Sounds in a Row

A terminal workbench for ordering speech sounds and end markers, so that every class a grammar needs
can be named as one unbroken stretch. With the rows `a i u [Ṇ]` and `ṛ ḷ [K]`, the name *iK* means
i, u, ṛ and ḷ. You enter the classes, and then move, repeat and regroup the sounds. The screen shows
which classes have a name, which sounds intrude on the others, and every way that a name can be read.

## Running it

    stet build
    tmp/main mine.json                    # an empty workbench, or go on with that file
    tmp/main first.json --lesson vowels   # begin a new file with ready-made classes

| Lesson | What it has |
|-|-|
| `vowels` | Nine classes of vowels, which need no repeat |
| `repeat` | Five classes that can't all be named without a repeat |
| `sanskrit` | Pāṇini's 41 classes, with the sounds in alphabetical order |
| `panini` | The same classes with Pāṇini's own rows, to study or take apart |

It's laid out for a terminal of at least 80 by 24. `?` lists all of the keys.

| Key | What it does |
|-|-|
| `c` | Enter a class. Its new sounds appear at the end of the rows |
| arrows, Space | Move about, and pick up or put down a sound or marker |
| `r` | Repeat a sound or marker, and pick up the copy |
| `m`, `x` | Close a row with a marker, or remove what's at the cursor |
| `n`, `p` | Show the next or the previous class |
| `y` | Open the page Why. `y` or Esc closes it |
| `h` | Write a handout to print |
| `u`, `U`, `q` | Undo, redo and quit |

Sounds can be in any script that your terminal draws, with spaces between them. On a plain keyboard,
type `.r` for ṛ (and so ḷ, ṭ, ḍ, ṇ, ṣ, ṃ and ḥ), `"n` for ṅ, `"s` for ś, `~n` for ñ and `=a` for ā.

The page Why shows how many sounds the order saves, whether the classes force a repeat and which of
them do, a verdict on your repeats, and which classes need each marker and each copy of a repeated
sound. ↑ and ↓ scroll it and choose an item, and Enter goes to that item in the rows.

The file is saved as you work. It's JSON, with the rows, the count of repeats, the classes that force
one, the spare items, and each class with its abbreviations and their readings. To set an exercise,
enter its classes and hand out copies of the file.

Once you've edited the work, its file is watched. If that's removed, it's written again. If something
else changes it, the screen says so, and `W` overwrites it. Work that's still unsaved when you quit or
close the window goes to a new file beside its own, such as `mine.json.unsaved1`, which opens like any
other. It's printed only if that can't be written either.

The handout is plain text, with the counts, the rows, and every reading of each class's names. It's
written beside the file, so `mine.json` gives `mine.txt`, and replaces an empty file or an earlier
handout without asking. If anything else has that name, such as an essay, saved work or a link that
leads nowhere, no handout is written, and the screen says why. Rename that file first.

## Limits

- A handout is known by its first line, the counts, so **notes that you add under that line are
  replaced with it.**
- A title in a file may begin with spaces, and can then pass for a reading in the handout.
- A key pressed with Alt does nothing. A terminal can't tell Alt from Esc followed instantly by a key, so
  a key within 50 ms of Esc counts as Alt. The one exception is Esc twice, which is how Alt-Esc arrives,
  and which works as Esc.
- The help covers most of the warning of a changed file. Under the page Why the warning can be read, but
  the page's hints are hidden. `W` does nothing until the help or the page is closed.
- Names that are merely spelled alike aren't flagged. The sounds *h* and *ha* both make *haL*, but those
  are two names, each with only its own readings.
- The list of classes cuts off the names and intruders that don't fit, which can hide that a name has
  two readings. The class's own pane has them all. A spelling that's wider than the rows' pane is cut off
  there, and `e` shows all of it.
- The program doesn't search for the fewest repeats. It knows only whether one is needed, so with two or
  more it may say just that fewer may be possible.
- You can make any number of repeats, but hundreds are slow, since n copies each of a sound and its
  marker have n × n readings. An edit or the page Why may then take over a second, and a changed file
  over two seconds to be noticed.

## What's proved

These rules hold for any rows and classes.

**Names.**
- A class gets a name only if a reading of that name holds exactly its sounds, and it gets every such name.
- A marker never counts as a member, even if it's spelled like a sound.
- Each name comes with all of its readings and no others, and none is listed twice. A name here is a
  first sound and a marker, so two may be spelled alike: the sounds *h* and *ha* both make *haL*.
- If a class has no name but some stretch holds all of it, the stretch reported is one with the fewest
  intruders. Those are exactly its sounds that aren't in the class. Ties go as NOTES.md says.
- A class gets "no stretch" only if none holds all of it. The sounds blamed are just those in no stretch.
- The names, the intruders and the count of repeats are never out of date with the rows.

**Edits.**
- Carrying a sound or marker leaves the rest in their order.
- A sound that's carried up or down to another row takes the same place there, counted from its start,
  or is its last sound if it's too short.
- Moving a row exchanges it, whole, with the closed row beside it, and the cursor keeps its item.
- Adding, repeating, respelling or removing a sound or marker changes nothing else.
- Nor does entering, changing or removing a class, except that its new sounds join the rows, once each.

*Only tested: which key makes which edit, that Alt keys make none, what a form passes on, where any other
carry lands, Esc and undo.*

**The screen.**
- A class is marked ✓ just when it's named. Its pane has every reading of every name, or else its
  nearest stretch.
- Each reading has the right ✓ or ✗, ends, row numbers, sounds, "Intruding" and "Left out".
- At any width, the lines of the rows hold every sound and marker once and in order, under the row
  numbers that the readings use.
- Whatever the spellings, only the markers begin with a bracket, and only the repeated sounds end
  with a star.

**The page Why,** once there's a class.
- It says that a repeat is needed exactly when no rows without one name every class.
- The group of classes that it picks forces a repeat, doesn't once any one is left out, and is the
  earliest that does.
- The few sounds that it picks from them still force a repeat, and don't once any one is left out.
- The verdict says that classes have no name just when some have none, and otherwise goes as NOTES.md
  says. If it's "No order has fewer repeats", then no rows that name every class have fewer.
- It lists every marker and every copy of a repeated sound, once and in order. Removing one takes the
  name from exactly the classes listed for it, and it's called spare just when there are none.
- None of the page's own keys changes the rows or the classes.

*Only tested: that the group's lines show the classes and sounds that were picked, the numbers in the
saving, the count of classes with no name, each item's spelling, row and place as shown, where Enter
goes, that opening the page only puts down what's carried, and that other keys do nothing behind it.*

**The file.**
- What's saved has every row, with each sound and marker once and in order, every class, and the
  count of repeats. Its names, readings, row numbers, intruders, forcing group and spare items are
  right for those rows.
- A save is skipped only if that same work was the last to be saved, and no save has failed since.
  Otherwise it updates the file, or fails.
- Opening a file only reads it.
- Every edit that changes the work makes it count as edited, and no undo takes that back.
- If the last save fails, a new file is written, which replaces nothing. Something is printed in its
  place just when that fails too.

*Only tested: turning the work into JSON and back, that this JSON is what reaches the file, the new file
or the terminal, the new file's name, noticing that a file was removed or changed, and that every way of
leaving comes to that last save.*

**The handout.**
- Each row has a line, with its number and all of its items, spelled as in the rows' pane.
- For each class, a line is made for every reading of every name, or else one that says "no name
  for" its sounds.
- A reading's line has just its stretch's sounds, and "(not this class)" just when they aren't the class.
- Nothing but a save, a new file of unsaved work or a handout changes a file. A handout is written
  only after a check that it isn't the work's own file.

*Only tested: that all of those lines reach the file, each under its class, the counts, the file's name,
and that `h` uses the work as it is and leaves it alone. So is that it replaces only an empty file
or a handout, whether or not through a link.*

**Where the proofs stop.** For the screen, the page Why and the handout, they stop at the text of each
line. How a name or a class's title is written, putting each line in its place, wrapping, scrolling and
what the terminal draws are only tested. The proofs take Stet's own library on trust, and say nothing
about a step that fails one of the run-time checks below.

## What's only tested

- The screen's words as a student reads them, and the file's text, are compared with a plain model on
  generated rows. That covers the counts at the top, the list of classes, the headings, "No marker
  after" and "Not in the rows", and scrolling to every reading.
- The cursor brings every item into sight, and the right stretch is underlined. Every character that
  can spell a sound is drawn.
- How sounds are typed and names are spelled. Pāṇini's rows give his classes their 41 traditional names.
- The group and the list of items are also compared with a model that tries every order and every
  removal. With 100 sounds and 200 classes, the built program opens the page Why within a second.
- The handout is compared with a plain model, and in the built program with the saved file. It's the
  same from any pane, cursor, selected class or size of screen, and is left whole if a write fails.
- Work reads back as it was saved, with any spellings.
- A start that fails for want of a terminal, or of room on the disk, creates no file.
- When saves happen, and that they don't overwrite someone else's changes. The tests include power
  cuts, a full disk, two copies of the program on one file, and a file that's removed or replaced.
  The built program's terminal is closed while its work is unsaved.

Positions, spellings and that a class isn't empty are checked at run time. If a key ever runs into
such a check, its edit is undone.
