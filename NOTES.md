# Notes

## Rules that must always hold
1. A class gets a name only when the stretch holds exactly its sounds, and it gets every such name.
2. A marker never counts as a member, even if it's spelled like a sound.
3. When a name can be read in several ways, every reading is shown.
4. The sounds said to intrude are exactly those in the stretch that aren't in the class.
5. Moving a sound or a marker never loses, adds or reorders anything else. A sound that's carried up or
   down to another row keeps its place, if that row is long enough.
6. The counts, names and readings, on the screen, in the file and in the handout, are those of the rows
   there.
7. My work comes back as I left it, and is never lost or overwritten without my being told. When I quit
   or close the window, work that I've edited is in its file, in a new one beside it, or printed.
8. The page Why says that a repeat is needed exactly when no order without one names every class,
   and the group that it shows really forces one.
9. Removing any one item that the page lists takes the name from exactly the classes shown for it,
   so from none if it's spare.
10. Reading the page never changes my work.
11. The handout is of my work at the moment when I press `h`. The same work always gives the same
    handout, whatever the screen's size, the cursor or the selected class.
12. `h` never changes a file that has something other than a handout in it.

## Other rules that a user would notice
These are the ones that neither SPEC.md nor README.md gives.

### Classes and names
- A class is a set of at least one sound. Its title is optional, and two classes may be alike.
  Its sounds are shown and saved in the order in which they were given, which doesn't affect its names.
- A name counts even if only one of its readings is the class, as Pāṇini's *haL* and *aṆ* do. The list
  of classes flags it, as in "(2 ways)".
- A marker may be repeated. A name is read to each such marker after its sound, not just the nearest.
- In a name, a Sanskrit consonant in Latin letters takes an *a* (haL), and one in Devanagari loses its
  virāma (हल्).
- The stretch that's shown for a class with no name starts at a sound of the class. Of those with
  equally few intruders, it's the earliest.
- The count of repeats is each listing of a sound after its first, so a sound that's listed three
  times counts twice. Repeated markers aren't counted.

### Spelling
- Capitals matter. How an accent was encoded doesn't, and invisible characters are dropped. A comma
  separates sounds, as a space does. A sign with no letter before it, such as the anusvāra, is spelled
  with a dotted circle (◌ं).
- `.r` and the like stand for accents only when they're typed. In a file they're spellings of their own,
  and a form that opens with one leaves it as it is.
- Typing `[K]` or `h*` makes a sound with that spelling. The rows show it in quotes.

### Editing
- Sounds after the last marker are in an open row. They're in no stretch, and that row stays last.
- A new marker is the first of Pāṇini's that's free. After those come Ṇ2, K2 and so on.
- A sound that's carried into a row that's too short has its new place for its next step. Up from the
  first row it stays put, and down from the last it goes to the very end, which begins a new row if that
  one is closed.
- Another edit ends a carry, and so does opening the page Why. The item is put down where it is.
- Undo goes back to when the program was started, and a carry is one step.

### The file
- A new file is created only once the program has the terminal.
- An edit is saved within a quarter of a second, before Ctrl-Z, and on the way out. A sound that's being
  carried is saved where it is. Just looking doesn't touch the file.
- If a save fails, the screen says so and it's tried again.
- A carry that's moved and then put back counts as an edit. From the first edit on, a removed or changed
  file is noticed within two seconds, and again at the end.
- Unsaved work takes the first free name of `FILE.unsaved1`, `FILE.unsaved2` and so on. A folder or a
  link takes a name too. The last message gives that name and the reason. Whether the work goes there or
  is printed, the exit code is 1, unless a signal ended the program.
- In the file, `forcing_classes` has the positions in the list of the page Why's group, and `spare` has
  each spare item's `row` and `place`. All count from 1, and both lists may be empty. With no classes,
  every marker and every copy of a repeated sound is spare.
- The abbreviations, intruders, count, `forcing_classes` and `spare` in a file may be missing. They're
  ignored when it's opened, and worked out again. A damaged file, or one with an unknown field, is
  refused and left alone. So is `--lesson` with a file that exists.

### The page Why
It opens from any pane, and all of it can be read at 80 by 24, by scrolling. With no classes it says
only that there are none yet. With 100 sounds and 200 classes, it doesn't slow a carry.
- **The saving** sets the sounds that the classes take, each listed in full, against the sounds
  (copies included) and the markers in the rows.
- **Is a repeat needed?** doesn't give the order away if none is. Of several groups that force one, it
  shows the one whose last class is earliest in the list, then whose last but one is, and so on.
- **The verdict** says how many classes have no name, if any. Otherwise it's "No order has fewer
  repeats" with none, or with one that's needed, "It can be done with no repeat" with some when
  none is needed, and "Fewer repeats may be possible" with two or more when one is needed.
- **What each is for** gives each item's row and place, and the classes that need it, in their list's
  order. If any item is spare, it says to remove them one at a time.

### The handout
- `h` works from any pane. In a form it's a letter, and in the help and the page Why it does nothing.
  It's no step to undo. What's being carried is written where it is, and the carry goes on.
- Its name is that of the work's file, with the ending, if any, changed to `.txt`. If that's the work's
  own file, it's refused. `h` never picks another name.
- An earlier handout's line of counts may have any numbers, and may end in CR LF. A link is followed to
  such a file, or to an empty one.
- Until the next key without Alt, the screen says that it was written, or why it wasn't, with its name.
  A failure isn't tried again, and doesn't affect the exit code.
- It has three parts, with one blank line between them. An empty part is left out. No line is
  wrapped, and each ends with a line break.
  - **The counts** are as at the top of the screen, with commas between them.
  - **Each row** has its number, a full stop, and its items.
  - **Each class**, in the list's order, has its title, or else its sounds. Under it is a line for each
    reading of each name, in the saved file's order, as in `haL = h y`. A line break or another control
    character in a title is written as a space.
