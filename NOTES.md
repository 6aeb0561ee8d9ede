# Notes

## Open questions about the spec
- **Should the warning of a changed file show over the help?** It can now appear with no key pressed,
  and the help covers most of it until that's closed. The work is kept at the end either way.

## Rules that must always hold
1. A class gets a name only when the stretch holds exactly its sounds, and it gets every such name.
2. A marker never counts as a member, even if it's spelled like a sound.
3. When a name can be read in several ways, every reading is shown.
4. The sounds said to intrude are exactly those in the stretch that aren't in the class.
5. Moving a sound or a marker never loses, adds or reorders anything else.
6. The names and the count of repeats, on the screen and in the file, are those of the rows there.
7. My work comes back as I left it, and is never lost or overwritten without my being told.
8. The page Why says that a repeat is needed exactly when no order without one names every class,
   and the group that it shows really forces one.
9. Removing any one item that the page lists takes the name from exactly the classes shown for it,
   so from none if it's spare.
10. Reading the page never changes my work.
11. The handout's counts, rows, names and readings are those of the rows at the moment when I press `h`.
12. The same work always gives the same handout, whatever the screen's size, the cursor or the
    selected class.
13. `h` never changes a file that has something other than a handout in it.
14. When I quit or close the window, work that I've edited is in its file, in a new one beside it, or
    printed.
15. A sound that's carried up or down to another row keeps its place, if that row is long enough.

## Other rules that a user would notice
- A name counts even if only one of its readings is the class, as Pāṇini's *haL* and *aṆ* do. The
  class is flagged, and every reading is shown.
- A marker may be repeated. A name is read to each such marker after its sound, not just the nearest.
- The count of repeats is each listing of a sound after its first, so a sound that's listed three
  times counts twice. Repeated markers aren't counted.
- The sounds that intrude are those in the stretch that holds the whole class and the fewest other
  sounds. It starts at a sound of the class, and of equally good stretches the earliest is shown.
- Names that are merely spelled alike are different names, each with only its own readings. The
  sounds *h* and *ha* both make *haL*.
- There's no limit on repeats. Every reading is laid out and saved, and n copies each of a sound and
  its marker have n × n, so hundreds of copies are slow. A changed file may then take over two seconds
  to be noticed.
- A class is a set of at least one sound. Its title is optional, and two classes may be alike.
  Its sounds are shown and saved in the order in which they were given, which doesn't affect its names.
- The list of classes cuts off names and intruders that don't fit. The class's own pane has them all.
  A spelling that's wider than the rows' pane is cut off there, and `e` shows all of it.
- Sounds after the last marker are in an open row. They're in no stretch, and that row stays last.
- Changing or removing a class takes no sound out of the rows. Respelling a sound changes only that
  copy, and no class.
- Capitals matter. How an accent was encoded doesn't, and invisible characters are dropped. A comma
  separates sounds, as a space does. A sign with no letter before it, such as the anusvāra, is spelled
  with a dotted circle (◌ं).
- `.r` and the like stand for accents only when they're typed. In a file they're spellings of their own,
  and a form that opens with one leaves it as it is.
- Typing `[K]` or `h*` makes a sound with that spelling. The rows show it in quotes, so that it can't
  pass for a marker or a repeat.
- A new marker is the first of Pāṇini's that's free. After those come Ṇ2, K2 and so on.
- In a name, a Sanskrit consonant in Latin letters takes an *a* (haL), and one in Devanagari loses its
  virāma (हल्).
- A key counts as Alt if it comes within 50 ms of Esc. It doesn't even clear the word of a handout.
- A sound that's carried up or down into a row that's too short becomes its last sound, and has that
  place for its next step. Up from the first row it stays put, and down from the last it goes to the
  very end, which begins a new row if that one is closed.
- Undo goes back to when the program was started. A carry is one step, and a sound that's being
  carried is saved where it is.
- An edit is saved within a quarter of a second, before Ctrl-Z, and on the way out. Just looking
  doesn't touch the file.
- The file has `forcing_classes`, the places in the list of the group below, and `spare`, each spare
  item's `row` and `place`. All count from 1, and both lists may be empty. With no classes, every
  marker and every copy of a repeated sound is spare.
- The abbreviations, intruders, count, `forcing_classes` and `spare` in a file may be missing. They're
  ignored when it's opened, and worked out again. A damaged file, or one with an unknown field, is
  refused and left alone. So is `--lesson` with a file that exists.
- A new file is created only once the program has the terminal.
- If a save fails, the screen says so and it's tried again. A file that something else has changed is
  overwritten only after `W`.
- Work that's still unsaved at the end, however that comes, goes to the first free name of
  `FILE.unsaved1`, `FILE.unsaved2` and so on. A folder or a link takes a name too. The last message gives
  that name and the reason. The work is printed only if that file can't be written either. In both cases
  the exit code is 1, unless a signal ended the program.
- Work counts as edited from its first change on, even if that's undone, or is a carry that's put back.
  From then on the program notices within two seconds, and again at the end, that its file has been
  removed or changed. A removed file is written again, and a changed one gets the warning with `W`.
- `y` opens the page Why from any pane, and puts down whatever is being carried, where it is. Esc or
  `y` closes it. All of it can be read at 80 by 24, by scrolling. With no classes it says only that
  there are none yet. Otherwise it has four parts:
  - **The saving** sets the sounds that the classes take, each listed in full, against the sounds
    (copies included) and the markers in the rows.
  - **Is a repeat needed?** depends on the classes alone. If none is, the order isn't given away.
    Otherwise it shows a group of classes that can't all be named without one, but can once any one
    is left out. Of several, it's the one whose last class is earliest in the list, then whose last
    but one is, and so on. They're cut down to sounds that still force a repeat, and don't without
    any one of them.
  - **The verdict** says how many classes have no name, if any. Otherwise it's "No order has fewer
    repeats" with none, or with one that's needed, "It can be done with no repeat" with some when
    none is needed, and "Fewer repeats may be possible" with two or more when one is needed.
  - **What each is for** lists every marker and every copy of a repeated sound, in the rows' order,
    with its row and place. Under each are the classes that have a name now, and would have none if
    it alone were removed, in their list's order. One that no class needs is spare, and if any is,
    the page says to remove them one at a time. Enter on an item closes the page with the cursor on
    it, in the rows.
- With 100 sounds and 200 classes, the page opens within a second, and doesn't slow a carry.
- `h`, from any pane, writes a handout beside the work's file, under that name with its ending, if any,
  changed to `.txt`. In a form it's a letter, and in the help and the page Why it does nothing.
  - It replaces a file only if that's empty, or its first line is a handout's line of counts, with any
    numbers. That line may end in CR LF. A link is followed only to such a file, and one that leads
    nowhere is refused. So is the work's own file. `h` never picks another name.
  - Until the next key, the screen says that it was written, or why it wasn't, with its name. A
    failure isn't tried again, and doesn't affect the exit code.
  - It's no step to undo. What's being carried is written where it is, and the carry goes on.
- The handout has three parts, with one blank line between them. An empty part is left out. No line is
  wrapped, and each ends with a line break.
  - **The counts** are as at the top of the screen, with commas between them.
  - **Each row** has its number, a full stop, and its items, spelled as in the rows' pane.
  - **Each class**, in the list's order, has its title, or else its sounds. Under it is a line for each
    reading of each name, in the saved file's order, as in `haL = h y`, with `(not this class)` if
    those aren't exactly its sounds. A class with no name has `no name for` and its sounds. A line
    break or another control character in a title is written as a space.
