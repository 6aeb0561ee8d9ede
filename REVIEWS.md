# Reviews

Since these reviews, cases 1 and 2 of the first have been mended, and so have cases 1, 2 and 4 of the
second, with the link and the named pipe of its case 6.

## 2027-01-08, of 5e65e9f

**No bug found.** All of this was tried in the built program, at 80 by 24:
- 150 random runs of 70 actions, with clicks, each typed both at once and key by key. The handout, the
  count of repeats, the spare items and whether a repeat is needed agreed with a separate brute-force model.
- Devanagari, IPA, joiners, lone signs, pasted lines, sounds spelled like markers, and odd titles.
- Twenty odd file names. Files that are empty, cut short, linked, replaced or removed, a folder that
  goes and comes back, two copies on one file, and a terminal that's closed just after an edit.
- Fifteen works of 100 sounds and 200 classes. The page Why opened within 0.3 s in each.

### For the owner to decide
These follow from what NOTES.md says, but could hurt a user. The worst is first.

1. **`h` destroys a `.txt` file that was never a handout.** Put an essay in `mine.txt`, open `mine.json`
   and press `h`. The essay is gone, and the screen says only "Handout written to mine.txt". If `mine.txt`
   is a link to `thesis.tex`, that's replaced. So is saved work in `mine.txt` that has one stray comma,
   though README.md says that `h` never replaces saved work. Should it replace only what looks like a handout?
2. **Work can go with no word if something else removes or replaces its file.** The screen says nothing
   until the next edit. Press `m`, copy another file over `mine.json`, and close the terminal's window:
   the work is lost, and no warning was seen. Or press `m` and `u`, remove the file, and press `q`: the
   exit code is 0 and nothing is printed, as work that ends as it began doesn't count as edited. Should
   the screen warn as soon as the file changes, and unsaved work go to a second file?
3. **Names that are spelled alike aren't flagged.** With the rows `ha u h [L]` and the classes `h` and
   `ha u h`, both are ticked as *haL*, and the handout has `haL = h` and `haL = ha u h`, with no warning.
   ह and ह् do the same with हल्. To someone reading the paper, that's one name with two readings.
4. **The help and the page Why get in the way of "Not saved: something else changed the file. W
   overwrites it."** The help covers all of that warning but "rename it.". Under the page Why it can be
   read, but `W` does nothing there, and the hints that say how to close the page are hidden.
5. **Holding `r` down is slow.** Adding 100 copies each of a sound and its marker took 3 s in all, and
   200 of each took 36 s and made a file of 6 MB. It opened again in 0.7 s.

## 2027-01-08, of f0d53db

**No bug found.** This review looked where the one above didn't, in the built program, mostly under tmux:
- The terminal: resizing down to 1 by 1, Ctrl-Z with `bg`, `fg` and `kill`, pipes in and out, no colour,
  terminals' replies, Alt keys, pastes in and out of forms, the mouse behind a form, and escape codes in titles.
- 150 random runs of 60 actions. Undoing all of each gave the first work, and redoing all gave the last.
- Files edited by hand: a byte-order mark, CRLF, a field or the whole work twice, and work inside other JSON.
- Saves that meet a held lock, a limit on file size or a named pipe, and 40 `kill -9`s timed to hit a save.
  The file was always whole after a kill. Pāṇini's work, printed after a failed save, opened again.
- Opening, carrying and entering a class in seven works of 100 sounds and 200 classes, and scrolling to
  the last of 25,600 readings.

Not tried: a file or folder that the user may not write, since the review ran as root.

### For the owner to decide
The five cases above still stand, as the code hasn't changed. These are new, and the worst is first.

1. **Unsaved work is printed at such length that its rows can be lost.** With 100 sounds and 200 classes,
   copy another file over `mine.json`, and press `m` and `q`. About 4,000 lines are printed, with the rows
   near the top. tmux keeps 2,000 by default, so the rows were gone. Pāṇini's lesson prints 920. `q` doesn't
   ask first, and the program won't run with its output piped. Should it print just the rows and classes?
2. **An Alt key in a form throws away what was typed, and then edits the rows.** Press `c`, type `k kh`,
   and press Alt-x. The form closes, the sound at the cursor is removed, and that's saved. Alt-Backspace,
   the usual way to delete a word, closes it too, and the letters typed next are commands. `u` undoes those
   edits, but doesn't bring back the typing. Should a form ignore Alt?
3. **The list of classes can hide that a name has two readings.** With the rows
   `b a [Ṇ] [K] [Ṅ] [C] [Ṭ] [M] c [M]`, the class `a b` has `baṆ baK baṄ baC baṬ…` and no "(2 ways)" for *baM*.
   Its own pane does show that name first, with both readings.
4. **A carried sound drifts right when it goes down.** With the rows `a i u [Ṇ] ṛ ḷ e [K]`, pick up a and
   press ↓. It lands second, in `ṛ a ḷ e`, where the cursor alone would be first. ↑ then gives `i a u`.
5. **With hundreds of copies, the page Why misses its second.** List 100 sounds twice, each time with a
   `[K]` after every sound, and select a class of all 100, among 200 classes. The page took 1.6 s, each
   step of a carry about 1 s, and the file had 24 MB. The other six works carried 30 steps within a second.
6. **Three cases that take some contriving.**
   - If `mine.txt` is a link to `mine.json`, and that has been removed, `h` writes the handout to `mine.json`.
   - If edited work's file is replaced by a named pipe, `q` hangs, and the work isn't printed.
   - A title in a file may begin with spaces, so `"  aK = i"` passes in the handout for a reading of the
     class above it.
