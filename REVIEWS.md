# Reviews

## 2027-01-08, of 5e65e9f

**No bug found.** All of this was tried in the built program, at 80 by 24:
- 150 random runs of 70 actions, with clicks, each typed both at once and key by key. The handout, the
  count of repeats, the spare items and whether a repeat is needed agreed with a separate brute-force model.
- Devanagari, IPA, joiners, lone signs, pasted lines, sounds spelled like markers, and odd titles.
- Twenty odd file names. Files that are empty, cut short, linked, replaced or removed, a folder that
  goes and comes back, two copies on one file, and a terminal that's closed just after an edit.
- Fifteen works of 100 sounds and 200 classes. The page Why opened within 0.3 s in each.

### For the owner to decide
These follow from what NOTES.md says, but could hurt a user. The worst is first.

1. **`h` destroys a `.txt` file that was never a handout.** Put an essay in `mine.txt`, open `mine.json`
   and press `h`. The essay is gone, and the screen says only "Handout written to mine.txt". If `mine.txt`
   is a link to `thesis.tex`, that's replaced. So is saved work in `mine.txt` that has one stray comma,
   though README.md says that `h` never replaces saved work. Should it replace only what looks like a handout?
2. **Work can go with no word if something else removes or replaces its file.** The screen says nothing
   until the next edit. Press `m`, copy another file over `mine.json`, and close the terminal's window:
   the work is lost, and no warning was seen. Or press `m` and `u`, remove the file, and press `q`: the
   exit code is 0 and nothing is printed, as work that ends as it began doesn't count as edited. Should
   the screen warn as soon as the file changes, and unsaved work go to a second file?
3. **Names that are spelled alike aren't flagged.** With the rows `ha u h [L]` and the classes `h` and
   `ha u h`, both are ticked as *haL*, and the handout has `haL = h` and `haL = ha u h`, with no warning.
   ह and ह् do the same with हल्. To someone reading the paper, that's one name with two readings.
4. **The help and the page Why get in the way of "Not saved: something else changed the file. W
   overwrites it."** The help covers all of that warning but "rename it.". Under the page Why it can be
   read, but `W` does nothing there, and the hints that say how to close the page are hidden.
5. **Holding `r` down is slow.** Adding 100 copies each of a sound and its marker took 3 s in all, and
   200 of each took 36 s and made a file of 6 MB. It opened again in 0.7 s.
