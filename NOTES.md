# Notes

## Open questions about the spec
- **Does a name count if only one of its readings is the class?** Here it does, as Pāṇini's *haL*
  and *aṆ* do. The class is flagged, and every reading is shown.
- **May a marker be repeated?** The spec speaks only of repeated sounds, but Pāṇini uses *Ṇ* twice.
  So it may, and a name is read to each such marker after its sound, not just to the nearest.
- **What is the count of repeats?** Here it's each listing of a sound after its first, so a sound
  that's listed three times counts twice. Repeated markers aren't counted.
- **Which sounds intrude, when several stretches could be meant?** Those in the stretch that holds
  the whole class and the fewest other sounds. It starts at a sound of the class, and of equally
  good stretches the earliest is shown.
- **Are two names that are spelled alike one name?** With the sounds *h* and *ha*, both make *haL*.
  Here they're two names, each with only its own readings. They could be one name with all of them.
- **Should there be a limit on repeats?** There's none. Every reading is laid out and saved, and n
  copies each of a sound and its marker have n × n. With 50 of each a key takes 0.03 s, and with 200
  it takes over a second and the file has 6 MB. A limit would keep it quick, but refuse such rows.

## Rules that must always hold
1. A class gets a name only when the stretch holds exactly its sounds, and it gets every such name.
2. A marker never counts as a member, even if it's spelled like a sound.
3. When a name can be read in several ways, every reading is shown.
4. The sounds said to intrude are exactly those in the stretch that aren't in the class.
5. Moving a sound or a marker never loses, adds or reorders anything else.
6. The names and the count of repeats, on the screen and in the file, are those of the rows there.
7. My work comes back as I left it, and is never lost or overwritten without my being told.

## Other rules that a user would notice
- A class is a set of at least one sound. Its title is optional, and two classes may be alike.
  Its sounds are shown and saved in the order in which they were given, which doesn't affect its names.
- The list of classes cuts off names and intruders that don't fit. The class's own pane has them all.
  A spelling that's wider than the rows' pane is cut off there, and `e` shows all of it.
- Sounds after the last marker are in an open row. They're in no stretch, and that row stays last.
- Changing or removing a class takes no sound out of the rows. Respelling a sound changes only that
  copy, and no class.
- Capitals matter. How an accent was encoded doesn't, and invisible characters are dropped. A comma
  separates sounds, as a space does. A sign with no letter before it, such as the anusvāra, is spelled
  with a dotted circle (◌ं).
- `.r` and the like stand for accents only when they're typed. In a file they're spellings of their own,
  and a form that opens with one leaves it as it is.
- Typing `[K]` or `h*` makes a sound with that spelling. The rows show it in quotes, so that it can't
  pass for a marker or a repeat.
- A new marker is the first of Pāṇini's that's free. After those come Ṇ2, K2 and so on.
- In a name, a Sanskrit consonant in Latin letters takes an *a* (haL), and one in Devanagari loses its
  virāma (हल्).
- Undo goes back to when the program was started. A carry is one step, and a sound that's being
  carried is saved where it is.
- An edit is saved within a quarter of a second, before Ctrl-Z, and on the way out. Just looking
  doesn't touch the file.
- The abbreviations, intruders and count in a file are ignored when it's opened, and worked out again.
  A damaged file, or one with an unknown field, is refused and left alone. So is `--lesson` with a
  file that exists.
- If a save fails, the screen says so and it's tried again. A file that something else has changed is
  overwritten only after `W`. Work that's still unsaved at the end is printed, and the exit code is 1.
  Edited work counts as unsaved again if, by the end, its file has been removed or changed.
