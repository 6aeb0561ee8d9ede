# Notes

## Open questions about the spec
- **Does a name count if only one of its readings is the class?** Here it does, as Pāṇini's *haL*
  and *aṆ* do. The class is flagged, and every reading is shown.
- **May a marker be repeated?** The spec speaks only of repeated sounds, but Pāṇini uses *Ṇ* twice.
  So it may, and a name is read to each such marker after its sound, not just to the nearest.
- **What is the count of repeats?** Here it's each listing of a sound after its first, so a sound
  that's listed three times counts twice. Repeated markers aren't counted.
- **Which sounds intrude, when several stretches could be meant?** Those in the stretch that holds
  the whole class and the fewest other sounds. It starts at a sound of the class, and of equally
  good stretches the earliest is shown.

## Rules that must always hold
1. A class gets a name only when the stretch holds exactly its sounds, and it gets every such name.
2. A marker never counts as a member, even if it's spelled like a sound.
3. When a name can be read in several ways, every reading is shown.
4. The sounds said to intrude are exactly those in the stretch that aren't in the class.
5. Moving a sound or a marker never loses, adds or reorders anything else.
6. The names and the count of repeats, on the screen and in the file, are those of the rows there.
7. My work comes back as I left it, and is never lost or overwritten without my being told.
