// Sizes that the proofs need, to show that the lists and positions which they build can exist. They
// aren't limits on a student's work: each is proved of the real data, and none is checked at run
// time.

// The most items that a Stet list can hold. A list in a lemma may be longer unless it says so.
pub const max_list_size = 1 << 48

// The largest Size, which is the type of a position.
pub const max_position = 1 << 56

// A proof makes two items of each sound, and those have to fit in a list. The sounds come from a
// Set, which holds fewer than 2^32, so any bound from there to half of `max_list_size` would do.
pub const max_sounds = 1 << 40
