// How long a match waits for someone, so that it can go on without them.

// When anyone in the shop may print a line that was accepted at `set_at`. If it's still the page's
// latest then, nobody is held to their share either.
pub fn ends_at(set_at: Moment) -> Moment { set_at + 5m }
