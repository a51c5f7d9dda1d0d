// How long a line waits for its host, so that a game can go on without them.

// When anyone in the shop may print a line that was accepted at `set_at`.
pub fn ends_at(set_at: Moment) -> Moment { set_at + 5m }
