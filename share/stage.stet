// How far a game has got. At the last call it takes no more lines, but some are still to be
// printed.
pub table Stage | label: Str {
  preparing     | "Getting ready"
  playing       | "In play"
  last_call     | "Printing the last lines"
  over          | "Finished"
}

pub fn Stage.lets_people_join(self) -> Bool { self is not :over }
