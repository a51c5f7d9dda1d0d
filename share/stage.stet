// How far a match or a page has got. At the last call a page takes no more lines, but some are
// still to be printed. Only a match has breaks.
pub table Stage | label: Str {
  preparing     | "Getting ready"
  playing       | "In play"
  last_call     | "Printing the last lines"
  on_break      | "Between pages"
  over          | "Finished"
}

pub fn Stage.lets_people_join(self) -> Bool { self is not :over }
