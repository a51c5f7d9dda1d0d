// Why a page or a match turns a move down, and what whoever made it is told.
import calls { CallError }
import ../share/letters { Letter }
import ../share/type_case { Shortage }

pub type Refusal =
  // These come from the page itself.
  | not_started
  | already_started
  | closed
  | share_used
  | allowance_used
  | unlisted(word: Text)
  | too_short(by: Int)
  | too_long(by: Int)
  | out_of_sorts(shortages: List<Shortage>)
  | worth(points: Int)
  | not_next
  | supply_fixed
  | still_held(letter: Letter, pieces: Int)
  // These come from the match.
  | other_page(latest: Int)
  | page_unfinished
  | page_count_fixed
  | match_over

pub fn explain(refusal: Refusal) -> CallError {
  reason: Text = match refusal {
    :not_started => "The game hasn't started yet."
    :already_started => "This page has started, so its setup can't change."
    :closed => "This page isn't taking any more lines."
    :share_used => "You've had your share of this page. You can send again once everyone has had theirs, or five minutes after the latest line."
    :allowance_used => "You have as many lines waiting as you may. Wait for one to be printed."
    :unlisted(word) => "“{word}” isn't on this shop's word list."
    :too_short(by) => "That line is {by.with_noun("unit", "units")} too short."
    :too_long(by) => "That line is {by.with_noun("unit", "units")} too long."
    :out_of_sorts(missing) => "Out of sorts! Your line needs {type_case.describe(missing)} than the case has now, so it took no letters."
    :worth(points) => "A word in your line has just been used, so the line is now worth {points.with_noun("point", "points")}. Send it again if you still want to."
    :not_next => "That line isn't next in the queue. It may have just been printed."
    :supply_fixed => "The case can only be changed while the page is taking lines."
    :still_held(letter, pieces) => "The queue holds {pieces.with_noun("piece", "pieces")} of {letters.name(letter)}, so its supply can't be less than {pieces}. Print from the queue first."
    :other_page(latest) => "That was meant for another page. This shop is at page {latest}."
    :page_unfinished => "This page has to be closed and printed first."
    :page_count_fixed => "The number of pages is fixed once the first has started."
    :match_over => "The match is over."
  }

  calls.invalid(reason)
}
