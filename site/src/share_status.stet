// A printer's share of a page: how much is left, and whether it's holding them back.
import locale
import ../../src/shop_view { Share }
import ./alarm { Alarm }

// The server sends when a hold ends, even if that's past. So one counts until ShareStatus has heard
// that its end has come.
pub helper share_hold(share: Share?) {
  var lifted: Moment? = none

  // None unless the printer is being held back.
  pub live end: Moment? = if share?.held_until == @lifted { none } else { share?.held_until }

  pub fn lift(time: Moment) { @lifted = time }
}

// The alarm is only drawn during a hold, since the server runs its query every two seconds.
pub view ShareStatus(share: Share, hold: share_hold) {
  <p class="share muted" role="status">{describe(share, hold.end)}</p>
  if hold.end is some(end) {
    <Alarm key={end.ms()} time={end} on.ring={hold.lift(end)}/>
  }
}

fn describe(share: Share, hold_end: Moment?) -> Text {
  count = "Your share: {share.left} of {share.lines.with_noun("line", "lines")} left."
  if share.left > 0 { return count }
  end = hold_end else return "{count} For now, you may go beyond it."
  "{count} You can send again from {locale.moment_time(end, :medium)}, or once everyone has had theirs."
}
