// The composing stick, which shows a printer their unsent line, its worth and whether it's ready.
import icons { Icon }
import locale
import tab
import extra/sortable { Sortable }
import widgets/toasts
import ../../share/letters { Word }
import ../../share/readiness
import ../../share/scoring { Score }
import ../../share/setup { Setup }
import ../../share/spacing
import ../../src/press
import ../../src/shop_view { Share, ShopView }
import ./lines { MetalLine }
import ./placing
import ./unsent { Pick, unsent_line }

pub fn used_words(shop: ShopView) -> List<Word> {
  (shop.printed + shop.waiting).flat_map(line => line.words)
}

pub view Stick(shop: ShopView, unsent: unsent_line) {
  live words = unsent.words
  live used = used_words(shop)
  live spaces = placing.spaces_for(shop.setup, @words)
  live fits = spacing.justify(shop.setup, @words) is :fits(_)
  live score = scoring.score(@words, if @fits { @spaces } else { List<Int>() }, @used)
  live lines_waiting = shop.waiting.count(it => it.is_mine)
  live held_until = shop.share?.held_until
  var hold_ended: Moment? = none
  live is_held = @held_until is not none and @held_until != @hold_ended
  live obstacle = readiness.obstacle_to(shop.setup, shop.in_case, @lines_waiting, @is_held, @words)

  fn send() {
    points = @score.total()
    await unsent.send(points)
    toasts.show(
      "Your line is in the queue, for {points.with_noun("point", "points")}.",
      kind: :success,
    )
  }

  <section class="panel stick" aria-label="Your line">
    <header>
      <h2>"Your line"</h2>
      <small>"{shop.setup.line_width} units wide, with spaces of {space_range(shop.setup)}"</small>
    </header>
    <div class="tray">
      <MetalLine setup={shop.setup} words={@words} spaces={@spaces} in_case={copy shop.in_case}/>
    </div>
    <div class="row picked">
      <Sortable
        items={unsent.picks}
        id={pick => pick.id}
        name={pick => pick.word}
        label="The words in your line"
        flow={:across}
        class="picks"
        on.move={unsent.reorder(value)}
      >
        view row(pick) {
          <span class="pick-word" class.used={is_repeat(pick, unsent.picks, @used)}>
            {pick.word}
          </span>
          <button class="plain" aria-label="Take out {pick.word}" on.click={unsent.take_out(pick)}>
            <Icon name={icons.x}/>
          </button>
        }
      </Sortable>
      if not unsent.picks.is_empty() {
        <button class="ghost small end" on.click={unsent.clear()}>"Clear"</button>
      }
    </div>
    <footer>
      <div role="status">
        <p class="verdict" class.success={@obstacle is none}>
          {@obstacle else describe_fit(@spaces)}
        </p>
        <p class="worth muted">
          if not unsent.picks.is_empty() { {describe_score(@score)} }
        </p>
      </div>

      // Each line has a button of its own, or a lost answer to one would stop the next press.
      <button
        key={unsent.lines_set}
        class="primary"
        disabled={@obstacle is not none}
        on.click={await send()}
      >
        "Send to the press"
      </button>
    </footer>
    if shop.share is some(share) {
      <p class="share muted" role="status">{describe_share(share, @is_held)}</p>
    }
    if @is_held and @held_until is some(end) {
      <Alarm key={end.ms()} time={end} on.ring={@hold_ended = end}/>
    }
  </section>
}

// Draws nothing. The server says when it's time, since this device's clock may be wrong.
view Alarm(time: Moment, on.ring) {
  live has_come = Server.press.has_come(time)

  // Otherwise the answer could come two seconds late. A hidden tab asks when it's shown.
  task ask_when_due {
    run while tab.visible

    time_left = time - Clock.now()
    if time_left <= 0s { return }
    await sleep(time_left)
    Server.refresh()
  }

  task ring {
    run while @has_come == true

    on.ring()
  }
}

fn is_repeat(pick: Pick, picks: [Pick], used: [Word]) -> Bool {
  used.has(pick.word) or picks.first_where(other => other.word == pick.word)?.id != pick.id
}

pub fn space_range(setup: Setup) -> Text {
  (least, most) = (setup.min_space, setup.max_space)
  if least == most { "{least}" } else { "{least} to {most}" }
}

fn describe_share(share: Share, is_held: Bool) -> Text {
  count = "Your share: {share.left} of {share.lines.with_noun("line", "lines")} left."
  if share.left > 0 { return count }
  if is_held and share.held_until is some(end) {
    return "{count} You can send again from {locale.moment_time(end, :medium)}, or once everyone has had theirs."
  }

  "{count} For now, you may go beyond it."
}

fn describe_fit(spaces: [Int]) -> Text {
  if scoring.is_even(spaces) { "It fits, with even spaces of {spaces[0]}." } else { "It fits." }
}

fn describe_score(score: Score) -> Text {
  total = score.total().with_noun("point", "points")
  if score.for_spacing == 0 { return "{total} for words" }
  "{total}: {score.for_words} for words and {score.for_spacing} for even spacing"
}
