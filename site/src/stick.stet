// The composing stick, which shows a printer their unsent line, its worth and whether it's ready.
import icons { Icon }
import extra/sortable { Sortable }
import widgets/toasts
import ../../share/letters { Word }
import ../../share/readiness
import ../../share/scoring { Score }
import ../../share/spacing
import ../../src/shop_view { ShopView }
import ./lines { MetalLine }
import ./page_lines
import ./phrases
import ./placing
import ./share_status { ShareStatus, share_hold }
import ./unsent { Pick, unsent_line }

pub view Stick(shop: ShopView, unsent: unsent_line) {
  live words = unsent.words
  live used = page_lines.used_words(shop)
  live spaces = placing.spaces_for(shop.setup, @words)
  live fits = spacing.justify(shop.setup, @words) is :fits(_)
  live score = scoring.score(@words, if @fits { @spaces } else { List<Int>() }, @used)
  live lines_waiting = shop.waiting.count(it => it.is_mine)
  live hold = share_hold(shop.share)
  live is_held = @hold.end is not none
  live obstacle = readiness.obstacle_to(shop.setup, shop.in_case, @lines_waiting, @is_held, @words)

  fn send() {
    points = @score.total()
    await unsent.send(points)
    toasts.show(
      "Your line is in the queue, for {points.with_noun("point", "points")}.",
      kind: :success,
    )
  }

  <section class="panel stick" aria-label="Your line">
    <header>
      <h2>"Your line"</h2>
      <small>
        "{shop.setup.line_width} units wide, with spaces of {phrases.space_range(shop.setup)}"
      </small>
    </header>
    <div class="tray">
      <MetalLine setup={shop.setup} words={@words} spaces={@spaces} in_case={copy shop.in_case}/>
    </div>
    <div class="row picked">
      <Sortable
        items={unsent.picks}
        id={pick => pick.id}
        name={pick => pick.word}
        label="The words in your line"
        flow={:across}
        class="picks"
        on.move={unsent.reorder(value)}
      >
        view row(pick) {
          <span class="pick-word" class.used={is_repeat(pick, unsent.picks, @used)}>
            {pick.word}
          </span>
          <button class="plain" aria-label="Take out {pick.word}" on.click={unsent.take_out(pick)}>
            <Icon name={icons.x}/>
          </button>
        }
      </Sortable>
      if not unsent.picks.is_empty() {
        <button class="ghost small end" on.click={unsent.clear()}>"Clear"</button>
      }
    </div>
    <footer>
      <div role="status">
        <p class="verdict" class.success={@obstacle is none}>
          {@obstacle else describe_fit(@spaces)}
        </p>
        <p class="worth muted">
          if not unsent.picks.is_empty() { {describe_score(@score)} }
        </p>
      </div>

      // Each line has a button of its own, or a lost answer to one would stop the next press.
      <button
        key={unsent.lines_set}
        class="primary"
        disabled={@obstacle is not none}
        on.click={await send()}
      >
        "Send to the press"
      </button>
    </footer>
    if shop.share is some(share) { <ShareStatus share={share} hold={@hold}/> }
  </section>
}

fn is_repeat(pick: Pick, picks: [Pick], used: [Word]) -> Bool {
  used.has(pick.word) or picks.first_where(other => other.word == pick.word)?.id != pick.id
}

fn describe_fit(spaces: [Int]) -> Text {
  if scoring.is_even(spaces) { "It fits, with even spaces of {spaces[0]}." } else { "It fits." }
}

fn describe_score(score: Score) -> Text {
  total = score.total().with_noun("point", "points")
  if score.for_spacing == 0 { return "{total} for words" }
  "{total}: {score.for_words} for words and {score.for_spacing} for even spacing"
}
