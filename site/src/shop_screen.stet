// A shop, as its host and its printers see it.
import storage
import widgets/toasts
import widgets/tooltips
import ../../share/letters { Word }
import ../../src/shop_view { ShopView }
import ./case_panel { CasePanel }
import ./layout { Shell }
import ./lobby { Lobby }
import ./queue_panel { QueuePanel }
import ./results { Results }
import ./sheet { Sheet }
import ./shop_header { ShopHeader }
import ./standings_panel { StandingsPanel }
import ./stick { Pick, Stick }
import ./unsent { UnsentLine }
import ./word_panel { WordPanel }

view ShopScreen(id: Text) at "/shops/{id}" in Shell {
  live shop = await Server.shop_view.get(id)
  var lines_announced = @shop.printed.size

  // The page may be scrolled out of sight, so a printer is told when their line reaches it.
  task announce {
    restart on @shop.printed.size

    for line in @shop.printed {
      if not line.is_mine or line.number <= @lines_announced { continue }
      toasts.show(
        "Line {line.number} is printed, and you've banked {line.score.total()}.",
        kind: :success,
      )
    }

    @lines_announced = @shop.printed.size
  }

  <title>{@shop.title}</title>
  <main class="shop">
    <ShopHeader shop={@shop}/>
    match @shop.stage {
      :preparing => <Lobby shop={@shop}/>
      :playing | :last_call => <Floor shop={@shop}/>
      :over => <Results shop={@shop}/>
    }
  </main>
  <tooltips.Tooltips/>
}

// A game that's under way.
view Floor(shop: ShopView) {
  live kept = storage.slot("line {shop.id}", UnsentLine {}, area: :session)
  var picks = @kept.value.to_picks(shop)
  var next_id = @picks.size
  live line = if shop.stage is :playing { @picks.map(pick => pick.word) } else { [] }

  task keep {
    restart on @picks

    @kept.set(UnsentLine.of(shop, @picks))
  }

  fn add(word: Word) {
    @picks.push(Pick { id: @next_id, word })
    @next_id += 1
  }

  <div class="floor">
    <div class="bench">
      if shop.stage is :playing {
        <Stick shop={shop} picks={edit @picks}/>
        <WordPanel shop={shop} line={@line} on.pick={add(value)} on.take_back={_ = @picks.pop()}/>
      } else {
        <p class="alert">
          "No more lines can be set. The game ends when the queue has been printed."
        </p>
      }
      <Sheet shop={shop}/>
    </div>
    <div class="wall">
      <CasePanel shop={shop} line={@line}/>
      <QueuePanel shop={shop}/>
      <StandingsPanel shop={shop}/>
    </div>
  </div>
}
