// A shop, as its host and its printers see it.
import viewport
import widgets/tooltips
import ../../src/shop_view { ShopView }
import ./announcer { Announcer }
import ./between_pages { BetweenPages }
import ./case_panel { CasePanel, Shortages }
import ./layout { Shell }
import ./lobby { Lobby }
import ./phrases
import ./queue_panel { NextPrint, QueuePanel }
import ./results { Results }
import ./sheet { Sheets }
import ./shop_header { ShopHeader }
import ./standings_panel { StandingsPanel }
import ./stick { Stick }
import ./unsent { unsent_line }
import ./word_panel { WordPanel }

view ShopScreen(id: Text) at "/shops/{id}" in Shell {
  live shop = await Server.shop_view.get(id)

  <Announcer shop={@shop}/>
  <title>{@shop.title}</title>
  <main class="shop">
    <ShopHeader shop={@shop}/>
    match @shop.stage {
      :preparing => <Lobby shop={@shop}/>
      :playing | :last_call => <Floor key={@shop.page} shop={@shop}/>
      :on_break => <BetweenPages shop={@shop}/>
      :over => <Results shop={@shop}/>
    }
  </main>
  <tooltips.Tooltips/>
}

// A page that's under way.
view Floor(shop: ShopView) {
  live unsent = unsent_line(shop)
  live unsent_words = if shop.stage is :playing { @unsent.words } else { [] }

  // At this width style.css has one column, in which the case and the queue are below the words.
  live is_narrow = viewport.width < 960

  <div class="floor">
    <div class="bench">
      if shop.stage is :playing {
        <Stick shop={shop} unsent={@unsent}/>
        if @is_narrow { <AtHand shop={shop}/> }
        <WordPanel
          shop={shop}
          unsent_words={@unsent_words}
          on.pick={@unsent.add(value)}
          on.take_back={@unsent.take_out_last()}
        />
      } else {
        <p class="alert">
          "No more lines can be set. The {phrases.page_noun(shop)} ends when the queue has been printed."
        </p>
        if @is_narrow { <AtHand shop={shop}/> }
      }
      <Sheets shop={shop}/>
    </div>
    <div class="wall">
      <CasePanel shop={shop} unsent_words={@unsent_words} has_shortages={not @is_narrow}/>
      <QueuePanel shop={shop} has_button={not @is_narrow}/>
      <StandingsPanel shop={shop}/>
    </div>
  </div>
}

// What a printer has to watch of the case and the queue, for when those are out of sight.
view AtHand(shop: ShopView) {
  <div class="panel at-hand"><Shortages shop={shop}/><NextPrint shop={shop}/></div>
}
