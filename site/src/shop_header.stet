// A shop's name, and the things to do there besides playing.
import icons { Icon }
import router
import widgets/dialog
import widgets/menus
import ../../src/press
import ../../src/seats
import ../../src/shop_view { ShopView }
import ../../src/shops
import ./badges { PageBadge, StageBadge }
import ./how_to_play { HowToPlay }
import ./phrases
import ./roster { Roster }

type Popup = rules | printers

pub view ShopHeader(shop: ShopView) {
  var popup: Popup? = none

  <header class="row">
    <h1>{shop.title}</h1>
    <StageBadge stage={shop.stage}/>
    <PageBadge page={shop.page} page_count={shop.page_count}/>
    <div class="row end tools">
      if shop.stage is not :preparing {
        <button class="ghost" on.click={@popup = :printers}>
          <Icon name={icons.users}/>"Printers"
        </button>
        <button class="ghost" on.click={@popup = :rules}>
          <Icon name={icons.book_open}/>"How to play"
        </button>
      }
      <ShopMenu shop={shop}/>
    </div>
  </header>
  if @popup is some(shown) {
    title = if shown is :rules { "How to play" } else { "Printers" }
    <dialog.Dialog aria-label={title} on.close={@popup = none}>
      <div class="stack">
        <h2>{title}</h2>
        if shown is :rules { <HowToPlay/> } else { <Roster shop={shop}/> }
        <button class="end" on.click={@popup = none}>"Close"</button>
      </div>
    </dialog.Dialog>
  }
}

view ShopMenu(shop: ShopView) {
  fn call_time() {
    page = shop.page  // Another may have begun by the time that they answer.
    detail = "Nobody can set another line. The {phrases.page_noun(shop)} ends once the queue has been printed."
    if await dialog.confirm("Call time?", detail: detail, accept: "Call time") {
      await Server.press.call_time(shop.id, page)
    }
  }

  fn delete() {
    detail = "Its page and its scores go too, for everyone."
    if await dialog.confirm(
      "Delete this shop?",
      detail: detail,
      accept: "Delete",
      is_destructive: true,
    ) {
      await Server.shops.delete(shop.id)
      router.replace("/")
    }
  }

  fn leave() {
    detail = if shop.stage.lets_people_join() {
      "Your lines stay. You'll need the code to come back, and it works until the game is over."
    } else {
      "Your lines stay. The game is over, so you can't come back to see them."
    }

    if await dialog.confirm("Leave this shop?", detail: detail, accept: "Leave") {
      await Server.seats.leave(shop.id)
      router.replace("/")
    }
  }

  <menus.Menu class="ghost icon" aria-label="More">
    view label() { <Icon name={icons.ellipsis}/> }
    <menus.MenuLink href="/shops/{shop.id}/again">"Open a shop like this"</menus.MenuLink>
    if not shop.may_run {
      <menus.MenuItem on.click={await leave()}>"Leave this shop"</menus.MenuItem>
    } else if shop.stage is :playing {
      <menus.MenuItem on.click={await call_time()}>
        "End the {phrases.page_noun(shop)} early"
      </menus.MenuItem>
    } else if shop.stage is :preparing | :over {
      <menus.MenuItem on.click={await delete()}>"Delete this shop"</menus.MenuItem>
    }
  </menus.Menu>
}
