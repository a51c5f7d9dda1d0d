// The first screen, which lists the shops that someone is in.
import icons { Icon }
import router
import ../../src/seats
import ../../src/shops { ListedShop }
import ./badges { PageBadge, StageBadge }
import ./how_to_play { HowToPlay }
import ./layout { Shell }
import ./phrases

view HomeScreen() at "/" in Shell {
  live my_shops = await Server.shops.mine()

  <main class="flow">
    <header>
      <h1>"Your shops"</h1>
      <JoinForm/>
      <a class="button primary" href="/new"><Icon name={icons.plus}/>"Open a shop"</a>
    </header>
    if @my_shops.is_empty() {
      <div class="empty">
        <p>"You aren't in any shop yet."</p>
        <p>"Open one to host a game, or join a friend's with their code."</p>
      </div>
    }
    <ul class="shops">
      for shop in @my_shops { <ShopCard shop={shop}/> }
    </ul>
    <section><h2>"How to play"</h2><HowToPlay/></section>
  </main>
}

view JoinForm() {
  <form
    class="row"
    key={1}
    on.submit={
      id = await Server.seats.join(form)
      router.push("/shops/{id}")
    }
  >
    <div>
      <input
        name="code"
        aria-label="Invitation code"
        placeholder="Invitation code"
        autocomplete="off"
        autocapitalize="characters"
        required
      />
    </div>
    <button>"Join a shop"</button>
  </form>
}

view ShopCard(shop: ListedShop) {
  <li>
    <a class="card" href="/shops/{shop.id}">
      <h2>{shop.title}</h2>
      <p class="row">
        <StageBadge stage={shop.stage}/>
        <PageBadge page={shop.page} page_count={shop.page_count}/>
        if shop.is_host and shop.lines_waiting > 0 {
          <span class="badge danger">
            "{shop.lines_waiting.with_noun("line", "lines")} for you to print"
          </span>
        }
      </p>
      <p class="news">{news(shop)}</p>
      <small class="muted">{company(shop)}</small>
    </a>
  </li>
}

fn news(shop: ListedShop) -> Text {
  points = shop.printers.first_where(printer => printer.is_me)?.points else 0
  total = "You have {points.with_noun("point", "points")}."
  match shop.stage {
    :preparing => {
      pages = if shop.page_count == 1 { "A page" } else { "{shop.page_count} pages" }
      "{pages} of {shop.page_length.with_noun("line", "lines")}"
    }
    :playing | :last_call => "{shop.lines_printed} of {shop.page_length} lines printed. {total}"
    :on_break => "{phrases.page_outcome(shop.printers, shop.page)}. {total}"
    :over => "{phrases.match_outcome(shop.printers)}. {total}"
  }
}

fn company(shop: ListedShop) -> Text {
  host = if shop.is_host {
    "you"
  } else {
    shop.printers.first_where(it => it.is_host)?.name else ""
  }

  "Hosted by {host} · {shop.printers.count(it => not it.has_left).with_noun("printer", "printers")}"
}
