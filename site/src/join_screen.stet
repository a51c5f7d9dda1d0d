// Where an invitation's link leads. Following it doesn't join, since that shows one's name to the
// shop.
import router
import ../../src/seats
import ./how_to_play { HowToPlay }
import ./layout { Shell }
import ./shop_header { StageBadge }

view JoinScreen(code: Text) at "/join/{code}" in Shell {
  live invitation = await Server.seats.invitation(code)

  <title>"Join a shop"</title>
  <main class="flow">
    <header>
      <hgroup>
        <h1>"You're invited to {@invitation.title}"</h1>
        <p><StageBadge stage={@invitation.stage}/></p>
      </hgroup>
      <button
        class="primary"
        on.click={
          id = await Server.seats.join(code)
          router.replace("/shops/{id}")
        }
      >
        "Join this shop"
      </button>
    </header>
    <section><h2>"How to play"</h2><HowToPlay/></section>
  </main>
}
