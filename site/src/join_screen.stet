// Where an invitation's link leads. Following it doesn't join, since that shows one's name to the
// shop.
import router
import ../../src/seats
import ./badges { StageBadge }
import ./how_to_play { HowToPlay }
import ./layout { Shell }

view JoinScreen(code: Text) at "/join/{code}" in Shell {
  live invitation = await Server.seats.invitation(code)

  <title>"Join a shop"</title>
  <main class="flow">
    <header>
      <hgroup>
        <h1>"You're invited to {@invitation.title}"</h1>
        <p><StageBadge stage={@invitation.stage}/></p>
      </hgroup>
      if @invitation.stage.lets_people_join() {
        <button
          class="primary"
          on.click={
            id = await Server.seats.join(code)
            router.replace("/shops/{id}")
          }
        >
          "Join this shop"
        </button>
      } else {
        <p>"It's too late to join. If you played, it's in " <a href="/">"your shops"</a> "."</p>
      }
    </header>
    <section><h2>"How to play"</h2><HowToPlay/></section>
  </main>
}
