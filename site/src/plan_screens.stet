// The screens that open a shop, and change one before its match starts or in a break.
import drafts
import editing { Draft }
import router
import ../../share/plan { Plan }
import ../../src/shop_view
import ../../src/shops
import ./founding
import ./layout { Shell }
import ./plan_fields { PlanFields }

view NewShop() at "/new" in Shell { <OpeningForm first={founding.sample_plan(:print_shop)}/> }

view Rematch(id: Text) at "/shops/{id}/again" in Shell {
  live earlier = await Server.shops.plan_of(id)

  <OpeningForm first={@earlier}/>
}

view OpeningForm(first: Plan) {
  var draft = Draft<Plan>.blank().preset((edit blank) => blank.set(first))

  <title>"Open a shop"</title>
  <main class="flow plan">
    <hgroup>
      <h1>"Open a shop"</h1>
      <p>"This is ready to play as it is, and you can change any of it until the match starts."</p>
    </hgroup>
    <form
      edits={edit @draft}
      key={1}
      on.submit={
        id = await Server.shops.open(form)
        router.push("/shops/{id}")
      }
    >
      <drafts.Autosave name="plan"/>
      <PlanFields draft={edit @draft}/>
      <footer>
        <button class="primary">"Open the shop"</button>
        <button
          type="button"
          on.click={
            form.reset()
            router.push("/")
          }
        >
          "Cancel"
        </button>
      </footer>
    </form>
  </main>
}

view ChangePlan(id: Text) at "/shops/{id}/setup" in Shell {
  live saved = await Server.shops.plan_of(id)
  live shop = await Server.shop_view.get(id)
  live has_started = @shop.stage is not :preparing
  var draft = Draft.of(@saved)

  // A number that was typed before the start would stop the form, and its field is now locked.
  task restore_pages {
    run while @has_started and @draft.page_count.value() != @saved.page_count

    @draft.page_count.set(@saved.page_count)
  }

  <title>"Change the setup"</title>
  <main class="flow plan">
    <hgroup>
      <h1>"Change the setup"</h1>
      if @has_started {
        <p>"Changes are for the pages to come, whose number is now fixed."</p>
      }
    </hgroup>
    <form
      edits={edit @draft}
      key={id}
      on.submit={
        await Server.shops.change_plan(id, form)
        router.push("/shops/{id}")
      }
    >
      <drafts.Autosave name="plan"/>
      <PlanFields draft={edit @draft} has_started={@has_started}/>
      <footer>
        <button class="primary">"Save"</button>
        <button
          type="button"
          on.click={
            form.reset()
            router.push("/shops/{id}")
          }
        >
          "Cancel"
        </button>
      </footer>
    </form>
  </main>
}
