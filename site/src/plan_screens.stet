// The screens that open a shop, and change one before its match starts or in a break.
//
// Stet needs a <form> to be in the view that declares its draft and sends it. So each keeps its own
// tag, and they share what's around it and inside it. An unsaved plan is found again by the form's
// key and the name of its Autosave, so those mustn't change.
import drafts
import editing { Draft }
import router
import ../../share/plan { Plan }
import ../../src/shop_view
import ../../src/shops
import ./founding
import ./layout { Shell }
import ./plan_fields { PlanFields }

view NewShop() at "/new" in Shell { <OpeningForm first={founding.sample_plan(:print_shop)}/> }

view Rematch(id: Text) at "/shops/{id}/again" in Shell {
  live earlier = await Server.shops.plan_of(id)

  <OpeningForm first={@earlier}/>
}

view OpeningForm(first: Plan) {
  var draft = Draft<Plan>.blank().preset((edit blank) => blank.set(first))

  <PlanFrame
    title="Open a shop"
    note="This is ready to play as it is, and you can change any of it until the match starts."
  >
    <form
      edits={edit @draft}
      key={1}
      on.submit={
        id = await Server.shops.open(form)
        router.push("/shops/{id}")
      }
    >
      <drafts.Autosave name="plan"/>
      <PlanFields draft={edit @draft}/>
      <PlanButtons
        save_label="Open the shop"
        on.click={
          form.reset()
          router.push("/")
        }
      />
    </form>
  </PlanFrame>
}

view ChangePlan(id: Text) at "/shops/{id}/setup" in Shell {
  live saved = await Server.shops.plan_of(id)
  live shop = await Server.shop_view.get(id)
  live has_started = @shop.stage is not :preparing
  var draft = Draft.of(@saved)

  // A number that was typed before the start would stop the form, and its field is now locked.
  task restore_pages {
    run while @has_started and @draft.page_count.value() != @saved.page_count

    @draft.page_count.set(@saved.page_count)
  }

  <PlanFrame
    title="Change the setup"
    note={
      if @has_started {
        "Changes are for the pages to come, whose number is now fixed."
      } else {
        none
      }
    }
  >
    <form
      edits={edit @draft}
      key={id}
      on.submit={
        await Server.shops.change_plan(id, form)
        router.push("/shops/{id}")
      }
    >
      <drafts.Autosave name="plan"/>
      <PlanFields draft={edit @draft} has_started={@has_started}/>
      <PlanButtons
        save_label="Save"
        on.click={
          form.reset()
          router.push("/shops/{id}")
        }
      />
    </form>
  </PlanFrame>
}

view PlanFrame(title: Str, note: Str?, children: view()) {
  <title>{title}</title>
  <main class="flow plan">
    <hgroup>
      <h1>{title}</h1>
      if note is some(text) { <p>{text}</p> }
    </hgroup>
    children()
  </main>
}

// `on.click` goes to Cancel. It can't have a name of its own, since it has to reach `form`.
view PlanButtons(save_label: Str, ...button) {
  <footer>
    <button class="primary">{save_label}</button>
    <button type="button" ...>"Cancel"</button>
  </footer>
}
