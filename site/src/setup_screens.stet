// The screens where an organizer starts a group order, and edits one.
import calls
import editing { Draft }
import router
import widgets/dialog
import ../../share/details { Details }
import ../../src/runs
import ../../src/setup { Contents }
import ./details_fields { DetailsFields }
import ./layout { Shell }
import ./shirt { artwork_of }
import ./sizes_field { usual_sizes }
import ./surcharge_fields { match_sizes }

view StartScreen() at "/new" in Shell {
  live may_start = await Server.setup.may_start()
  var draft = Draft<Details>.blank().preset((edit new) => {
    new.sizes.set(usual_sizes)
    match_sizes(edit new)
  })

  <title>"Start a group order"</title>
  <h1>"Start a group order"</h1>
  if not @may_start {
    <p class="alert">"Only an organizer can start a group order. An admin can make you one."</p>
    return
  }
  <form
    class="setup"
    edits={edit @draft}
    key={1}
    on.submit={
      id = await Server.setup.start(form)
      router.push("/shirts/{id}")
    }
  >
    <DetailsFields draft={edit @draft}/>
    <footer>
      <button class="primary">"Open for orders"</button>
      <button type="button" on.click={router.push("/")}>"Cancel"</button>
    </footer>
  </form>
}

view EditScreen(id: Text) at "/shirts/{id}/edit" in Shell {
  live saved = await Server.setup.to_edit(id)
  live run = await Server.runs.one(id)
  live deletion =
    calls.deciding_on(Contents { details: @saved, artwork_version: @run.artwork_version })
  var draft = Draft.of(@saved).preset((edit new) => match_sizes(edit new))

  // A closing locks the prices and sizes, so nobody could correct what had been typed in them.
  task restore_locked {
    run while @run.stage is not :open
    restart on @saved

    @draft.quote.set(@saved.quote)
    @draft.sizes.set(@saved.sizes)
  }

  action delete() {
    skip if running

    if await dialog.confirm("Delete this group order?", accept: "Delete", is_destructive: true) {
      await Server.setup.delete(id, @deletion.seen)
      router.push("/")
    }
  }

  <title>"Edit the group order"</title>
  <h1>"Edit the group order"</h1>
  <form
    class="setup"
    edits={edit @draft}
    key={id}
    on.submit={
      await Server.setup.update(id, form)
      router.push("/shirts/{id}")
    }
  >
    <DetailsFields
      draft={edit @draft}
      artwork={artwork_of(@run)}
      is_closed={@run.stage is not :open}
    />
    <footer>
      <button class="primary">"Save"</button>
      <button type="button" on.click={router.push("/shirts/{id}")}>"Cancel"</button>
      if @run.count == 0 {
        <button type="button" class="ghost danger end" on.click={delete()}>
          "Delete group order"
        </button>
      }
    </footer>
  </form>
}
