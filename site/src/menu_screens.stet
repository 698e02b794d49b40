// Where a coordinator posts a menu, and where they correct one.
import drafts
import editing { Draft }
import locale
import router
import time
import widgets/dialog
import ../../src/lunches
import ../../src/menus { Menu }
import ./layout { Shell }
import ./menu_fields { MenuFields, is_begun }

view PostMenuScreen() at "/post" in Shell {
  live recent = await Server.menus.recent()
  var suggested_cutoff = usual_cutoff(Clock.now())
  var draft = Draft<Menu>.blank().preset((edit menu) => {
    if @suggested_cutoff is some(cutoff) { menu.cutoff.set(cutoff) }
    menu.how_to_pay.set(@recent.how_to_pay)
    menu.dishes.add().id.set(0)
  })

  fn start_from(earlier: Menu) {
    has_own_dishes = @draft.dishes.any(dish => is_begun(dish))
      and not @recent.menus.any(it => @draft.dishes.value() == it.dishes)
    if has_own_dishes
        and not await dialog.confirm(
          "Replace the dishes that you've entered?",
          accept: "Replace them",
          decline: "Keep them",
          is_destructive: true,
        ) {
      return
    }

    @draft.restaurant.set(earlier.restaurant)
    @draft.phone.set(earlier.phone)
    @draft.dishes.set(earlier.dishes)
  }

  <title>"Post a menu"</title>
  <main class="flow menu-editor">
    <h1>"Post a menu"</h1>
    <form
      edits={edit @draft}
      key={1}
      on.submit={
        id = await Server.menus.post(form)
        router.push("/lunches/{id}")
      }
    >
      if not @recent.menus.is_empty() {
        <div class="row">
          <span class="muted">"Start from an earlier menu:"</span>
          for earlier in @recent.menus key earlier.restaurant {
            <button type="button" class="small" on.click={await start_from(earlier)}>
              {earlier.restaurant}
            </button>
          }
        </div>
      }
      <MenuFields menu={edit @draft} is_open={true}/>
      <drafts.Autosave name="new menu"/>
      <footer>
        <button
          type="button"
          on.click={
            form.reset()
            router.push("/")
          }
        >
          "Cancel"
        </button>
        <button class="primary">"Post menu"</button>
      </footer>
    </form>
  </main>
}

view EditMenuScreen(id: Text) at "/lunches/{id}/edit" in Shell {
  live menu = await Server.menus.one(id)
  live lunch = await Server.lunches.one(id)
  live is_open = @lunch.phase is :picking
  var draft = Draft.of(@menu)

  // A new time that was left in the locked field would get every save refused.
  task put_cutoff_back {
    run while not @is_open and @draft.cutoff.value() != @menu.cutoff

    @draft.cutoff.set(@menu.cutoff)
  }

  <title>"Edit the menu"</title>
  <main class="flow menu-editor">
    <h1>"Edit the menu"</h1>
    <form
      edits={edit @draft}
      key={id}
      on.submit={
        await Server.menus.update(id, form)
        router.push("/lunches/{id}")
      }
    >
      if not @is_open {
        <p class="alert warning">"Picks have closed, so the cutoff can't be moved."</p>
      }
      <MenuFields menu={edit @draft} is_open={@is_open}/>
      <drafts.Autosave name="menu"/>
      <footer>
        <button
          type="button"
          on.click={
            form.reset()
            router.push("/lunches/{id}")
          }
        >
          "Cancel"
        </button>
        <button class="primary">"Save menu"</button>
      </footer>
    </form>
  </main>
}

// The next time that it's 11 in the morning where the coordinator is.
fn usual_cutoff(now: Moment) -> Moment? {
  (today, eleven) = (try locale.local_date(now), try time.TimeOfDay.of(11, 0, 0))
  todays = try locale.moment_at(today, eleven)
  if now < todays { todays } else { locale.moment_at(try today.plus_days(1), eleven) }
}
