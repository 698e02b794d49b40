// The menu, with the person's picks beside it. It's a form until the cutoff.
import calls
import drafts
import editing { Draft }
import icons { Icon }
import locale
import extra/sortable { Sortable }
import widgets/dialog
import widgets/toasts
import ../../src/lunches { LunchView, OwnPicks }
import ../../src/picking
import ../../src/picks { Choices }
import ./dish_card { DishCard }
import ./unsent_picks
import ./wording { rank_name }

// The form starts over whenever the saved picks change.
pub view Picker(lunch: LunchView) {
  <PicksForm lunch={lunch} key={unsent_picks.draft_name(lunch)}/>
}

view PicksForm(lunch: LunchView) {
  var draft_name = unsent_picks.name_for_form(lunch)
  live saved: Choices = lunch.mine?.choices else []
  live menu_read = calls.deciding_on(lunch.menu.dishes)
  var draft = Draft.of(@saved)
  live picked = unsent_picks.dish_ids(@draft)
  live is_changed = @draft.value() != @saved
  live loses_place = not @saved.is_empty() and @picked != @saved.map(choice => choice.dish_id)

  fn toggle(dish_id: Int) { unsent_picks.toggle(lunch.id, edit @draft, dish_id) }

  <form
    class="picker"
    edits={edit @draft}
    key={lunch.id}
    on.submit={
      await Server.picking.submit(lunch.id, @menu_read.seen, form)
      unsent_picks.discard_all(lunch.id)
      toasts.show("Your picks are in.", kind: :success)
    }
  >
    <Dishes lunch={lunch} picked={@picked} on.press={toggle(value)}/>
    <aside id="picks" class="card stack">
      <h2>"Your picks"</h2>
      if not @picked.is_empty() {
        <Ranking
          lunch={lunch}
          picked={@picked}
          choices={edit @draft}
          on.remove={toggle(value)}
          on.move={unsent_picks.move(lunch.id, edit @draft, from: value.0, to: value.1)}
        />
      }
      if next_step(@picked.size) is some(hint) { <p class="next">{hint}</p> }
      if @loses_place {
        <p class="alert warning">"Changing your dishes moves you to the back of the line."</p>
      }
      <drafts.Autosave name={@draft_name}/>
      <button class="primary" disabled={@picked.is_empty() or not @is_changed}>
        if @saved.is_empty() { "Submit my picks" } else { "Save changes" }
      </button>
      if lunch.mine is some(mine) {
        if @is_changed {
          <button type="button" class="ghost" on.click={form.reset()}>"Undo changes"</button>
        }
        <Withdraw lunch_id={lunch.id} mine={mine}/>
      }
    </aside>
    if @is_changed and not @picked.is_empty() {
      <a href="#picks" class="button reminder">"Not submitted yet. Review your picks"</a>
    }
  </form>
}

table next_step(picked: Int) -> Str? {
  0    => "Press a dish to make it your first choice."
  1    => "Now pick a backup. Without one, you'll have no lunch if this runs out."
  2    => "You can add one more backup."
  else => none
}

fn dish_name(lunch: LunchView, dish_id: Int) -> Text {
  lunch.menu.dishes.first_where(dish => dish.id == dish_id)?.name else "No longer on the menu"
}

view Dishes(lunch: LunchView, picked: [Int], on.press: Int) {
  <div class="dishes">
    for dish in lunch.menu.dishes {
      <DishCard
        dish={dish}
        rank={picked.find(dish.id)}
        stock={lunch.scarce.first_where(stock => stock.dish_id == dish.id)}
        disabled={lunch.phase is not :picking}
        on.click={on.press(dish.id)}
      />
    }
  </div>
}

view Ranking(
  lunch: LunchView,
  picked: List<Int>,
  edit choices: Draft<Choices>,
  on.remove: Int,
  on.move: (Int, Int),
) {
  <Sortable
    items={picked}
    id={dish_id => dish_id}
    name={dish_id => dish_name(lunch, dish_id)}
    label="Your picks, best first"
    by_handle_only={true}
    on.move={on.move((value.from.index, value.to.index))}
  >
    view row(dish_id) {
      rank = picked.find(dish_id) else return
      name = dish_name(lunch, dish_id)
      <div class="choice">
        <p><small>{rank_name(rank)}</small>" "<strong>{name}</strong></p>
        <button
          type="button"
          class="ghost icon small"
          aria-label="Remove {name}"
          on.click={on.remove(dish_id)}
        >
          <Icon name={icons.x}/>
        </button>
        <div class="note">
          <unsent_picks.NoteInput
            lunch_id={lunch.id}
            note={edit @choices[rank].note}
            aria-label="Note for {name}"
            placeholder="Note for the kitchen"
          />
        </div>
      </div>
    }
  </Sortable>
}

view Withdraw(lunch_id: Str, mine: OwnPicks) {
  live decision = calls.deciding_on(mine.choices)

  <button
    type="button"
    class="ghost"
    on.click={
      if await dialog.confirm(
        "Skip this lunch?",
        "You'll give up your place in line.",
        accept: "Withdraw my picks",
        is_destructive: true,
      ) {
        await Server.picking.withdraw(lunch_id, @decision.seen)
        unsent_picks.discard_all(lunch_id)
      }
    }
  >
    "Skip this lunch"
  </button>
}

// What takes the form's place after the cutoff.
pub view ClosedPicker(lunch: LunchView) {
  live choices: Choices = lunch.mine?.choices else []

  <div class="picker closed">
    <Dishes lunch={lunch} picked={@choices.map(choice => choice.dish_id)} on.press={}/>
    if lunch.mine is some(mine) {
      <aside class="card stack">
        <h2>"Your picks"</h2>
        for rank, choice in @choices {
          <div class="choice">
            <p>
              <small>{rank_name(rank)}</small>" "<strong>{dish_name(lunch, choice.dish_id)}</strong>
            </p>
            if not choice.note.is_blank() { <q class="note muted">{choice.note.trim()}</q> }
          </div>
        }
        <p class="muted">"Submitted at {locale.moment_time(mine.submitted_at)}."</p>
      </aside>
    }
  </div>
}
