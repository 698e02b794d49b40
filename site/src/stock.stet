// Where the coordinator marks what the restaurant is short of.
import calls
import ../../src/calling
import ../../src/lunches { LunchView }
import ../../src/menu { Dish }
import ../../src/portions { Portions }
import ./press { decision_on, held }

// `picked` has every dish that's someone's first choice or backup.
pub view StockPanel(lunch: LunchView, picked: [Int]) {
  live unpicked = lunch.menu.dishes.filter(dish => not picked.has(dish.id))

  <div class="card stack">
    <hgroup>
      <h2>"What have they run out of?"</h2>
      <p>"Mark a dish as sold out, or type how many portions they have."</p>
    </hgroup>
    for dish in lunch.menu.dishes if picked.has(dish.id) { <StockRow lunch={lunch} dish={dish}/> }
    if not @unpicked.is_empty() {
      <details>
        <summary>"{@unpicked.size.with_noun("dish", "dishes")} that nobody has picked"</summary>
        <div class="stack">
          for dish in @unpicked { <StockRow lunch={lunch} dish={dish}/> }
        </div>
      </details>
    }
  </div>
}

helper dish_stock(lunch: LunchView, dish: Dish) {
  live limit = held(lunch.scarce.first_where(stock => stock.dish_id == dish.id)?.limit)

  // The field isn't held, since a press is what sends the number that was typed there.
  pub live portions: Portions? = @limit.latest
  pub live is_sold_out = @limit.shown == 0

  live unanswered = Server.calling.set_limit.pending.last_where(
    call => call.args.id == lunch.id and call.args.dish_id == dish.id
  )

  // allow(unchecked-edit): a quick correction replaces our own last limit, which isn't drawn yet
  live own_change = @unanswered.map(call => calls.Seen.of(call.args.limit))
  live decision = decision_on(@limit, it => it, own_change: @own_change)

  pub fn set_limit(new_limit: Portions?) {
    await Server.calling.set_limit(lunch.id, dish.id, @decision.seen, new_limit)
  }
}

view StockRow(lunch: LunchView, dish: Dish) {
  live stock = dish_stock(lunch, dish)

  // The last entry since the button went on or off. One that's typed over the 0 isn't lost.
  var typed: Portions? = none

  task forget_typed {
    restart on @stock.is_sold_out

    @typed = none
  }

  fn toggle() {
    brought_back = if @typed == 0 { none } else { @typed }
    await @stock.set_limit(if @stock.is_sold_out { brought_back } else { some(0) })
  }

  <div class="stock">
    <span>{dish.name}</span>
    <input
      inputmode="numeric"
      aria-label="Portions of {dish.name}"
      placeholder="Plenty"
      value={@stock.portions}
      on.change={
        @typed = value
        await @stock.set_limit(value)
      }
    />
    <button
      aria-label="{dish.name} is sold out"
      aria-pressed={@stock.is_sold_out}
      on.click={await toggle()}
    >
      "Sold out"
    </button>
  </div>
}

// For a dish's line in the list to read aloud, since on a phone the panel is below that whole list.
pub view SoldOutButton(lunch: LunchView, dish: Dish) {
  live stock = dish_stock(lunch, dish)

  <button
    class="small mark-sold-out"
    aria-label="Mark sold out: {dish.name}"
    disabled={@stock.is_sold_out}
    on.click={await @stock.set_limit(0)}
  >
    "Mark sold out"
  </button>
}
