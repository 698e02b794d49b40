// The answer to "what am I getting, and what do I pay?", at the top of a lunch's screen.
import icons { Icon }
import ../../src/lunches { LunchView }
import ../../src/tabs { BillView }
import ./wording { amount, rank_name, statement_of }

pub view YourLunch(lunch: LunchView) {
  live is_final = lunch.phase is :ordered

  if lunch.phase is :canceled {
    <NoLunch title="This lunch was canceled" reason="Nothing is being ordered."/>
  } else if lunch.mine is some(mine) and mine.meal is some(meal) {
    <div class="verdict" class.final={@is_final} role="status">
      <Icon name={icons.utensils}/>
      <div>
        <p>
          if @is_final { "You're getting" } else { "As things stand, you're getting" }
        </p>
        <h2>{meal.dish.name}</h2>
        if not meal.note.is_empty() { <p><q>{meal.note}</q></p> }
        <p>"{rank_name(meal.rank)} · Number {mine.place} of {lunch.people_in_line} in line"</p>
      </div>
      <div class="bill">
        if @is_final and lunch.bill is some(bill) {
          <ToPay lunch={lunch} bill={bill}/>
          if bill.due > meal.dish.price {
            <p>
              "{amount(meal.dish.price)} + {amount(bill.due - meal.dish.price)} for delivery and tip"
            </p>
          }
          if bill.left > 0 { <p class="how">{lunch.menu.how_to_pay}</p> }
        } else {
          <strong>{amount(meal.dish.price)}</strong>
          <p>"plus a share of any delivery and tip"</p>
        }
        if mine.earlier_price is some(earlier) {
          <p class="repriced">
            "This dish is now {amount(meal.dish.price)}. It was {amount(earlier)} when you picked."
          </p>
        }
      </div>
    </div>
  } else if lunch.mine is not none {
    title = if @is_final {
      "No lunch for you this time"
    } else {
      "No lunch for you, as things stand"
    }
    <NoLunch title={title} reason="All of your picks have run out."/>
  } else if lunch.phase is not :picking {
    <NoLunch title="You're not in this order" reason="You had no picks in at the cutoff."/>
  }
}

view NoLunch(title: Str, reason: Str) {
  <div class="verdict nothing" role="status">
    <Icon name={icons.utensils_crossed}/>
    <div><h2>{title}</h2><p>{reason}</p></div>
  </div>
}

view ToPay(lunch: LunchView, bill: BillView) {
  <strong>
    if bill.left == 0 {
      "Paid {amount(bill.due)}"
    } else if bill.left < bill.due {
      "Pay {lunch.collector} {amount(bill.left)} more"
    } else {
      "Pay {lunch.collector} {amount(bill.due)}"
    }
  </strong>
}

// This stays while an order is reopened, since its bills stand.
pub view YourTab(lunch: LunchView) {
  tab = lunch.tab else return

  if lunch.bill is none and tab.balance == 0 { return }

  <dl class="stats your-tab">
    if lunch.bill is some(bill) {
      <div><dt>"Your bill"</dt><dd>{amount(bill.due)}</dd></div>
      <div><dt>"Left to pay of it"</dt><dd>{amount(bill.left)}</dd></div>
    }
    <div>
      <dt>
        if tab.balance < 0 {
          "Your credit with {lunch.collector}"
        } else {
          "All that you owe {lunch.collector}"
        }
      </dt>
      <dd>
        <a href={statement_of(tab)} title="Open the statement">{amount(tab.balance.abs())}</a>
      </dd>
    </div>
  </dl>
}
