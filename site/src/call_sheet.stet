// What the coordinator has open while they phone the restaurant.
import avatar { Avatar }
import calls
import icons { Icon }
import locale
import ../../share/money { Money }
import ../../src/calling
import ../../src/calling { Fallback }
import ../../src/lunches { LunchView }
import ../../src/order { OrderLine }
import ../../src/ordering
import ./layout { EmailOf, Field }
import ./press { PressArea, held }
import ./script { Script }
import ./stock { StockPanel }
import ./wording { amount }

pub view CallSheet(lunch: LunchView) {
  live loaded = Server.calling.sheet(lunch.id)

  if lunch.phase is :canceled {
    <p class="empty">"This lunch was canceled, so there's nothing to order."</p>
    return
  }

  sheet = @loaded else return

  <PressArea><Sheet lunch={lunch} latest={sheet}/></PressArea>
}

// Nothing moves or changes under a press. A decision has to hear of each change as it comes, to
// know whose it is, so it's given the latest sheet and holds its own Seen.
view Sheet(lunch: LunchView, latest: calling.CallSheet) {
  live shown = held(latest)

  sheet = @shown.value

  <div class="call-sheet">
    <div class="card stack">
      <div class="row">
        <h2>"Read this aloud"</h2>
        <PhoneLink number={lunch.menu.phone}/>
      </div>
      if lunch.phase is :picking {
        <p class="alert warning">"People are still picking, so this list may change."</p>
      }
      if sheet.lines.is_empty() { <p class="empty">"There's nothing to order."</p> }
      <Script lunch={lunch} lines={sheet.lines}/>
      <p class="total">
        <span>{sheet.lines.sum(line => line.count).with_noun("lunch", "lunches")}</span>
        <span>{amount(sheet.lines.sum(line => line.cost))}</span>
      </p>
      if lunch.phase is :calling and not sheet.lines.is_empty() {
        <PlaceOrder
          lunch_id={lunch.id}
          lines={latest.lines}
          extra={sheet.extra}
          is_covering={latest.is_covering}
        />
      }
    </div>
    <div class="stack">
      if lunch.phase is :ordered {
        <Placed lunch_id={lunch.id} lines={latest.lines} extra={sheet.extra}/>
      } else {
        <StockPanel lunch={lunch} picked={sheet.picked}/>
      }
      <Fallbacks title="No lunch" people={sheet.fallbacks.filter(it => it.meal is none)}/>
      <Fallbacks
        title="Getting a backup"
        people={sheet.fallbacks.filter(it => it.meal is not none)}
      />
    </div>
  </div>
}

view PlaceOrder(lunch_id: Str, lines: List<OrderLine>, extra: Money, is_covering: Bool) {
  live decision = calls.deciding_on(lines)
  live covering = calls.deciding_on(is_covering)
  live seen = held((@decision.seen, @covering.seen))

  <form on.submit={await Server.ordering.place(lunch_id, @seen.value.0, @seen.value.1, form)}>
    <Field label="Delivery and tip" name="extra" inputmode="decimal" value="{extra}" required/>
    <small class="muted">"It's shared evenly by everyone who gets a lunch."</small>
    if is_covering {
      <p class="alert warning">
        "Someone else posted this menu. If you place the order, everyone will pay you."
      </p>
      <Field
        label="How do you want to be paid? (optional)"
        name="how_to_pay"
        placeholder="Cash at my desk, or Venmo"
      />
    }
    <button class="primary"><Icon name={icons.check}/>"I've placed the order"</button>
  </form>
}

view Placed(lunch_id: Str, lines: List<OrderLine>, extra: Money) {
  live total = lines.sum(line => line.cost) + extra
  live decision = calls.deciding_on(lines)
  live seen = held(@decision.seen)

  // The restaurant has heard all of this, so only what changes from here has to be said.
  fn reopen() {
    placed = @seen.value
    await Server.ordering.reopen(lunch_id, placed)
    script.tick_all(lunch_id, placed.value)
  }

  <div class="card stack placed" role="status">
    <h2>"The order is placed"</h2>
    <p>"It comes to {amount(@total)}, with {amount(extra)} for delivery and tip."</p>
    <p class="muted">"If the restaurant calls back, reopen it and mark what has changed."</p>
    <button on.click={await reopen()}>"Reopen the order"</button>
  </div>
}

view PhoneLink(number: Str) {
  if Href.tel(number) is some(link) {
    <a class="button end" href={link}><Icon name={icons.phone}/>{number}</a>
  } else {
    <span class="end">{number}</span>
  }
}

view Fallbacks(title: Str, people: [Fallback]) {
  if people.is_empty() { return }
  <div class="card">
    <h2>{title}</h2>
    <ul class="list" aria-label={title}>
      for person in people {
        <li>
          <Avatar name={person.name}/>
          <div>
            <strong>{person.name}</strong>
            if person.meal is some(meal) { " gets {meal.dish.name}" }
            <EmailOf person_id={person.person_id}/>
            <small>"Missed out on {locale.list(person.missed)}"</small>
          </div>
        </li>
      }
    </ul>
  </div>
}
