// What the coordinator has open while they phone the restaurant.
import avatar { Avatar }
import icons { Icon }
import locale
import ../../src/calling
import ../../src/calling { Fallback }
import ../../src/lunches { LunchView }
import ../../src/ordering
import ./directory { EmailOf }
import ./layout { Field }
import ./press { PressArea, decision_on, held }
import ./script { Script }
import ./stock { StockPanel }
import ./wording { amount }

pub view CallSheet(lunch: LunchView) {
  live loaded = Server.calling.sheet(lunch.id)

  if lunch.phase is :canceled {
    <p class="empty">"This lunch was canceled, so there's nothing to order."</p>
    return
  }

  sheet = @loaded else return

  <PressArea><Sheet lunch={lunch} loaded={sheet}/></PressArea>
}

// The sheet holds still under a press. A part that decides on it is given all of `sheet`, so that
// there's no choosing which version to pass.
view Sheet(lunch: LunchView, loaded: calling.CallSheet) {
  live sheet = held(loaded)

  shown = @sheet.shown

  <div class="call-sheet">
    <div class="card stack">
      <div class="row">
        <h2>"Read this aloud"</h2>
        <PhoneLink number={lunch.menu.phone}/>
      </div>
      if lunch.phase is :picking {
        <p class="alert warning">"People are still picking, so this list may change."</p>
      }
      if shown.lines.is_empty() { <p class="empty">"There's nothing to order."</p> }
      <Script lunch={lunch} lines={shown.lines}/>
      <p class="total">
        <span>{shown.lines.sum(line => line.count).with_noun("lunch", "lunches")}</span>
        <span>{amount(shown.lines.sum(line => line.cost))}</span>
      </p>
      if lunch.phase is :calling and not shown.lines.is_empty() {
        <PlaceOrder lunch_id={lunch.id} sheet={@sheet}/>
      }
    </div>
    <div class="stack">
      if lunch.phase is :ordered {
        <Placed lunch_id={lunch.id} sheet={@sheet}/>
      } else {
        <StockPanel lunch={lunch} picked={shown.picked}/>
      }
      <Fallbacks title="No lunch" people={shown.fallbacks.filter(it => it.meal is none)}/>
      <Fallbacks
        title="Getting a backup"
        people={shown.fallbacks.filter(it => it.meal is not none)}
      />
    </div>
  </div>
}

view PlaceOrder(lunch_id: Str, sheet: held<calling.CallSheet>) {
  live lines = decision_on(sheet, it => it.lines)
  live is_covering = decision_on(sheet, it => it.is_covering)
  live extra = sheet.shown.extra

  <form on.submit={await Server.ordering.place(lunch_id, @lines.seen, @is_covering.seen, form)}>
    <Field label="Delivery and tip" name="extra" inputmode="decimal" value="{@extra}" required/>
    <small class="muted">"It's shared evenly by everyone who gets a lunch."</small>
    if @is_covering.latest {
      <p class="alert warning">
        "Someone else posted this menu. If you place the order, everyone will pay you."
      </p>
      <Field
        label="How do you want to be paid? (optional)"
        name="how_to_pay"
        placeholder="Cash at my desk, or Venmo"
      />
    }
    <button class="primary"><Icon name={icons.check}/>"I've placed the order"</button>
  </form>
}

view Placed(lunch_id: Str, sheet: held<calling.CallSheet>) {
  live lines = decision_on(sheet, it => it.lines)
  live extra = sheet.shown.extra
  live total = @lines.latest.sum(line => line.cost) + @extra

  // The restaurant has heard all of this, so only what changes from here has to be said.
  fn reopen() {
    placed = @lines.seen
    await Server.ordering.reopen(lunch_id, placed)
    script.tick_all(lunch_id, placed.value)
  }

  <div class="card stack placed" role="status">
    <h2>"The order is placed"</h2>
    <p>"It comes to {amount(@total)}, with {amount(@extra)} for delivery and tip."</p>
    <p class="muted">"If the restaurant calls back, reopen it and mark what has changed."</p>
    <button on.click={await reopen()}>"Reopen the order"</button>
  </div>
}

view PhoneLink(number: Str) {
  if Href.tel(number) is some(link) {
    <a class="button end" href={link}><Icon name={icons.phone}/>{number}</a>
  } else {
    <span class="end">{number}</span>
  }
}

view Fallbacks(title: Str, people: [Fallback]) {
  if people.is_empty() { return }
  <div class="card">
    <h2>{title}</h2>
    <ul class="list" aria-label={title}>
      for person in people {
        <li>
          <Avatar name={person.name}/>
          <div>
            <strong>{person.name}</strong>
            if person.meal is some(meal) { " gets {meal.dish.name}" }
            <EmailOf person_id={person.person_id}/>
            <small>"Missed out on {locale.list(person.missed)}"</small>
          </div>
        </li>
      }
    </ul>
  </div>
}
