// What the coordinator has open while they phone the restaurant.
import avatar { Avatar }
import icons { Icon }
import locale
import ../../src/calling { Fallback }
import ../../src/lunches { LunchView }
import ./script { Script }
import ./stock { StockPanel }
import ./wording { amount }

pub view CallSheet(lunch: LunchView) {
  live loaded = Server.calling.sheet(lunch.id)

  sheet = @loaded else return

  <div class="call-sheet">
    <div class="card stack">
      <div class="row">
        <h2>"Read this aloud"</h2>
        <PhoneLink number={lunch.menu.phone}/>
      </div>
      if lunch.phase is :picking {
        <p class="alert warning">"People are still picking, so this list may change."</p>
      }
      if sheet.lines.is_empty() { <p class="empty">"There's nothing to order."</p> }
      <Script lunch_id={lunch.id} dishes={lunch.menu.dishes} lines={sheet.lines}/>
      <p class="total">
        <span>{sheet.lines.sum(line => line.count).with_noun("lunch", "lunches")}</span>
        <span>{amount(sheet.lines.sum(line => line.cost))}</span>
      </p>
    </div>
    <div class="stack">
      <StockPanel lunch={lunch} picked={sheet.picked}/>
      <Fallbacks title="No lunch" people={sheet.fallbacks.filter(it => it.meal is none)}/>
      <Fallbacks
        title="Getting a backup"
        people={sheet.fallbacks.filter(it => it.meal is not none)}
      />
    </div>
  </div>
}

view PhoneLink(number: Str) {
  if Href.tel(number) is some(link) {
    <a class="button end" href={link}><Icon name={icons.phone}/>{number}</a>
  } else {
    <span class="end">{number}</span>
  }
}

view Fallbacks(title: Str, people: [Fallback]) {
  if people.is_empty() { return }
  <div class="card">
    <h2>{title}</h2>
    <ul class="list" aria-label={title}>
      for person in people {
        <li>
          <Avatar name={person.name}/>
          <div>
            <strong>{person.name}</strong>
            if person.meal is some(meal) { " gets {meal.dish.name}" }
            <small>"Missed out on {locale.list(person.missed)}"</small>
          </div>
        </li>
      }
    </ul>
  </div>
}
