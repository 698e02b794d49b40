// Plays generated days on the server and on a plain model of NOTES.md, and compares every list and
// figure after each step. The model shares no logic with the server, so keep it that way.
import calls { Seen }
import extra/data_table { Query }
import server/scenarios { TestClient, kill, start }
import ../share/money { Money }
import ./calling
import ./debts
import ./history
import ./lunch { Stage }
import ./main { play }
import ./menus
import ./office { Office, coworker, curry, soup, thai_menu }
import ./ordering
import ./payments
import ./people { invited }

type Small = Int where 0 <= it <= 3
type Who = Int where 0 <= it <= 4
type Food = Int where 1 <= it <= 4
type Wishes = List<(Food, Small)> where it.size <= 3

const names: [Str] = ["Dana", "Ann", "Bo", "Cy", "Eli"]
const dana = 0
const eli = 4  // the other coordinator
const notes: [Str] = ["", "No nuts", " no NUTS", "Mild"]

type Step =
  | pick(Who, Wishes)
  | withdraw(Who)
  | limit(Food, Small?)
  | correct_price(Food, is_up: Bool)
  | set_lunchtime(days_after_cutoff: Small?)
  | close
  | place(odd_cents: Small, is_by_eli: Bool)
  | reopen
  | cancel
  | pay(Who, is_in_full: Bool)
  | restart

// Amounts are in cents.
data Waiting {
  who: Who,
  wishes: List<(Food, Small)>,
  prices_seen: List<Int>,
  due: Int? = none,
  paid: Int = 0,
}

data Plate { food: Food, note: Text, rank: Int }

data Model {
  line: List<Waiting> = [],
  limits: Map<Int, Int> = Map(),
  prices: List<Int> = [0, 1250, 1425, 700, 975],
  is_closed: Bool = false,
  stage: Stage = :posted,
  placed_by: List<Int> = [],
}

fn Model.payee(self) -> Int { @placed_by.first() else dana }

// People step up to the counter in turn, and take the first of their dishes that's there.
fn Model.plates(self) -> List<Plate?> {
  var counter = List.filled_by(5, food => @limits.get(food) else 99), plates = List<Plate?>()
  for person in @line {
    if person.wishes.find_where(((food, _)) => counter[food] > 0) is some(rank) {
      (food, note) = person.wishes[rank]
      counter[food] -= 1
      plates.push(Plate { food, note: notes[note].trim(), rank })
    } else {
      plates.push(none)
    }
  }

  plates
}

// Deals out the delivery a cent at a time, from the front of the line.
fn Model.send_bills(edit self, plates: [Plate?], extra: Int) {
  var dues = plates.map(plate => @prices[plate?.food else 0])
  eating = List.filled_by(plates.size, place => place).filter(place => plates[place] is not none)
  for cent in 0..extra { dues[eating[cent % eating.size]] += 1 }
  for place, due in dues {
    @line[place].due = due
    if @line[place].who == @payee() { @line[place].paid = due }
  }
}

// Returns whether the step is allowed.
fn Model.take_step(edit self, step: Step) -> Bool {
  (is_open, is_undecided) = (@stage is :posted and not @is_closed, @stage is :posted | :reopened)
  match step {
    :pick(who, sent) => {
      wishes = without_repeats(sent)
      if not is_open or wishes.is_empty() { return false }
      if @line.find_where(it => it.who == who and foods(it.wishes) == foods(wishes))
          is some(place) {
        @line[place].wishes = wishes
        @line[place].prices_seen = @prices
      } else {
        @line.retain(it => it.who != who)
        @line.push(Waiting { who, wishes, prices_seen: @prices })
      }
    }
    :withdraw(who) if is_open => @line.retain(it => it.who != who)
    :limit(food, some(portions)) if is_undecided => @limits[food] = portions
    :limit(food, none) if is_undecided => _ = @limits.swap_remove(food)
    :correct_price(food, is_up) if is_undecided => @prices[food] += if is_up { 21 } else { -21 }
    :set_lunchtime(_) if is_undecided => {}
    :close => @is_closed = true
    :place(odd_cents, is_by_eli)
        if is_undecided and @is_closed and @plates().any(it => it is not none) => {
      @placed_by.push(if is_by_eli { eli } else { dana })
      @send_bills(@plates(), 300 + odd_cents)
      @stage = :ordered
    }
    :reopen if @stage is not :canceled => if @stage is :ordered { @stage = :reopened }
    :cancel if is_undecided => {
      @send_bills(@line.map(_ => none), 0)
      @stage = :canceled
    }
    :pay(who, is_in_full) if who != @payee() => {
      place = @line.find_where(it => it.who == who) else return false
      due = @line[place].due else return false
      @line[place].paid = if is_in_full { due } else { 500 }
    }
    :restart => {}
    else => return false
  }

  true
}

fn foods(wishes: [(Food, Small)]) -> List<Int> { wishes.map(((food, _)) => Int(food)) }

fn without_repeats(wishes: [(Food, Small)]) -> List<(Food, Small)> {
  Map.of(wishes, wish => (wish.0, wish)).values()
}

fn dish_name(food: Int) -> Text { thai_menu().dishes[food - 1].name }

// ## The server's side

fn send_step(office: Office, people: [TestClient], step: Step) {
  match step {
    :pick(who, sent) => {
      wishes = without_repeats(sent)
      office.pick(people[who], foods(wishes), wishes.map(((_, note)) => notes[note]))
    }
    :withdraw(who) => people[who].send(office.withdrawing(people[who]))
    :limit(food, portions) => office.limit(food, portions)
    :correct_price(food, is_up) =>
      office.edit_menu(it => it.dishes[food - 1].price += if is_up { 0.21 } else { -0.21 })
    :set_lunchtime(days) =>
      office.edit_menu(it => it.lunchtime = days.map(count => it.cutoff + 24h * count))
    :close => office.dana.send(Server.menus.close_now(office.id))
    :place(odd_cents, is_by_eli) => {
      who = if is_by_eli { eli } else { dana }
      people[who].send(
        office.run_by(people[who]).placing(Money.units(300 + odd_cents), "{names[who]}'s jar")
      )
    }
    :reopen => office.dana.send(office.reopening())
    :cancel => office.dana.send(Server.ordering.cancel(office.id))
    :pay(who, is_in_full) => {
      diners = office.dana.send(Server.payments.diners(office.id))
      bill = diners.first_where(it => it.name == names[who])?.bill else fail calls.not_found()
      office.dana.send(Server.payments.record(Seen.of(bill), if is_in_full { bill.due } else { 5 }))
    }
    :restart => {
      kill()
      start([])
    }
  }
}

fn check_call_sheet(office: Office, model: Model) {
  (sheet, plates) = (office.dana.send(Server.calling.sheet(office.id)), model.plates())

  // The kitchen makes a box for each portion that it hears.
  var boxes = List<Text>()
  for line in sheet.lines {
    var labels = line.variations.flat_map(it => List.filled(it.count, it.note.lower_ascii()))
    labels.grow_by(line.count - labels.size, "")
    boxes.extend(labels.map(label => "{line.name}: {label}"))
    expect line.cost.units == model.prices[line.dish_id] * line.count
  }

  wanted =
    plates.filter_map(plate => plate.map(it => "{dish_name(it.food)}: {it.note.lower_ascii()}"))
  expect boxes.sorted() == wanted.sorted()
  expect sheet.lines.map(it => it.dish_id)
    == [1, 2, 3, 4].filter(food => plates.any(it => it?.food == food))
  expect sheet.picked
    == [1, 2, 3, 4].filter(food => model.line.any(it => foods(it.wishes).has(food)))

  var fallbacks = List<(Text, List<Text>, Int?)>()
  for place, person in model.line {
    missed = foods(person.wishes)[..(plates[place]?.rank else person.wishes.size)].map(dish_name)
    if not missed.is_empty() {
      fallbacks.push((names[person.who], missed, plates[place]?.food))
    }
  }

  expect sheet.fallbacks.map(it => (it.name, it.missed, it.meal?.dish.id)) == fallbacks
}

fn check_handout(office: Office, model: Model) {
  diners = office.dana.send(Server.payments.diners(office.id))
  expect diners.size == model.line.size
  for place, person in model.line {
    (diner, plate) =
      (diners[place], if model.stage is :canceled { none } else { model.plates()[place] })
    expect diner.name == names[person.who] and diner.place == place + 1
    expect diner.dish == plate.map(it => dish_name(it.food)) and diner.note == (plate?.note else "")
    expect diner.bill?.due.units == person.due and (diner.bill?.paid.units else 0) == person.paid
    expect diner.is_collector == (person.who == model.payee())
  }
}

fn check_own_screens(office: Office, model: Model, who: Int, client: TestClient) {
  place = model.line.find_where(it => it.who == who)
  (person, plates) = (place.map(it => model.line[it]), model.plates())
  plate = if place is some(index) { plates[index] } else { none }

  seen = office.seen_by(client)
  expect seen.people_in_line == model.line.size and seen.mine?.place == place.map(it => it + 1)
  expect seen.mine?.meal?.dish.id == plate?.food and seen.mine?.meal?.note == plate?.note
  (price_then, price_now) =
    (person?.prices_seen.get(plate?.food else 0), model.prices[plate?.food else 0])
  expect seen.mine?.earlier_price?.units == if price_then == price_now { none } else { price_then }
  expect seen.bill?.due.units == person?.due
    and (seen.bill?.paid.units else 0) == (person?.paid else 0)
  expect Map.of(
    seen.scarce,
    it => (it.dish_id, it.left + plates.count(got => got?.food == it.dish_id)),
  ) == model.limits

  owed = (person?.due else 0) - (person?.paid else 0)
  listed = client.send(Server.debts.unsettled()).filter(it => it.bill.lunch_id == office.id)
  expect listed.filter(it => it.is_mine).map(it => it.balance.units) == [owed].filter(it => it != 0)
  others_owing = model.line.count(it => it.who != who and (it.due else 0) != it.paid)
  expect listed.count(it => not it.is_mine)
    == if who == dana or who == eli { others_owing } else { 0 }

  to_pay = if model.payee() == eli { "Eli: Eli's jar" } else { "Dana: Cash, or Venmo @dana" }
  expect "{seen.coordinator}: {seen.menu.how_to_pay}" == to_pay
  for debt in listed { expect "{debt.collector}: {debt.how_to_pay}" == to_pay }

  past = client.send(Server.history.page(Query {})).rows.first_where(it => it.id == office.id)
  eaten = if model.stage is :ordered { plate } else { none }
  expect past?.dish == eaten.map(it => dish_name(it.food))
  expect past?.cost?.units == if eaten is none { none } else { person?.due }
}

type Steps = List<Step> where it.size <= 6

// Random steps alone would seldom get as far as a refund, so they go between the steps of a full
// day. A second lunch has the same people in line, and must be left as it was.
test "the server agrees with a plain model of the day" (
  while_picking: Steps,
  once_placed: Steps,
  once_reopened: Steps,
  at_the_end: Steps,
  are_placed_by_eli: (Bool, Bool),
) with scenarios {
  set_time_limit(5m)
  var day: List<Step> = [:pick(2, [(curry, 1), (soup, 3)]), :pick(1, [(curry, 2)])]
  day += while_picking + [Step.close, :place(1, are_placed_by_eli.0), :pay(1, true)]
  day += once_placed + [Step.reopen, :limit(curry, 1)]
  day += once_reopened + [Step.place(2, are_placed_by_eli.1)] + at_the_end

  play(() => {
    office = Office()
    people = [
      copy office.dana,
      coworker("Ann"),
      coworker("Bo"),
      coworker("Cy"),
      invited("Eli", :coordinator).0,
    ]
    var model = Model {}, other_model = Model {}
    other = Office.led_by(office.dana)
    for step in [
      Step.pick(1, [(soup, 3)]),
      :pick(dana, [(curry, 0)]),
      :close,
      :place(3, false),
      :pay(1, false),
    ] {
      expect other_model.take_step(step)
      send_step(other, people, step)
    }

    for step in day {
      if model.take_step(step) {
        send_step(office, people, step)
      } else {
        expect send_step(office, people, step) fails e and e.kind is :invalid | :not_found
      }

      compare(office, people, model)
    }

    compare(other, people, other_model)
  })
}

fn compare(office: Office, people: [TestClient], model: Model) {
  check_call_sheet(office, model)
  check_handout(office, model)
  for who, client in people { check_own_screens(office, model, who, client) }
}
