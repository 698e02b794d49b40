// Plays generated days on the server and on a plain model of NOTES.md, and compares every list and
// figure after each step. The model shares no logic with the server, so keep it that way.
import extra/data_table { Query }
import server/scenarios { kill, start }
import ../share/money { Money }
import ./entry { Kind }
import ./history
import ./lunch { Stage }
import ./main { play }
import ./tabs { OtherTab }
import ./helpers/accounts { Account, invited }
import ./helpers/office { Office }
import ./helpers/posted_lunch { PostedLunch, curry, soup, thai_menu }
import ./helpers/tab_keeper { TabKeeper }

type Small = Int where 0 <= it <= 3
type Who = Int where 0 <= it <= 4
type Food = Int where 1 <= it <= 4
type Wishes = List<(Food, Small)> where it.size <= 3

const names: [Str] = ["Dana", "Ann", "Bo", "Cy", "Eli"]
const dana = 0
const eli = 4  // the other coordinator
const notes: [Str] = ["", "No nuts", " no NUTS", "Mild"]

type Sum = whole_balance | small_payment | large_payment | small_refund

type Step =
  | pick(Who, Wishes)
  | withdraw(Who)
  | limit(Food, Small?)
  | correct_price(Food, is_up: Bool)
  | set_lunchtime(days_after_cutoff: Small?)
  | close
  | place(odd_cents: Small, is_by_eli: Bool)
  | reopen
  | cancel
  | enter(Who, is_with_eli: Bool, Sum)
  | void(Who, is_with_eli: Bool, number: Small)
  | move(Who, is_with_eli: Bool, number: Small, payer: Who)
  | restart

// Amounts are in cents.
data Waiting { who: Who, wishes: List<(Food, Small)>, prices_seen: List<Int>, due: Int? = none }

data Plate { food: Food, note: Text, rank: Int }

data Model {
  line: List<Waiting> = [],
  limits: Map<Int, Int> = Map(),
  prices: List<Int> = [0, 1250, 1425, 700, 975],
  is_closed: Bool = false,
  stage: Stage = :posted,
  placed_by: List<Int> = [],
  lunch_hour: Int? = none,
}

fn Model.payee(self) -> Int { @placed_by.first() else dana }

// Hours count from the start of Monday, and a scene takes no time.
fn Model.cutoff_hour(self) -> Int {
  if @is_closed { 9 } else { 11 }
}

// People step up to the counter in turn, and take the first of their dishes that's there.
fn Model.plates(self) -> List<Plate?> {
  var counter = List.filled_by(5, food => @limits.get(food) else 99), plates = List<Plate?>()
  for person in @line {
    if person.wishes.find_where(((food, _)) => counter[food] > 0) is some(rank) {
      (food, note) = person.wishes[rank]
      counter[food] -= 1
      plates.push(Plate { food, note: notes[note].trim(), rank })
    } else {
      plates.push(none)
    }
  }

  plates
}

// Deals out the delivery a cent at a time, from the front of the line.
fn Model.send_bills(edit self, plates: [Plate?], extra: Int) {
  var dues = plates.map(plate => @prices[plate?.food else 0])
  eating = List.filled_by(plates.size, place => place).filter(place => plates[place] is not none)
  for cent in 0..extra { dues[eating[cent % eating.size]] += 1 }
  for place, due in dues { @line[place].due = due }
}

// Returns whether the step is allowed.
fn Model.take_step(edit self, step: Step) -> Bool {
  (is_open, is_undecided) = (@stage is :posted and not @is_closed, @stage is :posted | :reopened)
  match step {
    :pick(who, sent) => {
      wishes = without_repeats(sent)
      if not is_open or wishes.is_empty() { return false }
      if @line.find_where(it => it.who == who and foods(it.wishes) == foods(wishes))
          is some(place) {
        @line[place].wishes = wishes
        @line[place].prices_seen = @prices
      } else {
        @line.retain(it => it.who != who)
        @line.push(Waiting { who, wishes, prices_seen: @prices })
      }
    }
    :withdraw(who) if is_open => @line.retain(it => it.who != who)
    :limit(food, some(portions)) if is_undecided => @limits[food] = portions
    :limit(food, none) if is_undecided => _ = @limits.swap_remove(food)
    :correct_price(food, is_up) if is_undecided => @prices[food] += if is_up { 21 } else { -21 }
    :set_lunchtime(days) if is_undecided => @lunch_hour = days.map(it => @cutoff_hour() + 24 * it)
    :close => @is_closed = true
    :place(odd_cents, is_by_eli)
        if is_undecided and @is_closed and @plates().any(it => it is not none) => {
      @placed_by.push(if is_by_eli { eli } else { dana })
      @send_bills(@plates(), 300 + odd_cents)
      @stage = :ordered
    }
    :reopen if @stage is not :canceled => if @stage is :ordered { @stage = :reopened }
    :cancel if is_undecided => {
      @send_bills(@line.map(_ => none), 0)
      @stage = :canceled
    }
    :restart => {}
    else => return false
  }

  true
}

// ## Tabs

// A refund's cents are below zero.
data Noted {
  who: Int,
  payee: Int,
  cents: Int,
  is_voided: Bool = false,
  came_from: Int? = none,
  went_to: Int? = none,
}

// The lunches are in the order that they were posted.
data Books { lunches: List<Model> = [Model {}, Model {}], entries: List<Noted> = [] }

fn Books.entries_of(self, who: Int, payee: Int) -> List<Noted> {
  @entries.filter(it => it.who == who and it.payee == payee)
}

fn Books.handed_over(self, who: Int, payee: Int) -> Int {
  @entries_of(who, payee).filter(it => not it.is_voided and it.went_to is none).sum(it => it.cents)
}

// Each bill's lunch and what's due, oldest first.
fn Books.bills_of(self, who: Int, payee: Int) -> List<(Int, Int)> {
  [0, 1]
    .sorted_by(it => @lunches[it].lunch_hour else @lunches[it].cutoff_hour())
    .filter(it => @lunches[it].payee() == payee and who != payee)
    .filter_map(
      it => @lunches[it].line.first_where(person => person.who == who)?.due.map(due => (it, due))
    )
}

fn Books.owed(self, who: Int, payee: Int) -> Int {
  @bills_of(who, payee).sum(((_, due)) => due) - @handed_over(who, payee)
}

// Whatever is owed is owed for the newest lunches.
fn Books.left_of(self, lunch: Int, who: Int) -> Int {
  payee = @lunches[lunch].payee()
  var owed = max(@owed(who, payee), 0)
  for (billed_lunch, due) in @bills_of(who, payee).reversed() {
    if billed_lunch == lunch { return min(due, owed) }
    owed -= min(due, owed)
  }

  0
}

fn Books.has_tab(self, who: Int, payee: Int) -> Bool {
  @bills_of(who, payee).size + @entries_of(who, payee).size > 0
}

// Where a tab's entry is in the books, if it still counts and no refund rests on it.
fn Books.find_spare(self, who: Int, payee: Int, number: Int) -> Int? {
  on_tab = List
    .filled_by(@entries.size, it => it)
    .filter(it => @entries[it].who == who and @entries[it].payee == payee)
  at = try on_tab.get(number)
  Noted { cents, is_voided, went_to, .. } = @entries[at]
  if is_voided or went_to is not none or cents > @handed_over(who, payee) { none } else { at }
}

fn eli_or_dana(is_eli: Bool) -> Int {
  if is_eli { eli } else { dana }
}

// At zero, the whole balance is taken to be a refund of a cent, which is too much.
table cents_of(sum: Sum, owed: Int) -> Int {
  :whole_balance | 0 => -1
  :whole_balance | _ => owed
  :small_payment | _ => 500
  :large_payment | _ => 3000
  :small_refund  | _ => -500
}

// Returns whether the step is allowed.
fn Books.take_step(edit self, lunch: Int, step: Step) -> Bool {
  match step {
    :enter(who, is_with_eli, sum) => {
      payee = eli_or_dana(is_with_eli)
      cents = cents_of(sum, @owed(who, payee))
      if who == payee or (cents < 0 and cents < @owed(who, payee)) { return false }
      @entries.push(Noted { who, payee, cents })
      true
    }
    :void(who, is_with_eli, number) => {
      at = @find_spare(who, eli_or_dana(is_with_eli), number) else return false
      @entries[at].is_voided = true
      true
    }
    :move(who, is_with_eli, number, payer) => {
      payee = eli_or_dana(is_with_eli)
      at = @find_spare(who, payee, number) else return false
      cents = @entries[at].cents
      if cents < 0 or payer == who or payer == payee { return false }
      @entries[at].went_to = payer
      @entries.push(Noted { who: payer, payee, cents, came_from: who })
      true
    }
    else => @lunches[lunch].take_step(step)
  }
}

fn foods(wishes: [(Food, Small)]) -> List<Int> { wishes.map(((food, _)) => Int(food)) }

fn without_repeats(wishes: [(Food, Small)]) -> List<(Food, Small)> {
  Map.of(wishes, wish => (wish.0, wish)).values()
}

fn dish_name(food: Int) -> Text { thai_menu().dishes[food - 1].name }

// ## The server's side

fn tab_of(people: [Account], who: Int, payee: Int) -> TabKeeper {
  TabKeeper { keeper: people[dana], person_id: people[who].id, collector_id: people[payee].id }
}

fn send_step(posted: PostedLunch, people: [Account], step: Step) {
  match step {
    :pick(who, sent) => {
      wishes = without_repeats(sent)
      posted.pick(people[who], foods(wishes), wishes.map(((_, note)) => notes[note]))
    }
    :withdraw(who) => people[who].send(posted.withdrawing(people[who]))
    :limit(food, portions) => posted.limit(food, portions)
    :correct_price(food, is_up) =>
      posted.edit_menu(it => it.dishes[food - 1].price += if is_up { 0.21 } else { -0.21 })
    :set_lunchtime(days) =>
      posted.edit_menu(it => it.lunchtime = days.map(count => it.cutoff + 24h * count))
    :close => posted.close()
    :place(odd_cents, is_by_eli) => {
      who = eli_or_dana(is_by_eli)
      people[who].send(
        posted.run_by(people[who]).placing(Money.units(300 + odd_cents), "{names[who]}'s jar")
      )
    }
    :reopen => posted.reopen()
    :cancel => posted.cancel()
    :enter(who, is_with_eli, sum) => {
      tab = tab_of(people, who, eli_or_dana(is_with_eli))
      cents = cents_of(sum, tab.balance().units)
      tab.enter(if cents < 0 { Kind.refund } else { Kind.payment }, Money.units(cents.abs()))
    }
    :void(who, is_with_eli, number) => tab_of(people, who, eli_or_dana(is_with_eli)).void(number)
    :move(who, is_with_eli, number, payer) => {
      tab = tab_of(people, who, eli_or_dana(is_with_eli))
      people[eli].send(tab.moving(number, people[payer].id))
    }
    :restart => {
      kill()
      start([])
    }
  }
}

fn check_call_sheet(posted: PostedLunch, model: Model) {
  (sheet, plates) = (posted.sheet(), model.plates())

  // The kitchen makes a box for each portion that it hears.
  var boxes = List<Text>()
  for line in sheet.lines {
    var labels = line.variations.flat_map(it => List.filled(it.count, it.note.lower_ascii()))
    labels.grow_by(line.count - labels.size, "")
    boxes.extend(labels.map(label => "{line.name}: {label}"))
    expect line.cost.units == model.prices[line.dish_id] * line.count
  }

  wanted =
    plates.filter_map(plate => plate.map(it => "{dish_name(it.food)}: {it.note.lower_ascii()}"))
  expect boxes.sorted() == wanted.sorted()
  expect sheet.lines.map(it => it.dish_id)
    == [1, 2, 3, 4].filter(food => plates.any(it => it?.food == food))
  expect sheet.picked
    == [1, 2, 3, 4].filter(food => model.line.any(it => foods(it.wishes).has(food)))

  var fallbacks = List<(Text, List<Text>, Int?)>()
  for place, person in model.line {
    missed = foods(person.wishes)[..(plates[place]?.rank else person.wishes.size)].map(dish_name)
    if not missed.is_empty() {
      fallbacks.push((names[person.who], missed, plates[place]?.food))
    }
  }

  expect sheet.fallbacks.map(it => (it.name, it.missed, it.meal?.dish.id)) == fallbacks
}

fn check_handout(posted: PostedLunch, books: Books, lunch: Int) {
  model = books.lunches[lunch]
  diners = posted.diners()
  expect diners.size == model.line.size
  for place, person in model.line {
    (diner, plate) =
      (diners[place], if model.stage is :canceled { none } else { model.plates()[place] })
    expect diner.name == names[person.who] and diner.place == place + 1
    expect diner.dish == plate.map(it => dish_name(it.food)) and diner.note == (plate?.note else "")
    expect diner.bill?.due.units == person.due
      and (diner.bill?.left.units else 0) == books.left_of(lunch, person.who)
    expect diner.tab?.standing.balance.units
      == if person.who == model.payee() { none } else { books.owed(person.who, model.payee()) }
  }
}

fn check_own_screens(posted: PostedLunch, books: Books, lunch: Int, who: Int, account: Account) {
  model = books.lunches[lunch]
  place = model.line.find_where(it => it.who == who)
  (person, plates) = (place.map(it => model.line[it]), model.plates())
  plate = if place is some(index) { plates[index] } else { none }

  seen = posted.seen_by(account)
  expect seen.people_in_line == model.line.size and seen.mine?.place == place.map(it => it + 1)
  expect seen.mine?.meal?.dish.id == plate?.food and seen.mine?.meal?.note == plate?.note
  (price_then, price_now) =
    (person?.prices_seen.get(plate?.food else 0), model.prices[plate?.food else 0])
  expect seen.mine?.earlier_price?.units == if price_then == price_now { none } else { price_then }
  expect seen.bill?.due.units == person?.due
    and (seen.bill?.left.units else 0) == books.left_of(lunch, who)
  expect seen.tab?.balance.units
    == if who == model.payee() { none } else { books.owed(who, model.payee()) }
  expect Map.of(
    seen.scarce,
    it => (it.dish_id, it.left + plates.count(got => got?.food == it.dish_id)),
  ) == model.limits

  expect seen.collector == names[model.payee()]
    and seen.menu.how_to_pay == instructions(model.payee())

  past = account.send(Server.history.page(Query {})).rows.first_where(it => it.id == posted.id)
  eaten = if model.stage is :ordered { plate } else { none }
  expect past?.dish == eaten.map(it => dish_name(it.food))
  expect past?.cost?.units == if eaten is none { none } else { person?.due }
}

fn instructions(payee: Int) -> Text {
  if payee == eli { "Eli's jar" } else { "Cash, or Venmo @dana" }
}

fn check_tabs(posted_lunches: [PostedLunch], books: Books, reader: Int, account: Account) {
  var expected = List<(Text, Text, Bool, Int, Text)>()
  for who in 0..names.size {
    for payee in [dana, eli] {
      if not books.has_tab(who, payee) or (who != reader and reader != dana and reader != eli) {
        continue
      }

      has_eaten =
        books.bills_of(who, payee).any(((it, _)) => books.lunches[it].stage is not :canceled)
      how_to_pay = if has_eaten { instructions(payee) } else { "" }
      expected.push((names[who], names[payee], who == reader, books.owed(who, payee), how_to_pay))
    }
  }

  listed = account.send(Server.tabs.list())
  expect listed.map(
    it => (
      it.tab.name,
      it.tab.collector,
      it.is_mine,
      Int(it.tab.standing.balance.units),
      it.how_to_pay,
    )
  ) == expected.sorted()

  for row in listed.filter(it => it.is_mine) {
    payee = eli_or_dana(row.tab.collector == "Eli")
    statement =
      account.send(Server.tabs.statement(row.tab.standing.person_id, row.tab.standing.collector_id))
    expect statement.tab == row.tab
    expect statement.bills.map(it => (it.lunch_id, Int(it.due.units), Int(it.left.units)))
      == books.bills_of(reader, payee)
        .map(((it, due)) => (posted_lunches[it].id, due, books.left_of(it, reader)))
    expect statement.entries.map(
      it => (it.kind is :refund, Int(it.amount.units), it.voided is not none)
    ) == books.entries_of(reader, payee).map(it => (it.cents < 0, it.cents.abs(), it.is_voided))
    expect statement.entries.map(it => (name_on(it.moved_from), name_on(it.moved?.to)))
      == books.entries_of(reader, payee)
        .map(it => (name_for(reader, it.came_from), name_for(reader, it.went_to)))
  }
}

fn name_on(other: OtherTab?) -> Text? {
  match try other {
    :hidden => "someone"
    :of(_, name) => name
  }
}

fn name_for(reader: Int, other: Int?) -> Text? {
  name = names[try other]
  if reader == dana or reader == eli { name } else { "someone" }
}

type Steps = List<Step> where it.size <= 6

// Random steps alone would seldom get as far as a refund, so they go between the steps of a full
// day. A second lunch has the same people in line, and may share their tabs. Its lunchtime is on
// Tuesday, so it can be the older, the newer or tied.
test "the server agrees with a plain model of the day" (
  while_picking: Steps,
  once_placed: Steps,
  once_reopened: Steps,
  at_the_end: Steps,
  are_placed_by_eli: (Bool, Bool),
  real_payer: Who,
) with scenarios {
  set_time_limit(5m)
  var day: List<Step> = [:pick(2, [(curry, 1), (soup, 3)]), :pick(1, [(curry, 2)])]
  day += while_picking
    + [Step.close, :place(1, are_placed_by_eli.0), :enter(1, are_placed_by_eli.0, :whole_balance)]
  day += once_placed + [Step.reopen, :limit(curry, 1), :move(1, false, 0, real_payer)]
  day += once_reopened + [Step.place(2, are_placed_by_eli.1)] + at_the_end

  play(() => {
    office = Office()
    posted = PostedLunch(office.dana)
    people = [office.dana, office.ann, office.bo, invited("Cy"), office.eli]
    var books = Books {}
    posted_lunches = [copy posted, PostedLunch(office.dana)]
    for step in [
      Step.pick(1, [(soup, 3)]),
      :pick(dana, [(curry, 0)]),
      :set_lunchtime(1),
      :close,
      :place(3, false),
      :enter(1, false, :small_payment),
    ] {
      expect books.take_step(1, step)
      send_step(posted_lunches[1], people, step)
    }

    for step in day {
      if books.take_step(0, step) {
        send_step(posted, people, step)
      } else {
        expect send_step(posted, people, step) fails e and e.kind is :invalid | :not_found
      }

      compare(posted_lunches, people, books, lunch: 0)
    }

    compare(posted_lunches, people, books, lunch: 1)
  })
}

fn compare(posted_lunches: [PostedLunch], people: [Account], books: Books, lunch: Int) {
  check_call_sheet(posted_lunches[lunch], books.lunches[lunch])
  check_handout(posted_lunches[lunch], books, lunch)
  for who, account in people {
    check_own_screens(posted_lunches[lunch], books, lunch, who, account)
    check_tabs(posted_lunches, books, who, account)
  }
}
