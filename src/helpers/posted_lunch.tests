// A lunch that has been posted, and the calls that people make about it.
// A scene starts on Monday 2027-03-01, just after 09:00 UTC.
import calls { Edit, ExportCall, Seen }
import time
import server/scenarios { wait }
import ../../share/money { Price }
import ../calling { CallSheet }
import ../handout { Diner }
import ../lunches { LunchView }
import ../menu { Dish, DishId, Menu }
import ../menus
import ../ordering
import ../picking
import ../picks { Choice, Choices }
import ../portions { Portions }
import ./accounts { Account }

pub const pad_thai = 1
pub const curry = 2
pub const rolls = 3
pub const soup = 4

pub fn monday_at(clock: Str) -> Moment {
  time.parse("2027-03-01T{clock}:00Z") else panic("that isn't a time of day")
}

pub fn thai_menu() -> Menu {
  Menu {
    restaurant: "Thai Garden",
    phone: "555-0142",
    cutoff: monday_at("11:00"),
    how_to_pay: "Cash, or Venmo @dana",
    dishes: [
      Dish { id: pad_thai, name: "Pad thai", description: "Noodles and peanuts", price: 12.50 },
      Dish { id: curry, name: "Green curry", price: 14.25 },
      Dish { id: rolls, name: "Spring rolls", price: 7.00 },
      Dish { id: soup, name: "Tom yum", price: 9.75 },
    ],
  }
}

// The same, for lunch at 12:30 on a day of that week. Day 0 is Monday.
pub fn thai_menu_on(day: Int) -> Menu {
  Menu { ..thai_menu(), lunchtime: monday_at("12:30") + 24h * day }
}

// `coordinator` runs it, and is its poster unless `run_by` names another.
pub data PostedLunch { coordinator: Account, id: Text }

pub fn PostedLunch.new(poster: Account, menu: Menu = thai_menu()) -> PostedLunch {
  PostedLunch { coordinator: poster, id: poster.send(Server.menus.post(menu)) }
}

pub fn PostedLunch.run_by(self, coordinator: Account) -> PostedLunch {
  PostedLunch { coordinator, id: @id }
}

pub fn wait_until(clock: Str) { wait(monday_at(clock) - Clock.now()) }

pub fn PostedLunch.menu(self) -> Menu { @coordinator.send(Server.menus.one(@id)) }

pub fn PostedLunch.edit_menu(self, make_edit: fn(edit Menu)) {
  saved = @menu()
  var edited = copy saved
  make_edit(edit edited)
  _ = @coordinator.send(Server.menus.update(@id, Edit.of(saved, edited)))
}

pub fn PostedLunch.seen_by(self, person: Account) -> LunchView {
  person.send(Server.lunches.one(@id))
}

// The call that this person's page would make now. `notes` go with the first of the dishes.
pub fn PostedLunch.picking(
  self,
  person: Account,
  dishes: [DishId],
  notes: [Str] = [],
) -> ExportCall<Choices> {
  seen = @seen_by(person)
  choices = List.filled_by(dishes.size, rank => Choice {
    dish_id: dishes[rank],
    note: notes.get(rank) else "",
  })

  Server.picking.submit(
    @id,
    Seen.of(seen.menu.dishes),
    Edit.of(seen.mine?.choices else [], choices),
  )
}

pub fn PostedLunch.pick(self, person: Account, dishes: [DishId], notes: [Str] = []) {
  _ = person.send(@picking(person, dishes, notes))
}

pub fn PostedLunch.withdrawing(self, person: Account) -> ExportCall<()> {
  Server.picking.withdraw(@id, Seen.of(@seen_by(person).mine?.choices else []))
}

pub fn PostedLunch.limit_of(self, dish: DishId) -> Portions? {
  @seen_by(@coordinator).scarce.first_where(it => it.dish_id == dish)?.limit
}

pub fn PostedLunch.limiting(self, dish: DishId, limit: Portions?) -> ExportCall<()> {
  Server.calling.set_limit(@id, dish, Seen.of(@limit_of(dish)), limit)
}

pub fn PostedLunch.limit(self, dish: DishId, limit: Portions?) {
  @coordinator.send(@limiting(dish, limit))
}

pub fn PostedLunch.close(self) { @coordinator.send(Server.menus.close_now(@id)) }

pub fn PostedLunch.sheet(self) -> CallSheet { @coordinator.send(Server.calling.sheet(@id)) }

pub fn PostedLunch.placing(self, extra: Price, how_to_pay: Str = "") -> ExportCall<()> {
  sheet = @sheet()
  Server.ordering.place(
    @id,
    Seen.of(sheet.lines),
    Seen.of(sheet.is_covering),
    extra,
    Text(how_to_pay),
  )
}

pub fn PostedLunch.place_order(self, extra: Price, how_to_pay: Str = "") {
  @close()
  @coordinator.send(@placing(extra, how_to_pay))
}

pub fn PostedLunch.reopening(self) -> ExportCall<()> {
  Server.ordering.reopen(@id, Seen.of(@sheet().lines))
}

pub fn PostedLunch.reopen(self) { @coordinator.send(@reopening()) }

pub fn PostedLunch.cancel(self) { @coordinator.send(Server.ordering.cancel(@id)) }

pub fn PostedLunch.diners(self) -> List<Diner> { @coordinator.send(Server.handout.diners(@id)) }
