// The office in which most scenes play. A scene starts on Monday 2027-03-01, just after 09:00 UTC.
import calls { Edit, ExportCall, Seen }
import time
import server/scenarios { wait }
import ../../share/money { Amount, Price }
import ../calling { CallSheet }
import ../lunches { LunchView }
import ../menu { Dish, DishId, Menu }
import ../menus
import ../ordering
import ../payments { Diner }
import ../picking
import ../picks { Choice, Choices }
import ../portions { Portions }
import ./accounts { Account, invited }

pub const pad_thai = 1
pub const curry = 2
pub const rolls = 3
pub const soup = 4

pub fn monday_at(clock: Str) -> Moment {
  time.parse("2027-03-01T{clock}:00Z") else panic("that isn't a time of day")
}

pub fn thai_menu() -> Menu {
  Menu {
    restaurant: "Thai Garden",
    phone: "555-0142",
    cutoff: monday_at("11:00"),
    how_to_pay: "Cash, or Venmo @dana",
    dishes: [
      Dish { id: pad_thai, name: "Pad thai", description: "Noodles and peanuts", price: 12.50 },
      Dish { id: curry, name: "Green curry", price: 14.25 },
      Dish { id: rolls, name: "Spring rolls", price: 7.00 },
      Dish { id: soup, name: "Tom yum", price: 9.75 },
    ],
  }
}

// Dana is a coordinator, and has posted `thai_menu` as the lunch that has this id.
pub data Office { dana: Account, id: Text }

pub fn Office.new() -> Office { Office.led_by(invited("Dana", :coordinator)) }

pub fn Office.led_by(dana: Account, menu: Menu = thai_menu()) -> Office {
  Office { dana, id: dana.send(Server.menus.post(menu)) }
}

// The same lunch, with another coordinator doing Dana's part.
pub fn Office.run_by(self, coordinator: Account) -> Office { Office { dana: coordinator, id: @id } }

pub fn wait_until(clock: Str) { wait(monday_at(clock) - Clock.now()) }

pub fn Office.menu(self) -> Menu { @dana.send(Server.menus.one(@id)) }

pub fn Office.edit_menu(self, make_edit: fn(edit Menu)) {
  saved = @menu()
  var edited = copy saved
  make_edit(edit edited)
  _ = @dana.send(Server.menus.update(@id, Edit.of(saved, edited)))
}

pub fn Office.seen_by(self, person: Account) -> LunchView { person.send(Server.lunches.one(@id)) }

// The call that this person's page would make now. `notes` go with the first of the dishes.
pub fn Office.picking(
  self,
  person: Account,
  dishes: [DishId],
  notes: [Str] = [],
) -> ExportCall<Choices> {
  seen = @seen_by(person)
  choices = List.filled_by(dishes.size, rank => Choice {
    dish_id: dishes[rank],
    note: notes.get(rank) else "",
  })

  Server.picking.submit(
    @id,
    Seen.of(seen.menu.dishes),
    Edit.of(seen.mine?.choices else [], choices),
  )
}

pub fn Office.pick(self, person: Account, dishes: [DishId], notes: [Str] = []) {
  _ = person.send(@picking(person, dishes, notes))
}

pub fn Office.withdrawing(self, person: Account) -> ExportCall<()> {
  Server.picking.withdraw(@id, Seen.of(@seen_by(person).mine?.choices else []))
}

pub fn Office.limit_of(self, dish: DishId) -> Portions? {
  @seen_by(@dana).scarce.first_where(it => it.dish_id == dish)?.limit
}

pub fn Office.limiting(self, dish: DishId, limit: Portions?) -> ExportCall<()> {
  Server.calling.set_limit(@id, dish, Seen.of(@limit_of(dish)), limit)
}

pub fn Office.limit(self, dish: DishId, limit: Portions?) { @dana.send(@limiting(dish, limit)) }

pub fn Office.close(self) { @dana.send(Server.menus.close_now(@id)) }

pub fn Office.sheet(self) -> CallSheet { @dana.send(Server.calling.sheet(@id)) }

pub fn Office.placing(self, extra: Price, how_to_pay: Str = "") -> ExportCall<()> {
  sheet = @sheet()
  Server.ordering.place(
    @id,
    Seen.of(sheet.lines),
    Seen.of(sheet.is_covering),
    extra,
    Text(how_to_pay),
  )
}

pub fn Office.place_order(self, extra: Price, how_to_pay: Str = "") {
  @close()
  @dana.send(@placing(extra, how_to_pay))
}

pub fn Office.reopening(self) -> ExportCall<()> {
  Server.ordering.reopen(@id, Seen.of(@sheet().lines))
}

pub fn Office.reopen(self) { @dana.send(@reopening()) }

pub fn Office.cancel(self) { @dana.send(Server.ordering.cancel(@id)) }

pub fn Office.diners(self) -> List<Diner> { @dana.send(Server.payments.diners(@id)) }

pub data Crowd { eli: Account, ann: Account, cy: Account, bo: Account }

// Four coworkers submit, in an order that isn't that of their names or their accounts.
pub fn Office.crowd(self) -> Crowd {
  (ann, bo, cy, eli) = (invited("Ann"), invited("Bo"), invited("Cy"), invited("Eli"))
  @pick(eli, [curry, soup], ["Mild"])
  @pick(ann, [curry, soup, pad_thai], ["mild ", "Extra lime", "No peanuts"])
  @pick(cy, [curry, soup])
  @pick(bo, [pad_thai])
  Crowd { eli, ann, cy, bo }
}
