// An office with a week of lunches, for scenes about tabs. Day 0 is Monday.
import calls { ExportCall, Seen }
import ../../share/money { Amount, Money, Price }
import ../entries { Receipt }
import ../entry { Kind }
import ../menu { Menu }
import ../tabs { Statement }
import ./accounts { Account, invited }
import ./posted_lunch { PostedLunch, curry, monday_at, thai_menu }

// Dana and Eli are coordinators, and Ann and Bo are coworkers.
pub data Week { dana: Account, eli: Account, ann: Account, bo: Account }

pub fn Week.new() -> Week {
  Week {
    dana: invited("Dana", :coordinator),
    eli: invited("Eli", :coordinator),
    ann: invited("Ann"),
    bo: invited("Bo"),
  }
}

// She owes Dana 14.25 for Monday, 8.00 for Tuesday and 12.50 for Wednesday.
pub fn Week.with_anns_three_bills() -> Week {
  week = Week()
  dues: [Price] = [14.25, 8.00, 12.50]
  for day, due in dues { _ = week.bill(week.ann, due, day) }
  week
}

pub fn Week.post(self, day: Int) -> PostedLunch {
  menu = Menu { ..thai_menu(), lunchtime: monday_at("12:30") + 24h * day }
  PostedLunch.led_by(@dana, menu)
}

// Orders a lunch for just this person. Dana places it, unless another `placer` is given.
pub fn Week.bill(
  self,
  diner: Account,
  due: Price,
  day: Int,
  placer: Account? = none,
) -> PostedLunch {
  lunch = @post(day)
  lunch.edit_menu(it => it.dishes[1].price = due)
  lunch.pick(diner, [curry])
  lunch.run_by(placer else @dana).place_order(0, "Eli's jar")
  lunch
}

// A tab, and who reads it and makes its entries.
pub data TabKeeper { keeper: Account, person_id: Text, collector_id: Text }

pub fn Week.tab(self, person: Account, collector: Account) -> TabKeeper {
  TabKeeper { keeper: @dana, person_id: person.id, collector_id: collector.id }
}

pub fn TabKeeper.kept_by(self, keeper: Account) -> TabKeeper { TabKeeper { ..self, keeper } }

pub fn TabKeeper.statement(self) -> Statement {
  @keeper.send(Server.tabs.statement(@person_id, @collector_id))
}

pub fn TabKeeper.balance(self) -> Money { @statement().tab.standing.balance }

pub fn TabKeeper.left(self) -> List<Money> { @statement().bills.map(bill => bill.left) }

pub fn TabKeeper.entries(self) -> List<Text> {
  @statement().entries.map(it => {
    voided = if it.voided is some(voider) { ", voided by {voider.name}" } else { "" }
    "{it.kind.name} {it.amount} by {it.made?.name else "nobody"}{voided}"
  })
}

pub fn TabKeeper.entering(self, kind: Kind, amount: Amount, note: Str = "") -> ExportCall<Receipt> {
  Server.entries.enter(Seen.of(@statement().tab.standing), kind, amount, Text(note))
}

pub fn TabKeeper.enter(self, kind: Kind, amount: Amount, note: Str = "") {
  _ = @keeper.send(@entering(kind, amount, note))
}

pub fn TabKeeper.voiding(self, number: Int) -> ExportCall<()> {
  Server.entries.void(Seen.of(@statement().tab.standing), number)
}

pub fn TabKeeper.void(self, number: Int) { @keeper.send(@voiding(number)) }

pub fn TabKeeper.moving(self, number: Int, payer_id: Str) -> ExportCall<()> {
  Server.entries.move(Seen.of(@statement().tab.standing), number, Text(payer_id))
}

pub fn TabKeeper.move(self, number: Int, payer: Account) { @keeper.send(@moving(number, payer.id)) }
