// The office in which the scenes play. A scene that needs anyone else invites them.
import ../../share/money { Price }
import ./accounts { Account, invited }
import ./posted_lunch { PostedLunch, curry, pad_thai, soup, thai_menu_on }
import ./tab_keeper { TabKeeper }

// Dana and Eli are coordinators, and Ann and Bo are coworkers.
pub data Office { dana: Account, eli: Account, ann: Account, bo: Account }

pub fn Office.new() -> Office {
  Office {
    dana: invited("Dana", :coordinator),
    eli: invited("Eli", :coordinator),
    ann: invited("Ann"),
    bo: invited("Bo"),
  }
}

// She owes Dana 14.25 for Monday, 8.00 for Tuesday and 12.50 for Wednesday.
pub fn Office.with_anns_three_bills() -> Office {
  office = Office()
  dues: [Price] = [14.25, 8.00, 12.50]
  for day, due in dues { _ = office.bill(office.ann, due, day) }
  office
}

// Orders a lunch for just this person. Dana places it, unless another `placer` is given.
pub fn Office.bill(
  self,
  diner: Account,
  due: Price,
  day: Int,
  placer: Account? = none,
) -> PostedLunch {
  lunch = PostedLunch(@dana, thai_menu_on(day))
  lunch.edit_menu(it => it.dishes[1].price = due)
  lunch.pick(diner, [curry])
  lunch.run_by(placer else @dana).place_order(0, "Eli's jar")
  lunch
}

// Dana keeps it, unless `kept_by` names another.
pub fn Office.tab(self, person: Account, collector: Account) -> TabKeeper {
  TabKeeper { keeper: @dana, person_id: person.id, collector_id: collector.id }
}

pub data Crowd { gus: Account, ann: Account, cy: Account, bo: Account }

// Four coworkers submit, in an order that isn't that of their names or their accounts.
pub fn Office.crowd(self, lunch: PostedLunch) -> Crowd {
  (cy, gus) = (invited("Cy"), invited("Gus"))
  lunch.pick(gus, [curry, soup], ["Mild"])
  lunch.pick(@ann, [curry, soup, pad_thai], ["mild ", "Extra lime", "No peanuts"])
  lunch.pick(cy, [curry, soup])
  lunch.pick(@bo, [pad_thai])
  Crowd { gus, ann: @ann, cy, bo: @bo }
}
