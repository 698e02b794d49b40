// The lunches that have been posted, as everyone in the office sees them.
import json { Json }
import server/backend { Now, User }
import ../share/money { Money }
import ./access
import ./account
import ./lunch { Lunch, Phase }
import ./menu { Menu }
import ./order { Meal, Outcome, Stock }
import ./picks { Choices }
import ./saved_tabs
import ./state { State }
import ./tabs { BillView, Standing }

pub data Listing { key id: Text, restaurant: Text, day: Moment, is_canceled: Bool }

// A lunch stays on the first screen for the rest of its day, whatever the office's time zone.
const time_on_first_screen = 12h

// A lunch that was posted for a wrong date, and canceled, can never be moved or removed.
const notice_of_canceling = 24h

fn on_first_screen(db: State, viewer: access.Viewer, now: Now) -> List<(Text, Lunch)> {
  // Everyone is told that a lunch is off only when it's near enough to matter.
  claim every (_, lunch) in result { lunch.stage != :canceled or lunch.menu.day() <= now + 24h }

  // No other lunch of today's, or that's still to come, is left out.
  claim every row in access.lunches_since(db, viewer, now - 12h) {
    if row.1.stage != :canceled or row.1.menu.day() <= now + 24h { result.has(row) }
  }

  access.lunches_since(db, viewer, now - time_on_first_screen).filter(
    ((_, lunch)) => lunch.stage is not :canceled or lunch.menu.day() <= now + notice_of_canceling
  )
}

// Today's lunches and any that are still to come, soonest first.
export query current(user: User, now: Now, db: State) -> List<Listing> {
  on_first_screen(db, access.viewer(user), now).map(((id, lunch)) => {
    Listing {
      id,
      restaurant: lunch.menu.restaurant,
      day: lunch.menu.day(),
      is_canceled: lunch.stage is :canceled,
    }
  })
}

// The first place in line is 1. `meal` is none if all of the choices have run out.
// `earlier_price` is what its dish cost when the picks were last sent, if that has changed.
pub data OwnPicks {
  choices: Choices,
  place: Int,
  submitted_at: Moment,
  meal: Meal?,
  earlier_price: Money?,
}

// A lunch as one person sees it.
pub data LunchView {
  key id: Text,
  menu: Menu,
  day: Moment,
  collector: Text,  // who is paid
  may_manage: Bool,
  phase: Phase,
  people_in_line: Int,
  scarce: List<Stock>,
  mine: OwnPicks?,
  bill: BillView?,
  tab: Standing?,  // their own with the coordinator who is paid, unless that's them
}

// Pages from earlier releases, which may still be open, know it by this name.
pub LunchView is Json { collector as "coordinator" }

export query one(user: User, now: Now, db: State, id: Text) -> LunchView {
  viewer = access.viewer(user)
  view_of(db, viewer, now, id, access.lunch(db, viewer, id))
}

// The lunch that the first screen shows, which is only a canceled one if there's no other.
export query today(user: User, now: Now, db: State) -> LunchView? {
  viewer = access.viewer(user)
  lunches = on_first_screen(db, viewer, now)
  (id, lunch) = try lunches.min_by(((_, it)) => (it.stage is :canceled, it.menu.day()))
  view_of(db, viewer, now, id, lunch)
}

fn view_of(db: State, viewer: access.Viewer, now: Moment, id: Str, lunch: Lunch) -> LunchView {
  // Each person is shown their own picks, meal and bill, and that goes for a coordinator too.
  claim if db.is_valid() {
    result.mine?.choices == access.saved_picks(db, (id, viewer.id))?.choices
  }

  claim if result.mine is some(mine) {
    any serving in Outcome(lunch, access.line(db, viewer, id)).servings {
      serving.person_id == viewer.id
        and serving.place == mine.place
        and serving.meal == mine.meal
        and serving.earlier_price() == mine.earlier_price
    }
  }

  claim if db.is_valid() {
    result.bill?.due == access.saved_bill(db, (id, viewer.id))?.due
  }

  // What's left of it and their balance are those of their own tab with whoever is paid.
  claim if saved_tabs.ledger(db, viewer, viewer.id, lunch.collector_id()) is some(own) {
    result.tab?.balance == own.balance()
      and if result.bill is some(billed) { billed.left == own.left_of(id) }
  } else {
    result.tab is none and (result.bill?.left else 0) == 0
  }

  // They're told to pay whoever the bills are owed to, as the saved menu says.
  claim result.collector == account.name_of(db, lunch.collector_id()) and result.menu == lunch.menu

  line = access.line(db, viewer, id)
  outcome = Outcome(lunch, line)
  prove every serving in outcome.servings {
    if db.is_valid() {
      access.saved_picks(db, (id, serving.person_id)) == serving.picks
    }
  }

  ledger = saved_tabs.ledger(db, viewer, viewer.id, lunch.collector_id())
  LunchView {
    id,
    menu: lunch.menu,
    day: lunch.menu.day(),
    collector: account.name_of(db, lunch.collector_id()),
    may_manage: viewer.is_coordinator,
    phase: lunch.phase(now),
    people_in_line: line.size,
    scarce: outcome.scarce,
    mine: outcome.serving_for(viewer.id).map(serving => OwnPicks {
      choices: serving.picks.choices,
      place: serving.place,
      submitted_at: serving.picks.submitted_at,
      meal: serving.meal,
      earlier_price: serving.earlier_price(),
    }),
    bill: access.bill(db, viewer, id, viewer.id).map(saved => BillView(id, saved, ledger)),
    tab: ledger.map(it => Standing(viewer.id, lunch.collector_id(), it)),
  }
}
