// How a lunch ends: its order is placed, which sends out the bills, or it's canceled.
import calls { Seen }
import server/backend { Staff, Tx }
import server/private_rows { Private }
import ../share/money { Money, Price }
import ./access
import ./bill { Bill }
import ./lunch { Cover, Lunch }
import ./menu { Menu, Remark }
import ./order { OrderLine, Outcome }
import ./roles { Role }
import ./state { State }

// `read_aloud` is the list that the coordinator gave the restaurant. `extra` is delivery and tip.
// `is_covering` is whether they were told that everyone will pay them, and asked for `how_to_pay`.
export mutation place(
  staff: Staff,
  edit db: State,
  edit tx: Tx,
  id: Text,
  read_aloud: Seen<List<OrderLine>>,
  is_covering: Seen<Bool>,
  extra: Price,
  how_to_pay: Remark = "",
) {
  // Once picks are closed, a sheet that's up to date and has something on it is never refused.
  claim if staff.role >= Role.coordinator.rank() and (old db).lunches.row(id) is some(was) {
    succeeds
      == ((was.stage == :reopened or (was.stage == :posted and was.menu.cutoff <= old tx.now))
        and read_aloud.value
          == Outcome(was, access.line(old db, access.coordinator(staff), id)).lines(was.menu)
        and read_aloud.value.size > 0
        and is_covering.value == (was.stage == :posted and was.collector_id() != old tx.user_id))
  }

  // The poster's instructions give way just to those of a coordinator who is covering.
  claim if succeeds {
    (old db).lunches.row(id) is some(was)
      and db.lunches.row(id)
        == if is_covering.value {
          Lunch {
            ..was,
            stage: :ordered,
            extra,
            menu: Menu { ..was.menu, how_to_pay },
            cover: Cover { person_id: old tx.user_id, posters_how_to_pay: was.menu.how_to_pay },
          }
        } else {
          Lunch { ..was, stage: :ordered, extra }
        }
  }

  // Everyone in line is billed for the lunch that they get.
  claim if succeeds and (old db).is_valid() {
    (old db).lunches.row(id) is some(was)
      and bills_everyone(
        db,
        id,
        Outcome(was, access.line(old db, access.coordinator(staff), id)),
        extra,
      )
  }

  viewer = access.coordinator(staff)
  var lunch = access.lunch(db, viewer, id)
  lunch.check_is_undecided()
  if lunch.is_open(tx.now) {
    fail calls.invalid("People are still picking. Close picks first.")
  }

  outcome = Outcome(lunch, access.line(db, viewer, id))
  prove if db.is_valid() { outcome.servings.all_distinct(it => it.person_id) }
  prove if db.is_valid() {
    every serving in outcome.servings { db.picks.row((id, serving.person_id)) is not none }
  }

  lines = outcome.lines(lunch.menu)
  read_aloud.check_unchanged(
    lines,
    "The list has just changed. Check it with the restaurant, and try again.",
  )
  if lines.is_empty() {
    fail calls.invalid("There's nothing to order. Cancel the lunch instead.")
  }

  is_covering.check_unchanged(
    lunch.would_be_covered_by(tx.user_id),
    "Who is paid for this lunch has just changed. Check it, and try again.",
  )
  if is_covering.value {
    lunch.cover = Cover { person_id: tx.user_id, posters_how_to_pay: lunch.menu.how_to_pay }
    lunch.menu.how_to_pay = how_to_pay
  }

  write_bills(edit db, id, outcome.charges(extra))
  lunch.stage = :ordered
  lunch.extra = extra
  db.lunches.put(id, lunch)
}

spec fn bills_everyone(db: State, id: Text, outcome: Outcome, extra: Price) -> Bool {
  every serving in outcome.servings {
    access.saved_bill(db, (id, serving.person_id)) is some(saved)
      and outcome.is_fair_charge(saved.due, serving, extra)
  }
}

// For when the restaurant calls back. Picks stay closed, and the bills stand until it's placed
// again. `placed` is the list that the coordinator takes the restaurant to have.
export mutation reopen(staff: Staff, edit db: State, id: Text, placed: Seen<List<OrderLine>>) {
  // An order is reopened just if the coordinator has seen it as it was placed.
  claim if staff.role >= Role.coordinator.rank()
      and (old db).lunches.row(id) is some(was)
      and was.stage == :ordered {
    succeeds
        == (placed.value
          == Outcome(was, access.line(old db, access.coordinator(staff), id)).lines(was.menu))
      and if succeeds { db.lunches.row(id)?.stage == :reopened }
  }

  viewer = access.coordinator(staff)
  var lunch = access.lunch(db, viewer, id)
  if lunch.stage is :ordered { lunch.stage = :reopened }
  lunch.check_is_undecided()
  lines = Outcome(lunch, access.line(db, viewer, id)).lines(lunch.menu)
  placed.check_unchanged(lines, "The order has just changed. Check it, and try again.")
  db.lunches.put(id, lunch)
}

export mutation cancel(staff: Staff, edit db: State, id: Text) {
  claim if succeeds {
    db.lunches.row(id)?.stage == :canceled and every person_id: Text {
      db.picks.row((id, person_id)) is none or access.saved_bill(db, (id, person_id))?.due == 0
    }
  }

  viewer = access.coordinator(staff)
  var lunch = access.lunch(db, viewer, id)
  lunch.check_is_undecided()
  write_bills(edit db, id, Map())
  lunch.stage = :canceled
  db.lunches.put(id, lunch)
}

// Anyone who isn't in `charges` is charged nothing.
fn write_bills(edit db: State, id: Str, charges: Map<Text, Money>) {
  claim every key: (Text, Text) {
    if key.0 == id and db.picks.row(key) is not none {
      is_billed(db, key, charges)
    } else {
      identical(db.bills.row(key), (old db).bills.row(key))
    }
  }

  keys = db.picks.all().under(id).keys()
  for done, (_, person_id) in keys {
    invariant every key: (Text, Text) {
      if keys[..done].has(key) {
        is_billed(db, key, charges)
      } else {
        identical(db.bills.row(key), (old db).bills.row(key))
      }
    }

    db.bills.put((id, person_id), Private(person_id, Bill { due: charges.get(person_id) else 0 }))
  }
}

spec fn is_billed(db: State, key: (Text, Text), charges: Map<Text, Money>) -> Bool {
  (_, person_id) = key
  db.bills.row(key)?.owner == person_id
    and access.saved_bill(db, key)?.due == (charges.get(person_id) else 0)
}
