// Brings data from before there were tabs up to date, once, before any request is served.
import server/private_rows { Private }
import server/rules
import ../share/money { Amount }
import ./access
import ./entry { Entry }
import ./state { State, database }

// It's one change, so a crash leaves either all of it done or none.
pub fn run() {
  if database.state().has_tabs { return }
  database.change(rules.no_caller(), (db, _) => add_payments(edit db))
}

// What was paid on each bill becomes one payment on its tab.
pub fn add_payments(edit db: State) {
  if db.has_tabs { return }
  db.has_tabs = true

  for ((lunch_id, person_id), stored) in db.bills.all().to_list() {
    invariant only_adds_old_payments(old db, db)

    bill = stored.read(private_rows.read_as(person_id)) else panic("it's filed under its owner")
    collector_id = db.lunches.read(lunch_id, it => it.collector_id()) else panic("lunches stay")
    if bill.paid_before_tabs == 0 or person_id == collector_id { continue }

    amount = Amount.of(bill.paid_before_tabs) else panic("at most 19,998 could be paid on a bill")
    number = db.entries.count_under((person_id, collector_id))
    payment = Entry { kind: :payment, amount, made: none }
    db.entries.insert((person_id, collector_id, number), Private(person_id, payment))
  }
}

spec fn only_adds_old_payments(was: State, db: State) -> Bool {
  every key: (Text, Text, Int) {
    identical(db.entries.row(key), was.entries.row(key))
      or (was.entries.row(key) is none
        and access.saved_entry(db, key) is some(added)
        and added == Entry { kind: :payment, amount: added.amount, made: none })
  }
}
