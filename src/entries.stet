// How a coordinator enters a payment or a refund, voids one, and moves a payment to someone else's
// tab. The app itself moves no money.
import calls { Seen }
import server/backend { Staff, Tx }
import server/members { Member }
import server/private_rows { Private }
import ../share/money { Amount }
import ./access { Viewer }
import ./entry { Entry, Kind, Link, Move, Stamp }
import ./ledger { Ledger }
import ./menu { Remark }
import ./people { Person }
import ./roles { Role }
import ./saved_tabs
import ./state { State, database }
import ./tabs { Standing }

// What it takes to void the entry that was just made.
pub data Receipt { standing: Standing, number: Int }

export mutation enter(
  staff: Staff,
  edit db: State,
  edit tx: Tx,
  seen: Seen<Standing>,
  kind: Kind,
  amount: Amount,
  note: Remark = "",
) -> Receipt {
  spec tab_id = (seen.value.person_id, seen.value.collector_id)

  // It's taken just if the page is up to date, the tab is open or may be, and there's the credit
  // for a refund.
  claim if staff.role >= Role.coordinator.rank() {
    succeeds
      == (saved_tabs.tab(old db, access.coordinator(staff), tab_id.0, tab_id.1) returns was
        and is_as_seen(was, seen.value)
        and (not was.is_empty()
          or may_open((old tx.members).get(tab_id.0), (old tx.members).get(tab_id.1)))
        and (kind == :payment or amount.units <= -was.balance().units))
  }

  // It's saved as it was sent, on that tab, and takes no other entry's place.
  claim if succeeds {
    (old db).entries.row((tab_id.0, tab_id.1, result.number)) is none
      and access.saved_entry(db, (tab_id.0, tab_id.1, result.number))
        == Entry { kind, amount, note, made: Stamp { person_id: old tx.user_id, at: old tx.now } }
      and db.entries.differs_only_at((old db).entries, (tab_id.0, tab_id.1, result.number))
  }

  // Nobody is refunded into debt.
  claim if succeeds and kind == :refund { result.standing.balance <= 0 }

  Standing { person_id, collector_id, .. } = seen.value
  var ledger = ledger_as_seen(db, access.coordinator(staff), seen)
  if ledger.is_empty() {
    check_may_open(tx.members.get(person_id), tx.members.get(collector_id))
  }

  if kind is :refund and ledger.balance() + amount > 0 {
    fail calls.invalid("A refund can't be more than the credit.", field: "amount")
  }

  number = ledger.entries.size
  entry = Entry { kind, amount, note, made: Stamp { person_id: tx.user_id, at: tx.now } }
  db.entries.insert((person_id, collector_id, number), Private(person_id, entry))
  ledger.entries.push(entry)
  Receipt { standing: Standing(person_id, collector_id, ledger), number }
}

export mutation void(staff: Staff, edit db: State, edit tx: Tx, seen: Seen<Standing>, number: Int) {
  spec key = (seen.value.person_id, seen.value.collector_id, number)

  // It's voided just if the page is up to date, and the refunds wouldn't then exceed the payments.
  claim if staff.role >= Role.coordinator.rank() {
    succeeds
      == (saved_tabs.tab(old db, access.coordinator(staff), key.0, key.1) returns was
        and is_as_seen(was, seen.value)
        and was.entries.get(number) is some(mistake)
        and mistake.counts()
        and if mistake.kind == :payment {
          was.total_of(:refund) <= was.total_of(:payment) - mistake.amount.units
        } else {
          was.total_of(:refund) - mistake.amount.units <= was.total_of(:payment)
        })
  }

  // That entry is marked, and no other is touched.
  claim if succeeds {
    access.saved_entry(old db, key) is some(was)
      and access.saved_entry(db, key)
        == Entry { ..was, voided: Stamp { person_id: old tx.user_id, at: old tx.now } }
      and db.entries.differs_only_at((old db).entries, key)
  }

  Standing { person_id, collector_id, .. } = seen.value
  ledger = ledger_as_seen(db, access.coordinator(staff), seen)
  saved = entry_to_take_back(ledger, number)
  voided = Entry { ..saved, voided: Stamp { person_id: tx.user_id, at: tx.now } }
  db.entries.put((person_id, collector_id, number), Private(person_id, voided))
}

// `payer_id` is whoever really paid. The page needn't have seen their tab.
export mutation move(
  staff: Staff,
  edit db: State,
  edit tx: Tx,
  seen: Seen<Standing>,
  number: Int,
  payer_id: Text,
) {
  spec key = (seen.value.person_id, seen.value.collector_id, number)
  claim if succeeds { staff.role >= Role.coordinator.rank() }
  claim if fails { identical(db, old db) }

  // It's moved just if the page is up to date, it's a payment that counts and that no refund rests
  // on, and a payment could be entered for the second person.
  claim if staff.role >= Role.coordinator.rank() {
    succeeds
      == (saved_tabs.tab(old db, access.coordinator(staff), key.0, key.1) returns was
        and is_as_seen(was, seen.value)
        and was.entries.get(number) is some(mistake)
        and mistake.kind == :payment
        and mistake.counts()
        and was.total_of(:refund) <= was.total_of(:payment) - mistake.amount.units
        and payer_id != key.0
        and saved_tabs.tab(old db, access.coordinator(staff), payer_id, key.1) returns other
        and (not other.is_empty()
          or may_open((old tx.members).get(payer_id), (old tx.members).get(key.1))))
  }

  // That entry is marked, the second person gets its amount and note, and no other is touched.
  claim if succeeds {
    made = Stamp { person_id: old tx.user_id, at: old tx.now }
    to = Link { person_id: payer_id, number: (old db).entries.count_in(:under((payer_id, key.1))) }
    new_key = (payer_id, key.1, to.number)
    access.saved_entry(old db, key) is some(was)
      and access.saved_entry(db, key) == Entry { ..was, moved: Move { made, to } }
      and (old db).entries.row(new_key) is none
      and access.saved_entry(db, new_key) == Entry {
        kind: :payment,
        amount: was.amount,
        note: was.note,
        made,
        moved_from: Link { person_id: key.0, number },
      }
      and every other: (Text, Text, Int) {
        other == key
          or other == new_key
          or identical(db.entries.row(other), (old db).entries.row(other))
      }
  }

  // No bill changes, and only the second tab has one more entry. move_balances.stet goes on from
  // here.
  claim identical(db.lunches, (old db).lunches) and identical(db.bills, (old db).bills)
  claim if succeeds {
    every tab: (Text, Text) {
      db.entries.count_in(:under(tab)) - (old db).entries.count_in(:under(tab))
        == if tab == (payer_id, key.1) { 1 } else { 0 }
    }
  }

  Standing { person_id, collector_id, .. } = seen.value
  viewer = access.coordinator(staff)
  saved = entry_to_take_back(ledger_as_seen(db, viewer, seen), number)
  prove access.saved_entry(db, (person_id, collector_id, number)) == saved
  if saved.kind is :refund { fail calls.invalid("A refund can't be moved.") }
  if payer_id == person_id or payer_id == collector_id {
    fail calls.invalid("Choose someone other than the two people on this tab.", field: "payer_id")
  }

  payers_tab = saved_tabs.tab(db, viewer, payer_id, collector_id)
  if payers_tab.is_empty() {
    check_may_open(tx.members.get(payer_id), tx.members.get(collector_id))
  }

  made = Stamp { person_id: tx.user_id, at: tx.now }
  to = Link { person_id: payer_id, number: payers_tab.entries.size }
  prove to.number == db.entries.count_in(:under((payer_id, collector_id)))
  Entry { kind, amount, note, .. } = saved
  left = Entry { ..saved, moved: Move { made, to } }
  arrived = Entry { kind, amount, note, made, moved_from: Link { person_id, number } }
  db.entries.put((person_id, collector_id, number), Private(person_id, left))
  db.entries.insert((payer_id, collector_id, to.number), Private(payer_id, arrived))
}

// Everyone for whom a payment to this coordinator could be entered, and so moved.
export query payers(staff: Staff, collector_id: Text) -> List<Person> {
  open_tabs = saved_tabs.tab_ids(database.state(), access.coordinator(staff))
  takes_new_tabs = is_current_coordinator(database.members().get(collector_id))
  people.list(staff).filter(person => {
    may_be_opened = takes_new_tabs and may_start_paying(database.members().get(person.id))
    person.id != collector_id and (may_be_opened or open_tabs.has((person.id, collector_id)))
  })
}

spec fn is_as_seen(ledger: Ledger, seen: Standing) -> Bool {
  seen.balance == ledger.balance() and seen.revision == ledger.revision()
}

spec fn may_open(person: Member?, collector: Member?) -> Bool {
  person is some(payer)
    and collector is some(payee)
    and payer.role >= Role.coworker.rank()
    and payee.role >= Role.coordinator.rank()
    and not (payer.invited or payee.invited or payee.disabled)
}

fn ledger_as_seen(db: State, viewer: Viewer, seen: Seen<Standing>) -> Ledger {
  Standing { person_id, collector_id, .. } = seen.value
  ledger = saved_tabs.tab(db, viewer, person_id, collector_id)
  seen.check_unchanged(
    Standing(person_id, collector_id, ledger),
    "That tab has just changed. Check it, and try again.",
  )

  ledger
}

// The entry that has this number, if its tab can do without it.
fn entry_to_take_back(ledger: Ledger, number: Int) -> Entry {
  saved = ledger.entries.get(number) else fail calls.not_found("There's no such entry.")
  if saved.voided is not none { fail calls.invalid("That entry has already been voided.") }
  if saved.moved is not none { fail calls.invalid("That payment has already been moved.") }
  if ledger.paid() - saved.paid() < 0 {
    fail calls.invalid("More would then have been refunded than paid. Void the refund first.")
  }

  saved
}

fn check_may_open(person: Member?, collector: Member?) {
  if not may_start_paying(person) {
    fail calls.invalid("A tab can only be opened for someone who has joined and been let in.")
  }

  if not is_current_coordinator(collector) {
    fail calls.invalid("A tab can only be opened with a current coordinator.")
  }
}

// An invitation can still be withdrawn, which would leave the tab with no account.
fn may_start_paying(account: Member?) -> Bool {
  account is some(member) and member.role >= Role.coworker.rank() and not member.invited
}

fn is_current_coordinator(account: Member?) -> Bool {
  account is some(member)
    and member.role >= Role.coordinator.rank()
    and not member.invited
    and not member.disabled
}
