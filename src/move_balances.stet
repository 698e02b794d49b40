// Proves what a move does to every tab, as a coordinator reads it. Nothing calls this code.
import calls { Seen }
import server/backend { Staff, Tx }
import ./access
import ./entries
import ./ledger { Ledger }
import ./saved_tabs
import ./state { State }
import ./tabs { Standing }

// `asked` may be any tab.
pub fn only_two_balances_change(
  staff: Staff,
  edit db: State,
  edit tx: Tx,
  seen: Seen<Standing>,
  number: Int,
  payer_id: Text,
  asked: (Text, Text),
) -> ProofOnly<Bool> {
  claim if succeeds { result }

  Standing { person_id, collector_id, .. } = seen.value
  viewer = access.coordinator(staff)
  stored = db.entries.get((person_id, collector_id, number))
  before = saved_tabs.ledger(db, viewer, asked.0, asked.1) else return proof_only(true)
  entries.move(staff, edit db, edit tx, seen, number, payer_id)
  after = saved_tabs.ledger(db, viewer, asked.0, asked.1) else return proof_only(false)
  payment = access.open(viewer, stored else return proof_only(false)) else return proof_only(false)

  rise = after.balance() - before.balance()
  prove after.bills == before.bills
  if asked == (person_id, collector_id) {
    proof replacing_an_entry(before, after, number)
    proof_only(rise.units == payment.amount.units)
  } else if asked == (payer_id, collector_id) {
    proof adding_an_entry(before, after)
    proof_only(rise.units == -payment.amount.units)
  } else {
    proof_only(after == before)
  }
}

proof fn replacing_an_entry(was: Ledger, now: Ledger, number: Int) {
  require now.bills == was.bills and now.entries.size == was.entries.size
  require 0 <= number < was.entries.size
  require every other, entry in was.entries { other == number or now.entries[other] == entry }
  claim now.balance().units - was.balance().units
    == was.entries[number].paid().units - now.entries[number].paid().units

  prove now.entries.without(number) == was.entries.without(number)
}

proof fn adding_an_entry(was: Ledger, now: Ledger) {
  require now.bills == was.bills and now.entries.size == was.entries.size + 1
  require every number, entry in was.entries { now.entries[number] == entry }
  claim now.balance().units - was.balance().units == -now.entries[was.entries.size].paid().units
}
