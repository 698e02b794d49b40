import ../share/money { Amount }
import ./entry { Kind, Link, Move, Stamp }

fn entered(kind: Kind, amount: Amount, is_voided: Bool = false) -> Entry {
  stamp = Stamp { person_id: "dana", at: Moment.epoch() }
  Entry { kind, amount, made: stamp, voided: if is_voided { stamp } else { none } }
}

fn ledger_of(dues: [Money], entries: [Entry]) -> Ledger {
  Ledger { bills: dues.map(due => TabBill { lunch_id: "", due }), entries }
}

test "a payment covers the oldest bills, and the rest of it is credit" {
  expect Ledger {}.balance() == 0 and Ledger {}.left_to_pay().is_empty()
  var anns = ledger_of([14.25, 8.00, 12.50], [entered(:payment, 20)])
  expect anns.balance() == 14.75 and anns.left_to_pay() == [0, 2.25, 12.50]
  anns.entries.push(entered(:payment, 30))
  expect anns.balance() == -15.25 and anns.left_to_pay() == [0, 0, 0]
}

test "a refund is taken back from the newest bills, and what's voided counts for nothing" {
  anns = ledger_of(
    [14.25, 8.00, 12.50, 14.25],
    [entered(:payment, 20), entered(:payment, 30, is_voided: true), entered(:refund, 1)],
  )

  expect anns.balance() == 30.00 and anns.left_to_pay() == [0, 3.25, 12.50, 14.25]
}

test "a payment that has been moved away counts for nothing, and is a new revision" {
  var anns = ledger_of([14.25], [entered(:payment, 8)])
  (revision, made) = (anns.revision(), Stamp { person_id: "eli", at: Moment.epoch() })
  anns.entries[0].moved = Move { made, to: Link { person_id: "bo", number: 0 } }
  expect anns.balance() == 14.25 and anns.left_to_pay() == [14.25] and anns.revision() > revision
}

type Cents = Int where 0 <= it <= 9

test "it matches paying off the bills a cent at a time" (dues: List<Cents>, paid: List<Cents>) {
  var left = dues.map(due => Int(due)), credit = 0
  for _ in 0..paid.sum(cents => cents + 1) {
    if left.find_where(it => it > 0) is some(oldest) { left[oldest] -= 1 } else { credit += 1 }
  }

  ledger = ledger_of(
    dues.map(due => Money.units(due)),
    paid.map(cents => entered(:payment, Money.units(cents + 1))),
  )

  expect ledger.left_to_pay().map(it => it.units) == left
  expect ledger.balance().units == left.sum() - credit
}
