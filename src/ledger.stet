// What a tab comes to, and which of its lunches are paid. None of this is saved, so it can't fall
// behind the bills or the entries.
import ../share/money { Money }
import ./entry { Entry }

// What's due for one lunch.
pub data TabBill { lunch_id: Text, due: Money }

// One person's bills to one coordinator, oldest first, and the entries between the two. An entry's
// number is its position.
pub data Ledger { bills: List<TabBill> = [], entries: List<Entry> = [] }

pub fn Ledger.is_empty(self) -> Bool { @bills.is_empty() and @entries.is_empty() }

// The payments, less the refunds.
pub fn Ledger.paid(self) -> Money {
  claim result.units == @total_of(:payment) - @total_of(:refund)

  @entries.sum(entry => entry.paid())
}

// In cents, and leaving out what has been voided or moved away.
pub spec fn Ledger.total_of(self, kind: entry.Kind) -> Int {
  @entries.sum(it => if it.kind == kind and it.counts() { it.amount.units } else { 0 })
}

// Below zero it's credit.
pub fn Ledger.balance(self) -> Money {
  claim result.units
    == @bills.sum(bill => bill.due.units) - @total_of(:payment) + @total_of(:refund)

  @bills.sum(bill => bill.due) - @paid()
}

// This goes up with each bill, entry, void and move, none of which is ever taken back. So it tells
// a payment that was made and voided from none at all, which the balance can't.
pub fn Ledger.revision(self) -> Int {
  @bills.size + @entries.size + @entries.count(entry => not entry.counts())
}

pub fn Ledger.left_of(self, lunch_id: Str) -> Money {
  claim any index, bill in @bills {
    bill.lunch_id == lunch_id and result == @left_to_pay()[index]
  }

  index = @bills.find_where(it => it.lunch_id == lunch_id) else panic("its bill is on this tab")
  @left_to_pay()[index]
}

// What's left of each bill once what was paid has gone to them in turn.
pub fn Ledger.left_to_pay(self) -> List<Money> {
  spec net = @total_of(:payment) - @total_of(:refund)
  spec is_usual = net >= 0 and every bill in @bills { bill.due >= 0 }
  claim result.size == @bills.size

  // Nobody is asked for more than a lunch cost, and nothing goes to one while an older is unpaid.
  claim if is_usual {
    every index, bill in @bills {
      0 <= result[index] <= bill.due
        and (result[index] == bill.due or every older in 0..index { result[older] == 0 })
    }
  }

  // What's left of the lunches is just what's owed, so no cent is asked for twice or let off.
  claim if is_usual {
    result.sum(left => left.units) == max(@bills.sum(bill => bill.due.units) - net, 0)
  }

  var left = List<Money>(), unspent = @paid()
  for done, bill in @bills {
    invariant if is_usual {
      unspent >= 0
        and (unspent == 0 or every earlier in left { earlier == 0 })
        and left.sum(it => it.units) == max(@bills[..done].sum(it => it.due.units) - net, 0)
        and unspent.units == max(net - @bills[..done].sum(it => it.due.units), 0)
    }

    invariant if is_usual {
      every index in 0..done {
        0 <= left[index] <= @bills[index].due
          and (left[index] == @bills[index].due or every older in 0..index { left[older] == 0 })
      }
    }

    spent = min(bill.due, unspent)
    left.push(bill.due - spent)
    unspent -= spent
  }

  left
}
