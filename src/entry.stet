// A payment or a refund on a tab, as it's saved.
import ../share/money { Amount, Money }
import ./menu { Remark }

pub type Kind = payment | refund

// Who did something, and when.
pub data Stamp { person_id: Text, at: Moment }

// An entry on someone else's tab with the same coordinator. Only a coordinator may be told whose.
pub data Link { person_id: Text, number: Int }

pub data Move { made: Stamp, to: Link }

// `made` is none for what was paid on a bill before there were tabs. A payment that's moved stays
// where it was, marked as `moved`, and the mover makes one on the other tab that has `moved_from`.
pub data Entry {
  kind: Kind,
  amount: Amount,
  note: Remark = "",
  made: Stamp?,
  voided: Stamp? = none,
  moved: Move? = none,
  moved_from: Link? = none,
}

pub fn Entry.counts(self) -> Bool { @voided is none and @moved is none }

// What this adds to the money that the coordinator has been given.
pub fn Entry.paid(self) -> Money {
  // The rules and the code both call this, so only these claims would notice a mistake in it.
  spec stands = @voided is none and @moved is none
  claim if not stands { result == 0 }
  claim if stands and @kind == :payment { result.units == @amount.units }
  claim if stands and @kind == :refund { result.units == -@amount.units }

  if not @counts() { return 0 }
  match @kind {
    :payment => @amount
    :refund => -Money(@amount)
  }
}
