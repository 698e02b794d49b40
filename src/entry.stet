// A payment or a refund on a tab, as it's saved.
import ../share/money { Amount, Money }
import ./menu { Remark }

pub type Kind = payment | refund

// Who did something, and when.
pub data Stamp { person_id: Text, at: Moment }

// `made` is none for what was paid on a bill before there were tabs.
pub data Entry {
  kind: Kind,
  amount: Amount,
  note: Remark = "",
  made: Stamp?,
  voided: Stamp? = none,
}

// What this adds to the money that the coordinator has been given.
pub fn Entry.paid(self) -> Money {
  // The rules and the code both call this, so only these claims would notice a mistake in it.
  claim if @voided is not none { result == 0 }
  claim if @voided is none and @kind == :payment { result.units == @amount.units }
  claim if @voided is none and @kind == :refund { result.units == -@amount.units }

  if @voided is not none { return 0 }
  match @kind {
    :payment => @amount
    :refund => -Money(@amount)
  }
}
