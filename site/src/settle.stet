// Where a bill stands, with the coordinator's button to settle it.
import calls { Seen }
import widgets/toasts
import ../../share/money { Money }
import ../../src/payments { BillView, Payment }
import ./wording { amount }

pub view Settle(name: Text, bill: BillView) {
  live decision = calls.deciding_on(bill)

  fn record(paid: Money, news: Str) {
    before = copy bill
    await Server.payments.record(@decision.seen, as_payment(paid))
    offer_undo(news, before, paid)
  }

  if bill.paid != bill.due {
    verb = if bill.paid < bill.due { "Collect" } else { "Refund" }
    sum = amount((bill.due - bill.paid).abs())
    <button
      class="small"
      aria-label="{verb} {sum}: {name}"
      on.click={await record(bill.due, "{name} is settled.")}
    >
      "{verb} {sum}"
    </button>
  } else if bill.paid > 0 {
    <span class="settled">
      <span class="badge success">"Paid"</span>
      <button
        class="ghost small"
        aria-label="Mark unpaid: {name}"
        on.click={await record(0, "{name} is marked unpaid.")}
      >
        "Mark unpaid"
      </button>
    </span>
  }
}

// This is outside the view, since settling a bill may take its row off the screen.
action offer_undo(news: Text, before: BillView, paid: Money) {
  restart if running

  if await toasts.show_with_button(news, "Undo", kind: :success) {
    // allow(unchecked-edit): this is the bill as our own save left it, and no refresh changes it
    await Server.payments.record(Seen.of(BillView { ..before, paid }), as_payment(before.paid))
  }
}

fn as_payment(sum: Money) -> Payment { Payment.of(sum) else panic("it comes from a bill") }
