// A coordinator's buttons for a tab: one that settles all of it, and one for any other amount.
import calls { Seen }
import widgets/dialog
import widgets/toasts
import ../../share/money { Amount }
import ../../src/entries { Receipt }
import ../../src/entry { Kind }
import ../../src/menu { Remark }
import ../../src/tabs { Tab }
import ./directory { directory }
import ./layout { Field }
import ./tab_heading { TabHeading }
import ./wording

pub view TabButtons(tab: Tab) {
  live decision = calls.deciding_on(tab.standing)
  live balance = tab.standing.balance
  live people = directory()
  var is_typing = false

  fn enter(kind: Kind, amount: Amount, note: Remark) {
    collector = @people.in_brief(tab.standing.collector_id, tab.collector)
    news = match kind {
      :payment => "{tab.name} paid {collector} {wording.amount(amount)}."
      :refund => "{collector} refunded {tab.name} {wording.amount(amount)}."
    }

    offer_undo(news, await Server.entries.enter(@decision.seen, kind, amount, note))
    @is_typing = false
  }

  <div class="row tab-buttons">
    if Amount.of(@balance.abs()) is some(whole) {
      (kind, verb) = if @balance > 0 { (Kind.payment, "Collect") } else { (Kind.refund, "Refund") }
      <button
        class="small"
        aria-label="{verb} {wording.amount(whole)}: {tab.name}"
        on.click={await enter(kind, whole, "")}
      >
        "{verb} {wording.amount(whole)}"
      </button>
    } else if @balance != 0 {
      // It's too much for one entry.
      <span>{wording.who_owes(tab)}</span>
    }
    <button
      class="ghost small"
      aria-label="Type an amount: {tab.name}"
      on.click={@is_typing = true}
    >
      "Type an amount"
    </button>
  </div>
  if @is_typing {
    <dialog.Dialog aria-label="New entry" on.close={@is_typing = false}>
      // What was typed for one person mustn't come back for another.
      // allow(unchecked-edit): it adds an entry, and its fields start out blank
      <form data-never-store="" on.submit={await enter(form)}>
        <EntryFields tab={tab}/>
        <footer>
          <button type="button" on.click={@is_typing = false}>"Cancel"</button>
          <button class="primary">"Enter it"</button>
        </footer>
      </form>
    </dialog.Dialog>
  }
}

view EntryFields(tab: Tab) {
  <TabHeading tab={tab} is_in_dialog={true}/>
  <label>
    "Kind"
    <select name="kind" value="payment">
      <option value="payment">"Payment to {tab.collector}"</option>
      <option value="refund">"Refund to {tab.name}"</option>
    </select>
  </label>
  <Field label="Amount" name="amount" inputmode="decimal" autocomplete="off" required autofocus/>
  <Field label="Note (optional)" name="note" autocomplete="off"/>
}

// This is outside the view, since settling a tab may take its row off the screen.
action offer_undo(news: Text, receipt: Receipt) {
  restart if running

  if await toasts.show_with_button(news, "Undo", kind: :success) {
    // allow(unchecked-edit): this is the tab as our own save left it, and no refresh changes it
    await Server.entries.void(Seen.of(receipt.standing), receipt.number)
  }
}
