// All of one tab's bills and entries.
import calls
import locale
import extra/data_table
import widgets/dialog
import ../../src/account
import ../../src/entries
import ../../src/tabs { BillLine, EntryLine, OtherTab, Signature, Standing }
import ./directory { EmailOf }
import ./layout { Shell }
import ./person_field { PersonField }
import ./tab_buttons { TabButtons }
import ./tab_heading { TabHeading }
import ./wording { amount }

view StatementScreen(
  person_id: Text,
  collector_id: Text,
) at "/tabs/{person_id}/{collector_id}" in Shell {
  live me = await Server.account.me()
  live statement = await Server.tabs.statement(person_id, collector_id)
  live tab = @statement.tab

  <title>"Statement"</title>
  <main class="flow">
    <header>
      <TabHeading tab={@tab} shows_emails={@me.is_coordinator}/>
      if @me.is_coordinator { <TabButtons tab={@tab}/> }
    </header>
    <section class="bills"><h2>"Bills"</h2><Bills bills={@statement.bills}/></section>
    <section class="entries">
      <h2>"Payments and refunds"</h2>
      <Entries lines={@statement.entries} standing={@tab.standing} may_change={@me.is_coordinator}/>
    </section>
  </main>
}

view Bills(bills: List<BillLine>) {
  live columns = [
    data_table.column("restaurant", "Restaurant", sortable: false),
    data_table.column("day", "Day", sortable: false),
    data_table.column("due", "Bill", sortable: false, numeric: true),
    data_table.column("left", "Left to pay", sortable: false, numeric: true),
  ]
  live table = data_table.table(bills.reversed(), bill => bill.lunch_id, @columns)

  <data_table.Table table={@table} label="Bills" empty="There are no bills on this tab.">
    view cell(bill, field) {
      match field {
        "restaurant" => <a href="/lunches/{bill.lunch_id}">
          {bill.restaurant}
          if bill.is_canceled { " (canceled)" }
        </a>
        "day" => "{locale.moment_date(bill.day)}"
        "due" => "{amount(bill.due)}"
        else => "{amount(bill.left)}"
      }
    }
  </data_table.Table>
  <data_table.Footer table={@table}/>
}

view Entries(lines: List<EntryLine>, standing: Standing, may_change: Bool) {
  live decision = calls.deciding_on(standing)
  live columns = [
    data_table.column("kind", "Entry", sortable: false),
    data_table.column("note", "Note", sortable: false, cell_class: "wrap"),
    data_table.column("made", "Entered", has_data: false),
    data_table.column("voided", "Voided or moved", has_data: false),
  ]
  live table = data_table.table(lines.reversed(), line => "{line.number}", @columns)
  var moving: EntryLine? = none

  fn void(line: EntryLine) {
    detail = "It will stay on the statement, and count for nothing. You can't undo this."
    number = line.number
    if await dialog.confirm(
      "Void this {described(line)}?",
      detail,
      accept: "Void it",
      is_destructive: true,
    ) {
      await Server.entries.void(@decision.seen, number)
    }
  }

  fn move(number: Int, payer_id: Text) {
    await Server.entries.move(@decision.seen, number, payer_id)
    @moving = none
  }

  <data_table.Table
    table={@table}
    label="Payments and refunds"
    empty="Nothing has been paid on this tab."
  >
    view cell(line, field) {
      match field {
        "kind" => <span class="entry" class.struck={not counts(line)}>{described(line)}</span>
        "note" => "{line.note}"
        "made" => if line.made is some(made) {
          if line.moved_from is some(other) {
            <Moved way="from" other={other} collector_id={standing.collector_id}/>
          }
          <Signed signature={made} shows_email={may_change}/>
        } else {
          <span class="muted">"From before tabs"</span>
        }
        else => if line.voided is some(voided) {
          <div>"Voided"</div>
          <Signed signature={voided} shows_email={may_change}/>
        } else if line.moved is some(move) {
          <Moved way="to" other={move.to} collector_id={standing.collector_id}/>
          <Signed signature={move.made} shows_email={may_change}/>
        } else if may_change {
          <div class="row buttons">
            if line.kind is :payment {
              <button
                class="small"
                aria-label="Move the {described(line)}"
                on.click={@moving = line}
              >
                "Move"
              </button>
            }
            <button
              class="small"
              aria-label="Void the {described(line)}"
              on.click={await void(line)}
            >
              "Void"
            </button>
          </div>
        }
      }
    }
  </data_table.Table>
  <data_table.Footer table={@table}/>
  if @moving is some(line) {
    <MoveDialog
      line={line}
      standing={standing}
      on.choose={await move(line.number, value)}
      on.close={@moving = none}
    />
  }
}

view MoveDialog(line: EntryLine, standing: Standing, on.choose: Text, on.close) {
  live payers = Server.entries.payers(standing.collector_id)
  live others = (@payers else []).filter(person => person.id != standing.person_id)

  fn choose(payer_id: Text) { await on.choose(payer_id) }

  <dialog.Dialog aria-label="Move a payment" on.close={on.close()}>
    // allow(unchecked-edit): its one field starts out blank, and the move is sent with a Seen
    <form data-never-store="" on.submit={await choose(form)}>
      <hgroup>
        <h2>"Move this {described(line)}"</h2>
        <p>"It will stop counting on this tab, and count for the person you choose."</p>
      </hgroup>
      <PersonField label="Who really paid" name="payer_id" people={@others}/>
      if not line.note.is_blank() { <p class="muted">"They will see its note: “{line.note}”"</p> }
      <footer>
        <button type="button" on.click={on.close()}>"Cancel"</button>
        <button class="primary">"Move it"</button>
      </footer>
    </form>
  </dialog.Dialog>
}

fn described(line: EntryLine) -> Text { "{line.kind.name} of {amount(line.amount)}" }

fn counts(line: EntryLine) -> Bool { line.voided is none and line.moved is none }

view Moved(way: Str, other: OtherTab, collector_id: Str) {
  <div>
    "Moved {way} "
    match other {
      :hidden => "another tab"
      :of(person_id, name) => <a href="/tabs/{person_id}/{collector_id}">"{name}'s tab"</a>
    }
  </div>
}

view Signed(signature: Signature, shows_email: Bool) {
  <span>
    "{signature.name}, {locale.date_time(signature.at)}"
    if shows_email { <EmailOf person_id={signature.person_id}/> }
  </span>
}
