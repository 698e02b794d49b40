// All that's still owed, from every lunch.
import extra/data_table { DataTable }
import ../../share/money { Money }
import ../../src/account
import ../../src/debts { Debt }
import ./layout { NameTag, Shell }
import ./settle { Settle }
import ./wording { amount, short_day }

view BillsScreen() at "/bills" in Shell {
  live me = await Server.account.me()
  live unsettled = await Server.debts.unsettled()
  live mine = @unsettled.filter(debt => debt.is_mine)
  live others = @unsettled.filter(debt => not debt.is_mine)

  <title>"Bills"</title>
  <main class="flow">
    <h1>"Bills"</h1>
    <dl class="stats">
      <div><dt>"You owe"</dt><dd>{amount(total_owed(@mine))}</dd></div>
      if @me.is_coordinator {
        <div><dt>"Owed by others"</dt><dd>{amount(total_owed(@others))}</dd></div>
      }
    </dl>
    <section>
      <h2>"Yours"</h2>
      if @mine.is_empty() {
        <p class="muted">"You're all settled up."</p>
      } else {
        <ul class="list">
          for debt in @mine key debt.bill.lunch_id { <OwnDebt debt={debt}/> }
        </ul>
      }
    </section>
    if @me.is_coordinator {
      <section><h2>"Everyone else's"</h2><OthersDebts debts={@others}/></section>
    }
  </main>
}

// A refund isn't taken off, since it may be due from another coordinator.
fn total_owed(debts: [Debt]) -> Money { debts.sum(debt => max(debt.balance, 0)) }

view OwnDebt(debt: Debt) {
  <li>
    <div>
      <a href="/lunches/{debt.bill.lunch_id}">"{debt.restaurant}, {short_day(debt.day)}"</a>
      if debt.balance > 0 { <small>{debt.how_to_pay}</small> }
    </div>
    <strong class="balance">
      if debt.balance > 0 {
        "Pay {debt.collector} {amount(debt.balance)}"
      } else {
        "{debt.collector} owes you {amount(debt.balance.abs())}"
      }
    </strong>
  </li>
}

view OthersDebts(debts: List<Debt>) {
  live columns = [
    data_table.column("name", "Name", width: 320),
    data_table.column("day", "Day"),
    data_table.column("restaurant", "Restaurant"),
    data_table.column("collector", "Owed to", filter: true),
    data_table.column("balance", "Payment"),
  ]
  live table = data_table.table(
    debts,
    debt => "{debt.bill.lunch_id} {debt.bill.person_id}",
    @columns,
    default_sort: "name",
  )

  <DataTable table={@table} label="Unsettled bills" empty="Everyone has paid.">
    view cell(debt, field) {
      match field {
        "name" => <NameTag name={debt.name} email_of={debt.bill.person_id}/>
        "day" => "{short_day(debt.day)}"
        "restaurant" => <a href="/lunches/{debt.bill.lunch_id}?section=handout">
          {debt.restaurant}
        </a>
        "collector" => "{debt.collector}"
        else => <Settle name={debt.name} bill={debt.bill}/>
      }
    }
  </DataTable>
}
