// Every tab that the user may see. Those at zero are folded away.
import fields
import extra/data_table { DataTable }
import ../../share/money { Money }
import ../../src/account
import ../../src/tabs { ListedTab }
import ./directory { EmailOf, directory }
import ./layout { NameTag, Shell }
import ./new_tab { NewTabButton }
import ./tab_buttons { TabButtons }
import ./wording { amount, statement_of }

view BillsScreen() at "/bills" in Shell {
  live me = await Server.account.me()
  live listed = await Server.tabs.list()
  live mine = @listed.filter(row => row.is_mine and balance(row) != 0)
  live others = @listed.filter(row => not row.is_mine and balance(row) != 0)
  live settled = @listed.filter(row => balance(row) == 0)

  <title>"Bills"</title>
  <main class="flow">
    <header>
      <h1>"Bills"</h1>
      if @me.is_coordinator { <NewTabButton/> }
    </header>
    <dl class="stats">
      <div><dt>"You owe"</dt><dd>{amount(total_owed(@mine))}</dd></div>
      if @me.is_coordinator {
        <div><dt>"Owed by others"</dt><dd>{amount(total_owed(@others))}</dd></div>
      }
    </dl>
    <section>
      <h2>"Yours"</h2>
      if @mine.is_empty() {
        <p class="muted">"You're all settled up."</p>
      } else {
        <ul class="list">
          for row in @mine key id_of(row) {
            <OwnTab row={row} is_coordinator={@me.is_coordinator}/>
          }
        </ul>
      }
    </section>
    if @me.is_coordinator {
      <section><h2>"Everyone else's"</h2><OthersTabs rows={@others}/></section>
    }
    if not @settled.is_empty() {
      <SettledTabs rows={@settled} is_coordinator={@me.is_coordinator}/>
    }
  </main>
}

fn balance(row: ListedTab) -> Money { row.tab.standing.balance }

fn id_of(row: ListedTab) -> Text {
  "{row.tab.standing.person_id} {row.tab.standing.collector_id}"
}

// Credit isn't taken off, since it never covers another tab.
fn total_owed(rows: [ListedTab]) -> Money { rows.sum(row => max(balance(row), 0)) }

view OwnTab(row: ListedTab, is_coordinator: Bool) {
  <li class="own-tab">
    <div>
      <a href={statement_of(row.tab.standing)}>"Your tab with {row.tab.collector}"</a>
      if is_coordinator {
        <EmailOf person_id={row.tab.standing.collector_id}/>
      }
      if not row.how_to_pay.is_empty() { <small>{row.how_to_pay}</small> }
    </div>
    <strong class="balance">
      if balance(row) > 0 {
        "Pay {row.tab.collector} {amount(balance(row))}"
      } else {
        "{amount(-balance(row))} in credit"
      }
    </strong>
    if is_coordinator { <TabButtons tab={row.tab}/> }
  </li>
}

view SettledTabs(rows: [ListedTab], is_coordinator: Bool) {
  <details>
    <summary>{rows.size.with_noun("settled tab", "settled tabs")}</summary>
    <ul class="list">
      for row in rows key id_of(row) {
        <li>
          <div>
            <a href={statement_of(row.tab.standing)}>
              if row.is_mine { "Your" } else { "{row.tab.name}'s" }
              " tab with {row.tab.collector}"
            </a>
            if not row.is_mine { <EmailOf person_id={row.tab.standing.person_id}/> }
            if is_coordinator {
              <EmailOf person_id={row.tab.standing.collector_id} lead="with "/>
            }
          </div>
        </li>
      }
    </ul>
  </details>
}

// `pays` is what the table sorts, searches and filters by, so it has to tell namesakes apart.
data TableRow { listed: ListedTab, pays: Text }

TableRow is fields.Fields

view OthersTabs(rows: List<ListedTab>) {
  live people = directory()
  live table_rows = rows.map(listed => TableRow {
    listed,
    pays: @people.in_full(listed.tab.standing.collector_id, listed.tab.collector),
  })

  live columns = [
    data_table.column("listed.tab.name", "Name", width: 300),
    data_table.column("pays", "Pays", filter: true, cell_class: "wrap"),
    data_table.column("listed.tab.standing.balance", "Balance"),
    data_table.column("payment", "Payment", has_data: false),
  ]
  live table = data_table.table(
    @table_rows,
    row => id_of(row.listed),
    @columns,
    default_sort: "listed.tab.name",
  )

  <DataTable table={@table} label="Tabs" empty="Everyone has paid.">
    view cell(table_row, field) {
      row = table_row.listed
      match field {
        "listed.tab.name" => <NameTag name={row.tab.name} email_of={row.tab.standing.person_id}/>
        "pays" => <span>
          <span class="collector">{row.tab.collector}</span>
          <EmailOf person_id={row.tab.standing.collector_id}/>
          <small class="how muted">{row.how_to_pay}</small>
        </span>
        "listed.tab.standing.balance" => <a
          class="owed"
          href={statement_of(row.tab.standing)}
          title="Open the statement"
        >
          {amount(balance(row).abs())}
          if balance(row) < 0 { " in credit" }
        </a>
        else => <TabButtons tab={row.tab}/>
      }
    }
  </DataTable>
}
