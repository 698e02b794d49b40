// Every lunch, a page at a time.
import locale
import extra/data_table { Query }
import ../../src/history { PastLunch }
import ../../src/lunch { Phase }
import ./layout { Shell }
import ./wording { amount }

view HistoryScreen(edit page: Int = 1, edit page_size: Int = 25) at "/history" in Shell {
  live found = await Server.history.page(Query { page: @page, page_size: @page_size })
  live columns = [
    data_table.column("restaurant", "Restaurant", sortable: false),
    data_table.column("day", "Day", sortable: false),
    data_table.column("phase", "Status", sortable: false),
    data_table.column("dish", "Your lunch", sortable: false),
    data_table.column("cost", "Your bill", sortable: false),
  ]
  live table = data_table.table(
    @found.rows,
    past => past.id,
    @columns,
    Query { page: @page, page_size: @page_size },
    server_total: @found.total,
    on.query: (@page, @page_size) = (value.page, value.page_size),
  )

  <title>"History"</title>
  <main class="flow">
    <h1>"History"</h1>
    <data_table.Table table={@table} label="Lunches" empty="There haven't been any lunches yet.">
      view cell(past, field) { <HistoryCell past={past} field={field}/> }
    </data_table.Table>
    <data_table.Footer table={@table}/>
  </main>
}

view HistoryCell(past: PastLunch, field: Str) {
  match field {
    "restaurant" => <a class="row-link" href="/lunches/{past.id}">{past.restaurant}</a>
    "day" => "{locale.moment_date(past.day)}"
    "phase" => <PhaseBadge phase={past.phase}/>
    "dish" => "{past.dish else "–"}"
    else => "{past.cost.map(cost => amount(cost)) else "–"}"
  }
}

view PhaseBadge(phase: Phase) {
  match phase {
    :picking => <span class="badge primary">"Open for picks"</span>
    :calling => <span class="badge warning">"Not ordered"</span>
    :ordered => <span class="badge success">"Ordered"</span>
    :canceled => <span class="badge">"Canceled"</span>
  }
}
