// Who gets which box when the food comes, and who has paid.
import extra/data_table
import ../../src/handout { Diner }
import ../../src/lunches { LunchView }
import ../../src/tabs { BillView }
import ./layout { NameTag }
import ./tab_buttons { TabButtons }
import ./wording { amount }

pub view Handout(lunch: LunchView) {
  live diners = Server.handout.diners(lunch.id)
  live bills = (@diners else []).filter(it => it.tab is not none).filter_map(it => it.bill)
  live columns = [
    data_table.column("name", "Name", width: 260),
    data_table.column("place", "Place in line", width: 130),
    data_table.column("dish", "Lunch", width: 250, cell_class: "wrap"),
    data_table.column("bill.due", "Bill"),
    data_table.column("tab", "Whole tab", width: 300, has_data: false),
  ]
  live table =
    data_table.table(@diners, diner => diner.id, @columns, default_sort: "place", is_paged: false)

  <div class="stack">
    if lunch.phase is :picking | :calling {
      <p class="alert warning">
        "This may change until you've placed the order, which sets the bills."
      </p>
    } else {
      <Takings bills={@bills}/>
    }
    <data_table.Table table={@table} label="Who gets what" empty="Nobody has picked.">
      view cell(diner, field) { <DinerCell diner={diner} field={field}/> }
    </data_table.Table>
  </div>
}

// These are for this lunch alone. What's paid beyond it belongs to the tab.
view Takings(bills: [BillView]) {
  <dl class="stats">
    <div><dt>"Collected"</dt><dd>{amount(bills.sum(bill => bill.due - bill.left))}</dd></div>
    <div><dt>"Still to collect"</dt><dd>{amount(bills.sum(bill => bill.left))}</dd></div>
  </dl>
}

view DinerCell(diner: Diner, field: Str) {
  match field {
    "name" => <NameTag name={diner.name} email_of={diner.id}/>
    "place" => "{diner.place}"
    "dish" => if diner.dish is some(dish) {
      <span class="meal">
        {dish}
        if not diner.note.is_empty() { " "<q class="muted">{diner.note}</q> }
      </span>
    } else {
      <span class="meal badge danger">"No lunch"</span>
    }
    "bill.due" => if diner.bill is some(bill) {
      <span>
        <span class="due">{amount(bill.due)}</span>
        if bill.left == 0 and bill.due > 0 {
          " "<span class="left badge success">"Paid"</span>
        } else if bill.left < bill.due {
          " "<span class="left badge warning">"{amount(bill.left)} left"</span>
        }
      </span>
    }
    else => if diner.tab is some(tab) {
      if diner.bill is not none { <TabButtons tab={tab}/> }
    } else {
      <span class="muted">"Pays the restaurant"</span>
    }
  }
}
