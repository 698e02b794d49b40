// Who gets which box when the food comes, and who has paid.
import extra/data_table
import ../../src/lunches { LunchView }
import ../../src/payments { BillView, Diner }
import ./layout { NameTag }
import ./settle { Settle }
import ./wording { amount }

pub view Handout(lunch: LunchView) {
  live diners = Server.payments.diners(lunch.id)
  live bills = (@diners else []).filter(it => not it.is_collector).filter_map(it => it.bill)
  live columns = [
    data_table.column("name", "Name", width: 280),
    data_table.column("place", "Place in line"),
    data_table.column("dish", "Lunch", width: 320, cell_class: "wrap"),
    data_table.column("bill.due", "Bill"),
    data_table.column("payment", "Payment", has_data: false),
  ]
  live table =
    data_table.table(@diners, diner => diner.id, @columns, default_sort: "place", is_paged: false)

  <div class="stack">
    if lunch.phase is :picking | :calling {
      <p class="alert warning">
        "This may change until you've placed the order, which sets the bills."
      </p>
    } else {
      <Takings bills={@bills}/>
    }
    <data_table.Table table={@table} label="Who gets what" empty="Nobody has picked.">
      view cell(diner, field) { <DinerCell diner={diner} field={field}/> }
    </data_table.Table>
  </div>
}

view Takings(bills: [BillView]) {
  live to_refund = bills.sum(bill => max(bill.paid - bill.due, 0))

  <dl class="stats">
    <div><dt>"Collected"</dt><dd>{amount(bills.sum(bill => bill.paid))}</dd></div>
    <div>
      <dt>"Still to collect"</dt><dd>{amount(bills.sum(bill => max(bill.due - bill.paid, 0)))}</dd>
    </div>
    if @to_refund > 0 {
      <div><dt>"To refund"</dt><dd>{amount(@to_refund)}</dd></div>
    }
  </dl>
}

view DinerCell(diner: Diner, field: Str) {
  match field {
    "name" => <NameTag name={diner.name} email_of={diner.id}/>
    "place" => "{diner.place}"
    "dish" => if diner.dish is some(dish) {
      <span class="meal">
        {dish}
        if not diner.note.is_empty() { " "<q class="muted">{diner.note}</q> }
      </span>
    } else {
      <span class="meal badge danger">"No lunch"</span>
    }
    "bill.due" => if diner.bill is some(bill) { <span class="due">{amount(bill.due)}</span> }
    else => if diner.is_collector {
      <span class="muted">"Pays the restaurant"</span>
    } else if diner.bill is some(bill) {
      <Settle name={diner.name} bill={bill}/>
    }
  }
}
