// A tab's statement, and entering and voiding there, through the page.
import test_tabs { css }
import server/scenarios { kill, start, wait }
import ./main { play }
import ./helpers/office { Office }
import ./helpers/posted_lunch { wait_until }
import ./helpers/screens { open_statement, statement_rows, type_amount }

with scenarios
with test_tabs

test "a statement has what's left of each bill, and who made and voided each entry" {
  set_time_limit(2m)
  play(() => {
    office = Office.with_anns_three_bills()
    tab = office.tab(office.ann, office.dana)
    wait_until("09:30")
    elis = open_statement(office.eli, tab)
    type_amount(elis, "Ann", "20")
    elis.type("Note (optional)", "cash")
    elis.click("Enter it")
    expect elis.is_visible("Ann paid Dana $20.00.") and not elis.is_visible("Enter it")

    hers = open_statement(office.ann, tab)
    expect hers.texts(css(".balance")) == ["Ann owes Dana $14.75"]
    expect statement_rows(hers, "bills") == [
      "Thai Garden | Mar 3, 2027 | $12.50 | $12.50",
      "Thai Garden | Mar 2, 2027 | $8.00 | $2.25",
      "Thai Garden | Mar 1, 2027 | $14.25 | $0.00",
    ]
    expect statement_rows(hers, "entries")
      == ["payment of $20.00 | cash | Eli, Mar 1, 2027, 9:30 AM | "]
    expect not hers.is_visible("Type an amount: Ann")

    wait_until("09:45")
    danas = open_statement(office.dana, tab)
    for target in ["Void the payment of $20.00", "Void it"] { danas.click(target) }
    wait(3s)
    expect hers.texts(css(".balance")) == ["Ann owes Dana $34.75"]
    expect statement_rows(hers, "entries") == [
      "payment of $20.00 | cash | Eli, Mar 1, 2027, 9:30 AM | Voided Dana, Mar 1, 2027, 9:45 AM",
    ]
    expect open_statement(office.bo, tab).texts(css("h1")) == ["There's no such tab."]
  })
}

test "an amount or a note that's out of range is refused at its field" {
  play(() => {
    office = Office()
    tab = office.tab(office.bo, office.dana)
    tab.enter(:payment, 1.00)
    page = open_statement(office.dana, tab)
    page.click("Type an amount: Bo")
    page.type("Kind", "refund")
    for typed in ["0.00", "-5.00", "100000.00"] {
      page.type("Amount", typed)
      page.click("Enter it")
      expect page.texts(css(".field-error")) == ["Enter an amount from 0.01 to 99,999."]
    }

    page.type("Amount", "1.01")
    page.click("Enter it")
    expect page.texts(css(".field-error")) == ["A refund can't be more than the credit."]
    page.type("Amount", "1.00")
    page.type("Note (optional)", "🌶".repeat(201))
    page.click("Enter it")
    expect page.texts(css(".field-error")) == ["Keep this to 200 characters."]
    page.type("Note (optional)", "🌶".repeat(200))
    page.click("Enter it")
    expect page.texts(css(".balance")) == ["Settled up"]
    expect tab.entries() == ["payment 1.00 by Dana", "refund 1.00 by Dana"]
  })
}

test "a payment isn't entered twice by two coordinators, or by a second try" {
  set_time_limit(2m)
  play(() => {
    office = Office()
    _ = office.bill(office.ann, 14.25, day: 0)
    tab = office.tab(office.ann, office.dana)
    (danas, elis) = (open_statement(office.dana, tab), open_statement(office.eli, tab))
    for page in [danas, elis] { type_amount(page, "Ann", "10.00") }
    elis.set_network(each(:ok, :offline))
    danas.click("Enter it")
    wait(1s)
    elis.click("Enter it")
    elis.set_network(:ok)
    wait(10s)
    expect elis.has_text(css("body"), "has changed since")
      or elis.has_text(css("body"), "That tab has just changed.")
    expect tab.balance() == 4.25

    danas.set_network(:lost_reply(1))
    danas.click("Collect $4.25: Ann")
    wait(45s)
    kill()
    start([])
    expect tab.balance() == 0 and tab.entries() == ["payment 10.00 by Dana", "payment 4.25 by Dana"]
  })
}

test "Undo voids the entry that was just made, unless the tab has changed since" {
  play(() => {
    office = Office()
    tab = office.tab(office.bo, office.dana)
    tab.enter(:payment, 50.00)
    page = open_statement(office.dana, tab)
    page.click("Refund $50.00: Bo")
    is_changed = each(false, true)
    if is_changed { tab.kept_by(office.eli).enter(:payment, 5.00) }
    page.click("Undo")
    expect page.has_text(css("body"), "That tab has just changed.") == is_changed
    expect tab.entries()[1]
      == if is_changed { "refund 50.00 by Dana" } else { "refund 50.00 by Dana, voided by Dana" }
  })
}

test "a balance that's too large for one entry is settled in parts" {
  play(() => {
    office = Office()
    tab = office.tab(office.bo, office.dana)
    tab.enter(:payment, 99_999)
    tab.enter(:payment, 0.01)
    page = open_statement(office.dana, tab)
    expect page.texts(css(".tab-buttons > *")) == ["Bo has $99,999.01 in credit", "Type an amount"]
    type_amount(page, "Bo", "0.01")
    page.type("Kind", "refund")
    page.click("Enter it")
    page.click("Refund $99,999.00: Bo")
    expect tab.balance() == 0
  })
}
