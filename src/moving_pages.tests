// Moving a payment, through the page.
import test_tabs { BrowserTab, css }
import server/scenarios { kill, start, wait }
import ../share/money { Amount }
import ./main { play }
import ./people
import ./helpers/accounts { invited, joined, signed_in }
import ./helpers/office { Office }
import ./helpers/posted_lunch { wait_until }
import ./helpers/screens { open_statement, statement_rows }

with scenarios
with test_tabs

fn choose_payer(page: BrowserTab, amount: Str, name: Str) {
  page.click("Move the payment of {amount}")
  page.type("Who really paid", "{name}@")
  page.press("enter")
}

test "both statements say who moved a payment and when, and tell only a coordinator where" {
  set_time_limit(2m)
  play(() => {
    office = Office()
    (anns, bos) = (office.tab(office.ann, office.dana), office.tab(office.bo, office.dana))
    anns.enter(:payment, 14.25, "cash")
    wait_until("09:30")
    elis = open_statement(office.eli, anns)
    choose_payer(elis, "$14.25", "bo")
    expect elis.is_visible("They will see its note: “cash”")
    elis.click("Move it")
    expect elis.texts(css(".balance")) == ["Settled up"] and not elis.is_visible("Move it")
    kill()
    start([])

    (paid, entered, moved) =
      ("payment of $14.25 | cash", "Dana, Mar 1, 2027, 9:00 AM", "Eli, Mar 1, 2027, 9:30 AM")
    expect statement_rows(open_statement(office.ann, anns), "entries")
      == ["{paid} | {entered} | Moved to another tab {moved}"]
    expect statement_rows(open_statement(office.bo, bos), "entries")
      == ["{paid} | Moved from another tab {moved} | "]

    danas = open_statement(office.dana, anns)
    expect statement_rows(danas, "entries")
      == ["{paid} | {entered} dana@example.com | Moved to Bo's tab {moved} eli@example.com"]
    expect danas.texts(css(".struck")) == ["payment of $14.25"]
    danas.click("Bo's tab")
    expect danas.texts(css(".balance")) == ["Bo has $14.25 in credit"]
    expect statement_rows(danas, "entries")
      == ["{paid} | Moved from Ann's tab {moved} eli@example.com | Move Void"]
    expect danas.count(css(".struck")) == 0
    danas.click("Ann's tab")
    expect danas.texts(css("h1, .balance")) == ["Ann's tab with Dana", "Settled up"]
  })
}

test "Move is offered just beside the payments that count, and moves the one that it's beside" {
  play(() => {
    office = Office()
    anns = office.tab(office.ann, office.dana)
    amounts: [Amount] = [1.00, 2.00, 3.00, 4.00]
    for amount in amounts { anns.enter(:payment, amount) }
    anns.enter(:refund, 0.50)
    anns.void(0)
    anns.move(1, office.bo)
    page = open_statement(office.dana, anns)
    expect page.texts(css(".entries tbody button")) == ["Void", "Move", "Void", "Move", "Void"]
    choose_payer(page, "$4.00", "bo")
    page.click("Cancel")
    choose_payer(page, "$3.00", "eli")
    page.click("Move it")
    expect anns.balance() == -3.50 and office.tab(office.eli, office.dana).balance() == -3.00
  })
}

test "the choice is of everyone else for whom a payment to that coordinator could be entered" {
  play(() => {
    (office, admin) = (Office(), signed_in("admin"))
    _ = joined("cy")
    admin.send(Server.people.invite("Fay", "fay@example.com", :coworker))
    for person in [office.ann, office.bo] { office.tab(person, office.eli).enter(:payment, 5.00) }
    admin.send(Server.people.set_role(office.bo.id, :waiting))
    is_current = each(true, false)
    if not is_current { admin.send(Server.people.set_disabled(office.eli.id, true)) }

    page = open_statement(office.dana, office.tab(office.ann, office.eli))
    page.click("Move the payment of $5.00")
    page.type("Who really paid", "example")
    expect page.texts(css("[role=option]"))
      == if is_current {
        ["Admin (admin@example.com)", "Dana (dana@example.com)", "Bo (bo@example.com)"]
      } else {
        ["Bo (bo@example.com)"]
      }
  })
}

test "a payment isn't moved twice by a second try, or by a page that hasn't caught up" {
  set_time_limit(2m)
  play(() => {
    (office, cy) = (Office(), invited("Cy"))
    _ = office.bill(office.ann, 14.25, day: 0)
    for person in [office.bo, cy] { _ = office.bill(person, 8.00, day: 1) }
    anns = office.tab(office.ann, office.dana)
    anns.enter(:payment, 8.00)
    (danas, elis) = (open_statement(office.dana, anns), open_statement(office.eli, anns))
    choose_payer(danas, "$8.00", "bo")
    choose_payer(elis, "$8.00", "cy")
    is_behind = each(true, false)
    if is_behind { elis.set_network(:offline) }
    danas.set_network(:lost_reply(1))
    danas.click("Move it")
    wait(45s)
    expect danas.texts(css(".balance")) == ["Ann owes Dana $14.25"]
    expect not danas.is_visible("Move it")

    elis.click("Move it")
    elis.set_network(:ok)
    wait(10s)
    expect elis.has_text(
      css("dialog"),
      if is_behind { "That tab has just changed." } else { "has changed since" },
    )
    expect [office.ann, office.bo, cy].map(it => office.tab(it, office.dana).balance())
      == [14.25, 0, 8.00]
  })
}
