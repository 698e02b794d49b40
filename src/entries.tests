import tasks
import server/scenarios { kill, start }
import ../share/money { Price }
import ./main { play }
import ./people
import ./tabs
import ./helpers/accounts { id_of, joined, signed_in }
import ./helpers/office { Office }
import ./helpers/posted_lunch { PostedLunch, curry, soup, thai_menu_on }
import ./helpers/tab_keeper { TabKeeper }

with scenarios

test "payments of any size cover the oldest lunches, and only those of their own coordinator" {
  play(() => {
    office = Office.with_anns_three_bills()
    (with_dana, with_eli) =
      (office.tab(office.ann, office.dana), office.tab(office.ann, office.eli))
    expect with_dana.balance() == 34.75
    with_dana.kept_by(office.eli).enter(:payment, 20.00, "cash")
    expect with_dana.balance() == 14.75 and with_dana.left() == [0, 2.25, 12.50]

    with_dana.enter(:payment, 30.00)
    expect with_dana.balance() == -15.25
    _ = office.bill(office.ann, 9.00, day: 3, placer: office.eli)
    expect with_eli.left() == [9.00] and with_dana.balance() == -15.25
    _ = office.bill(office.ann, 14.25, day: 4)
    expect with_dana.balance() == -1.00 and with_dana.left() == [0, 0, 0, 0]

    expect with_dana.enter(:refund, 1.01) fails e
      and e.message == "A refund can't be more than the credit."
    with_dana.enter(:refund, 1.00)
    expect with_dana.kept_by(office.ann).balance() == 0
    with_dana.void(1)
    expect with_dana.balance() == 30.00 and with_dana.left() == [0, 3.25, 12.50, 14.25]
    expect with_dana.void(0) fails e and e.message.ends_with("Void the refund first.")
    expect with_dana.void(1) fails e and e.message == "That entry has already been voided."
    expect with_dana.void(each(-1, 3)) fails e and e.kind is :not_found
    expect with_dana.entries()
      == ["payment 20.00 by Eli", "payment 30.00 by Dana, voided by Dana", "refund 1.00 by Dana"]
    expect with_eli.balance() == 9.00
  })
}

test "a payment stays, and covers the bills afresh, whatever happens to its lunch" {
  play(() => {
    office = Office()
    (monday, tab) = (PostedLunch(office.dana, thai_menu_on(0)), office.tab(office.bo, office.dana))
    monday.pick(office.bo, [curry, soup])
    monday.place_order(0)
    _ = office.bill(office.bo, 8.00, day: 1)
    tab.enter(:payment, 14.25)
    entries = tab.statement().entries

    monday.reopen()
    expect tab.balance() == 8.00 and tab.statement().entries == entries
    monday.limit(curry, 0)
    monday.place_order(0)
    expect tab.balance() == 3.50 and tab.left() == [0, 3.50] and tab.statement().entries == entries
    monday.reopen()
    monday.cancel()
    expect tab.balance() == -6.25 and tab.left() == [0, 0] and tab.statement().entries == entries
  })
}

test "bills are covered by their lunches' dates, and then in the order that they were posted" {
  play(() => {
    office = Office()
    lunches: [(Price, Int)] = [(3.00, 2), (4.00, 1), (2.00, 1), (1.00, 0)]
    for (due, day) in lunches { _ = office.bill(office.ann, due, day) }

    tab = office.tab(office.ann, office.dana)
    tab.enter(:payment, 5.50)
    expect tab.statement().bills.map(it => (it.due, it.left))
      == [(1.00, 0), (4.00, 0), (2.00, 1.50), (3.00, 3.00)]
  })
}

test "someone who has never ordered can pay ahead, but only a coordinator" {
  play(() => {
    office = Office()
    tab = office.tab(office.bo, office.dana)
    tab.enter(:payment, 50.00)
    expect tab.kept_by(office.bo).balance() == -50.00

    reading = Server.tabs.statement(office.bo.id, office.dana.id)
    seen = office.dana.post_call(reading).json_at("tab.standing")
    for (amount, status) in [("0.00", 400), ("-5.00", 400), ("100000.00", 400), ("99999.00", 200)] {
      body = `{"kind":"payment","amount":` + amount + `,"seen":` + seen + "}"
      expect office.dana.client.post("/_calls/entries/enter", body).status() == status
    }

    expect office.tab(office.dana, office.dana).enter(:payment, 5) fails e and e.kind is :not_found
    expect office.tab(office.bo, office.ann).enter(:payment, 5) fails e
      and e.message == "A tab can only be opened with a current coordinator."
    expect office.tab(office.ann, office.dana).enter(:refund, 5) fails e and e.kind is :invalid

    expect tab.kept_by(office.bo).enter(:payment, 5) fails e and e.kind is :forbidden
    expect tab.kept_by(office.bo).void(0) fails e and e.kind is :forbidden
    expect tab.kept_by(office.ann).statement() fails e and e.kind is :not_found
  })
}

test "two coordinators who owe each other have two tabs, and none with themselves" {
  play(() => {
    office = Office()
    _ = office.bill(office.eli, 8.00, day: 0)
    _ = office.bill(office.dana, 9.00, day: 1, placer: office.eli)
    _ = office.bill(office.dana, 7.00, day: 2)
    expect office.tab(office.eli, office.dana).left() == [8.00]
    expect office.tab(office.dana, office.eli).left() == [9.00]
    expect office.tab(office.dana, office.dana).statement() fails e and e.kind is :not_found
  })
}

test "a tab outlasts a role or an account, but a new one needs a current coordinator" {
  play(() => {
    (office, admin) = (Office(), signed_in("admin"))
    _ = office.bill(office.ann, 9.00, day: 0, placer: office.eli)
    admin.send(Server.people.set_disabled(office.ann.id, true))
    if each(true, false) {
      admin.send(Server.people.set_disabled(office.eli.id, true))
    } else {
      admin.send(Server.people.set_role(office.eli.id, :coworker))
      expect office.tab(office.ann, office.eli).kept_by(office.eli).statement() fails e
        and e.kind is :not_found
    }

    tab = office.tab(office.ann, office.eli)
    tab.enter(:payment, 10.00)
    tab.enter(:refund, 1.00)
    expect tab.balance() == 0
    expect office.tab(office.bo, office.eli).enter(:payment, 5) fails e and e.kind is :invalid
    office.tab(office.ann, office.dana).enter(:payment, 5)
  })
}

test "no tab is opened for someone who is waiting, or whose invitation is still out" {
  play(() => {
    (office, admin) = (Office(), signed_in("admin"))
    newcomer = joined("cy")
    admin.send(Server.people.invite("Fay", "fay@example.com", :coordinator))
    (cy, fay, dana) = (newcomer.id, id_of("fay"), office.dana.id)
    for (person_id, collector_id) in [(cy, dana), (fay, dana), (dana, fay)] {
      tab = TabKeeper { keeper: admin, person_id, collector_id }
      expect tab.enter(:payment, 5) fails e and e.message.starts_with("A tab can only be opened")
    }
  })
}

test "an entry or a void is refused if the tab has changed, even if it has changed back" {
  play(() => {
    office = Office()
    (monday, tab) = (office.bill(office.ann, 14.25, day: 0), office.tab(office.ann, office.dana))
    tab.enter(:payment, 1.00)
    (entering, voiding) = (tab.entering(:payment, 10.00), tab.voiding(0))
    match each("paid", "paid and voided", "billed", "billed again") {
      "paid" => tab.enter(:payment, 10.00)
      "paid and voided" => {
        tab.enter(:payment, 10.00)
        tab.void(1)
      }
      "billed" => _ = office.bill(office.ann, 8.00, day: 1)
      else => {
        monday.reopen()
        monday.place_order(0.01)
      }
    }

    stale = "That tab has just changed. Check it, and try again."
    expect office.eli.send(entering) fails e and e.message == stale
    expect office.eli.send(voiding) fails e and e.message == stale
  })
}

test "of two coordinators who enter one payment at once, the second is told" {
  play(() => {
    office = Office()
    tab = office.tab(office.ann, office.dana)
    (both, call) = ([office.dana, office.eli], tab.entering(:payment, 14.25))
    simulate(only: [], () => {
      replies = tasks.map_index(2, it => both[it].post_call(call))
      expect replies.count(reply => reply.contains("That tab has just changed.")) == 1
    })

    expect tab.balance() == -14.25
  })
}

test "a payment is saved once, even if the server crashes or its disk fails" {
  play(() => {
    office = Office()
    tab = office.tab(office.ann, office.dana)
    (same_call, call) = (office.dana.retrying(), tab.entering(:payment, 4.25))
    _ = simulate(() => same_call.post_call(call))
    _ = same_call.send(call)
    kill()
    start([])
    _ = same_call.send(call)
    expect tab.entries() == ["payment 4.25 by Dana"]
  })
}
