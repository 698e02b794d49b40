// Two coordinators work on one order, and Dana acts just after the other has changed it. Her screen
// may not have the change yet, or may have drawn it too recently for her to notice.
import test_tabs { BrowserTab, css }
import server/scenarios { wait }
import ./main { play }
import ./portions { Portions }
import ./helpers/accounts { signed_in }
import ./helpers/office { Office }
import ./helpers/posted_lunch { PostedLunch, curry, pad_thai, soup, wait_until }
import ./helpers/screens { open_call_sheet, script }

with scenarios
with test_tabs

fn type_curry_limit(tab: BrowserTab, text: Str) {
  tab.type("Portions of Green curry", text)
  tab.press("enter")
}

fn expect_to_be_told(tab: BrowserTab) {
  tab.set_network(:ok)
  wait(10s)
  expect tab.has_text(css("body"), "has changed since")
    or tab.has_text(css("body"), "has just changed")
}

test "whatever another coordinator has just marked stands until it has been read" {
  set_time_limit(2m)
  play(() => {
    limits: [Portions?] = [none, 0, 2]
    (earlier, latest) = (limits[each(0..3)], limits[each(0..3)])
    if earlier == latest { return }
    office = Office()
    lunch = PostedLunch(office.dana)
    lunch.pick(office.ann, [curry, soup])
    lunch.limit(curry, earlier)
    tab = office.dana.open_tab("/?section=call")
    tab.set_network(each(:ok, :offline))
    signed_in("admin").send(lunch.limiting(curry, latest))
    wait(1s)

    if each(true, false) {
      tab.click("Green curry is sold out")
    } else {
      type_curry_limit(tab, "5")
    }

    expect_to_be_told(tab)
    expect lunch.limit_of(curry) == latest

    type_curry_limit(tab, "7")
    expect lunch.limit_of(curry) == 7
  })
}

// Reopening ticks the lines that the restaurant has heard, so they have to be the latest ones.
test "an order that has just been placed again stands until it has been read" {
  play(() => {
    office = Office()
    lunch = PostedLunch(office.dana)
    lunch.pick(office.ann, [curry, soup])
    lunch.place_order(0)
    tab = office.dana.open_tab("/?section=call")
    tab.set_network(:offline)
    admins = lunch.run_by(signed_in("admin"))
    admins.reopen()
    admins.limit(curry, 0)
    admins.place_order(0)

    tab.click("Reopen the order")
    expect_to_be_told(tab)
    expect lunch.seen_by(office.dana).phase is :ordered

    tab.click("Reopen the order")
    expect tab.texts(css(".script strong")) == ["1 × Tom yum"] and tab.is_checked("Said Tom yum")
  })
}

test "a coordinator's own quick changes are all taken, even on a slow network" {
  play(() => {
    office = Office()
    lunch = PostedLunch(office.dana)
    lunch.pick(office.ann, [curry, soup])
    tab = office.dana.open_tab("/?section=call")
    tab.set_network(each(:ok, :late_request(2s), :lost_reply(1)))
    type_curry_limit(tab, "3")
    last = each(0, 1)
    if last == 0 { tab.click("Green curry is sold out") } else { type_curry_limit(tab, "1") }
    wait(45s)
    expect lunch.limit_of(curry) == last
  })
}

test "another coordinator's change stops the order from being placed unread" {
  play(() => {
    office = Office()
    lunch = PostedLunch(office.dana)
    _ = office.crowd(lunch)
    wait_until("11:05")
    tab = open_call_sheet(lunch)
    signed_in("admin").send(lunch.limiting(curry, 0))
    wait(3s)
    tab.click("I've placed the order")
    expect tab.has_text(css("body"), "has changed since")
    tab.click("I've placed the order")
    expect tab.is_visible("It comes to $41.75, with $0.00 for delivery and tip.")
  })
}

test "a dish stays sold out when two coordinators both mark it" {
  play(() => {
    office = Office()
    lunch = PostedLunch(office.dana)
    _ = office.crowd(lunch)
    (danas, admins) = (open_call_sheet(lunch), signed_in("admin").open_tab("/?section=call"))
    admins.click("Green curry is sold out")
    wait(1s)
    danas.click("Green curry is sold out")
    expect script(danas) == ["1 × Pad thai", "3 × Tom yum", "1 of them: “Extra lime”"]
  })
}

test "only the browser tab that pressed Reopen knows what the restaurant has heard" {
  play(() => {
    office = Office()
    lunch = PostedLunch(office.dana)
    lunch.pick(office.ann, [curry, pad_thai])
    lunch.place_order(0)
    (danas, elis) = (open_call_sheet(lunch), open_call_sheet(lunch.run_by(office.eli)))
    elis.click("Reopen the order")
    wait(3s)
    danas.click("Green curry is sold out")
    wait(3s)
    expect script(elis) == ["1 × Pad thai", "0 × Green curry", "Say again: you asked for 1"]
    expect script(danas) == ["1 × Pad thai"]
  })
}
