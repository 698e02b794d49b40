import test_tabs { css }
import server/scenarios { wait }
import ./main { play }
import ./helpers/office { Office }
import ./helpers/posted_lunch { PostedLunch, curry, rolls, soup, thai_menu_on }
import ./helpers/screens { type_amount }

with scenarios

test "unpaid bills add up across lunches, and a coworker sees only their own" with test_tabs {
  play(() => {
    office = Office()
    first = PostedLunch(office.dana)
    first.pick(office.ann, [curry])
    first.pick(office.bo, [soup])
    first.place_order(0)
    wait(1m)
    second = PostedLunch(office.dana)
    second.pick(office.ann, [rolls])
    second.place_order(1.00)
    wait(48h)

    (hers, danas) = (office.ann.open_tab("/bills"), office.dana.open_tab("/bills"))
    expect hers.texts(css(".stats dd, .balance")) == ["$22.25", "Pay Dana $22.25"]
    expect hers.texts(css(".list small")) == ["Cash, or Venmo @dana"]
    expect not hers.is_visible("Owed by others") and danas.is_visible("Owed by others")
    expect danas.texts(css(".stats dd")) == ["$0.00", "$32.00"]
    expect danas.texts(css("table .name")) == ["Ann", "Bo"]

    danas.click("Collect $22.25: Ann")
    wait(2s)
    expect hers.texts(css(".stats dd, .balance")) == ["$0.00"]
    expect danas.texts(css("table .name")) == ["Bo"]
    danas.click("Undo")
    expect danas.texts(css(".stats dd")) == ["$0.00", "$32.00"]
  })
}

test "credit with one coordinator isn't taken off what's owed to another" with test_tabs {
  play(() => {
    office = Office.with_anns_three_bills()
    expect office.ann.open_tab("/bills").texts(css(".balance")) == ["Pay Dana $34.75"]
    danas = office.dana.open_tab("/bills")
    type_amount(danas, "Ann", "50")
    danas.click("Enter it")
    _ = office.bill(office.ann, 9.00, day: 3, placer: office.eli)
    _ = office.bill(office.dana, 2.00, day: 3, placer: office.eli)
    expect office.ann.open_tab("/bills").texts(css(".stats dd, .balance"))
      == ["$9.00", "$15.25 in credit", "Pay Eli $9.00"]

    wait(3s)
    expect danas.texts(css(".stats dd, .balance")) == ["$2.00", "$9.00", "Pay Eli $2.00"]
    expect danas.texts(css(".collector, .how, .owed"))
      == ["Dana", "Cash, or Venmo @dana", "$15.25 in credit", "Eli", "Eli's jar", "$9.00"]
    danas.click("Collect $2.00: Dana")
    expect danas.texts(css(".stats dd, .balance")) == ["$0.00", "$9.00"]
  })
}

test "searching Bills for a coordinator's address leaves the total as it was" with test_tabs {
  play(() => {
    office = Office()
    _ = office.bill(office.ann, 14.25, day: 0)
    _ = office.bill(office.bo, 8.00, day: 0, placer: office.eli)
    page = office.dana.open_tab("/bills")
    page.type(css("input[type=search]"), "eli@")
    wait(1s)
    expect page.texts(css("table .name")) == ["Bo"]
    expect page.texts(css(".stats > :last-child > *")) == ["Owed by others", "$22.25"]
  })
}

test "a tab at zero has no row, and its statement can still be opened" with test_tabs {
  play(() => {
    office = Office.with_anns_three_bills()
    office.tab(office.ann, office.dana).enter(:payment, 34.75)
    expect not office.bo.open_tab("/bills").is_visible("1 settled tab")
    for (reader, link) in [
      (office.ann, "Your tab with Dana"),
      (office.eli, "Ann's tab with Dana"),
    ] {
      page = reader.open_tab("/bills")
      expect page.count(css(".balance, .owed")) == 0
      for target in ["1 settled tab", link] { page.click(target) }
      expect page.texts(css("h1, .balance, .entry"))
        == ["Ann's tab with Dana", "Settled up", "payment of $34.75"]
    }
  })
}

test "a coordinator opens a tab for someone who has never ordered" with test_tabs {
  set_time_limit(2m)
  play(() => {
    office = Office()
    expect not office.bo.open_tab("/bills").is_visible("Open a tab")
    page = office.eli.open_tab("/bills")
    page.click("Open a tab")
    (payer, payee) = ("Who is paying", "Which coordinator they pay")
    for (field, typed) in [(payer, "dana"), (payee, "dana")] {
      page.type(field, typed)
      page.press("enter")
    }

    page.click("Continue")
    expect page.is_visible("Nobody has a tab with themselves.")
    page.type(payer, "bo@")
    page.press("enter")
    page.click("Continue")
    type_amount(page, "Bo", "50")
    page.click("Enter it")
    expect office.bo.open_tab("/bills").texts(css(".list a, .stats dd, .balance"))
      == ["$0.00", "Your tab with Dana", "$50.00 in credit"]
  })
}

test "a tab has the instructions of its latest lunch that wasn't canceled" {
  play(() => {
    office = Office()
    for day in [0, 2, 1, 366] {
      lunch = PostedLunch(office.dana, thai_menu_on(day))
      lunch.edit_menu(it => it.how_to_pay = "Day {day}")
      lunch.pick(office.ann, [curry])
      if day == 366 { lunch.cancel() } else { lunch.place_order(0) }
    }

    _ = office.bill(office.bo, 8.00, day: 3)
    expect office.ann.send(Server.tabs.list()).map(it => it.how_to_pay) == ["Day 2"]
  })
}
