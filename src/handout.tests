import test_tabs { css }
import server/scenarios
import ./main { play }
import ./helpers/office { Office }
import ./helpers/posted_lunch { PostedLunch, curry, rolls, soup }
import ./helpers/screens { type_amount }

with scenarios

test "the coordinator hands out the food, and ticks off who has paid" with test_tabs {
  play(() => {
    office = Office()
    lunch = PostedLunch(office.dana)
    crowd = office.crowd(lunch)
    lunch.pick(office.dana, [rolls])
    lunch.limit(curry, 1)
    lunch.limit(soup, 0)
    lunch.place_order(4.01)
    tab = office.dana.open_tab("/")
    tab.click("Hand out")
    expect tab.texts(css("table .name")) == ["Gus", "Ann", "Cy", "Bo", "Dana"]
    expect tab.texts(css(".meal"))
      == ["Green curry Mild", "Pad thai No peanuts", "No lunch", "Pad thai", "Spring rolls"]
    expect tab.texts(css(".due")) == ["$15.26", "$13.50", "$0.00", "$13.50", "$8.00"]
    expect tab.texts(css(".stats dd")) == ["$0.00", "$42.26"]

    tab.click("Collect $13.50: Ann")
    expect tab.texts(css(".stats dd")) == ["$13.50", "$28.76"]
    expect office.ann.open_tab("/").texts(css(".bill strong")) == ["Paid $13.50"]
    tab.click("Undo")
    expect tab.texts(css(".stats dd")) == ["$0.00", "$42.26"]
    type_amount(tab, "Ann", "20")
    tab.click("Enter it")
    expect tab.texts(css(".stats dd")) == ["$13.50", "$28.76"]
    expect tab.is_visible("Refund $6.50: Ann")
  })
}

test "one press collects a whole tab, and the totals are those of the one lunch" with test_tabs {
  play(() => {
    office = Office.with_anns_three_bills()
    anns = office.tab(office.ann, office.dana)
    anns.enter(:payment, 20.00)
    [_, tuesday, wednesday] = anns.statement().bills.map(it => it.lunch_id) else panic("three")
    hers = office.ann.open_tab("/lunches/{tuesday}")
    expect hers.texts(css(".bill strong, .your-tab dd"))
      == ["Pay Dana $2.25 more", "$8.00", "$2.25", "$14.75"]
    expect office.dana.open_tab("/lunches/{tuesday}?section=handout").texts(css(".stats dd, .left"))
      == ["$5.75", "$2.25", "$2.25 left"]

    tab = office.dana.open_tab("/lunches/{wednesday}?section=handout")
    expect tab.texts(css(".stats dd, .left")) == ["$0.00", "$12.50"]
    tab.click("Collect $14.75: Ann")
    expect tab.texts(css(".stats dd, .left")) == ["$12.50", "$0.00", "Paid"]
    expect anns.balance() == 0
  })
}

test "if an order changes after someone has paid, both sides see the difference" with test_tabs {
  play(() => {
    office = Office()
    lunch = PostedLunch(office.dana)
    lunch.pick(office.ann, [curry, soup])
    lunch.place_order(0)
    anns = office.tab(office.ann, office.dana)
    anns.enter(:payment, 14.25)

    lunch.reopen()
    expect office.ann.open_tab("/").texts(css(".your-tab dd")) == ["$14.25", "$0.00", "$0.00"]
    lunch.place_order(2.00)
    expect office.ann.open_tab("/").is_visible("Pay Dana $2.00 more")

    lunch.reopen()
    lunch.limit(curry, 0)
    lunch.place_order(0)
    expect office.ann.open_tab("/").texts(css(".your-tab > :last-child > *"))
      == ["Your credit with Dana", "$4.50"]
    expect office.ann.open_tab("/bills").texts(css(".stats dd, .balance"))
      == ["$0.00", "$4.50 in credit"]

    lunch.reopen()
    lunch.cancel()
    expect office.ann.open_tab("/").texts(css(".your-tab > :last-child > *"))
      == ["Your credit with Dana", "$14.25"]
    tab = office.dana.open_tab("/?section=handout")
    expect tab.texts(css(".stats dd, .meal")) == ["$0.00", "$0.00", "No lunch"]
    tab.click("Refund $14.25: Ann")
    expect office.ann.open_tab("/").texts(css(".your-tab dd")) == ["$0.00", "$0.00", "$0.00"]
  })
}

test "a coworker can't read the hand-out list, and the collector's own lunch is on no tab" {
  play(() => {
    office = Office()
    lunch = PostedLunch(office.dana)
    lunch.pick(office.dana, [curry])
    lunch.place_order(0)
    expect office.ann.send(Server.handout.diners(lunch.id)) fails e and e.kind is :forbidden
    expect lunch.diners()[0].bill?.left == 0 and lunch.diners()[0].tab is none
    expect office.dana.send(Server.tabs.list()).is_empty()
  })
}
