import calls { Edit }
import test_tabs { css }
import server/scenarios { wait }
import ./main { play }
import ./office { Office, coworker, curry, rolls, soup }

with scenarios

test "unpaid bills add up across lunches, and a coworker sees only their own" with test_tabs {
  play(() => {
    (first, ann, bo) = (Office(), coworker("Ann"), coworker("Bo"))
    first.pick(ann, [curry])
    first.pick(bo, [soup])
    first.place_order(0)
    wait(1m)
    second = Office.led_by(first.dana)
    second.pick(ann, [rolls])
    second.place_order(1.00)
    wait(48h)

    (hers, danas) = (ann.open_tab("/bills"), first.dana.open_tab("/bills"))
    expect hers.texts(css(".stats dd, .balance")) == ["$22.25", "Pay Dana $14.25", "Pay Dana $8.00"]
    expect hers.texts(css(".list small")) == ["Cash, or Venmo @dana", "Cash, or Venmo @dana"]
    expect not hers.is_visible("Owed by others") and danas.is_visible("Owed by others")
    expect danas.texts(css(".stats dd")) == ["$0.00", "$32.00"]
    expect danas.texts(css("table .name")) == ["Ann", "Ann", "Bo"]

    danas.click("Collect $14.25: Ann")
    wait(2s)
    expect hers.texts(css(".stats dd, .balance")) == ["$8.00", "Pay Dana $8.00"]
    danas.click("Undo")
    expect danas.texts(css(".stats dd")) == ["$0.00", "$32.00"]
  })
}

test "two people who have one name can be told apart when one of them pays" with test_tabs {
  play(() => {
    (office, ann, bo) = (Office(), coworker("Ann"), coworker("Bo"))
    for person in [ann, copy bo] { office.pick(person, [curry]) }
    office.place_order(0)
    _ = bo.send(Server.account.rename(Edit.of("Bo", "Ann")))
    people = office.dana.open_tab("/bills").texts(css("table .person"))
    expect people.size == 2 and people[0] != people[1]
  })
}

// A name can be copied, or imitated with other letters, but an address has been confirmed.
test "each of a coordinator's lists says whose account a row is for" with test_tabs {
  play(() => {
    (office, bo) = (Office(), coworker("Bo"))
    office.pick(bo, [curry, soup])
    office.limit(curry, 0)
    office.place_order(0)
    _ = bo.send(Server.account.rename(Edit.of("Bo", "Dana")))
    for screen in ["/bills", "/?section=handout", "/?section=call"] {
      expect office.dana.open_tab(screen).texts(css(".email")) == ["bo@example.com"]
    }
  })
}
