import tasks
import test_tabs { css }
import server/scenarios { wait }
import ./account { signed_in }
import ./main { play }
import ./office { Office, coworker, curry, rolls, soup }
import ./ordering

with scenarios

test "the coordinator hands out the food, and ticks off who has paid" with test_tabs {
  play(() => {
    office = Office()
    crowd = office.crowd()
    office.pick(office.dana, [rolls])
    office.limit(curry, 1)
    office.limit(soup, 0)
    office.place_order(4.01)
    tab = office.dana.open_tab("/")
    tab.click("Hand out")
    expect tab.texts(css("table .name")) == ["Eli", "Ann", "Cy", "Bo", "Dana"]
    expect tab.texts(css(".meal"))
      == ["Green curry Mild", "Pad thai No peanuts", "No lunch", "Pad thai", "Spring rolls"]
    expect tab.texts(css(".due")) == ["$15.26", "$13.50", "$0.00", "$13.50", "$8.00"]
    expect tab.texts(css(".stats dd")) == ["$0.00", "$42.26"]

    tab.click("Collect $13.50: Ann")
    expect tab.texts(css(".stats dd")) == ["$13.50", "$28.76"]
    expect crowd.ann.open_tab("/").texts(css(".bill strong")) == ["Paid $13.50"]
    wait(15s)
    tab.click("Mark unpaid: Ann")
    expect tab.texts(css(".stats dd")) == ["$0.00", "$42.26"]
    tab.click("Undo")
    expect tab.texts(css(".stats dd")) == ["$13.50", "$28.76"]
  })
}

test "if an order changes after someone has paid, both sides see the difference" with test_tabs {
  play(() => {
    (office, ann) = (Office(), coworker("Ann"))
    office.pick(ann, [curry, soup])
    office.place_order(0)
    office.dana.send(office.recording_payment(14.25))

    office.dana.send(office.reopening())
    office.place_order(2.00)
    expect ann.open_tab("/").is_visible("Pay Dana $2.00 more")

    office.dana.send(office.reopening())
    office.limit(curry, 0)
    office.place_order(0)
    expect ann.open_tab("/").is_visible("Dana owes you $4.50")
    expect ann.open_tab("/bills").texts(css(".stats dd, .balance"))
      == ["$0.00", "Dana owes you $4.50"]

    office.dana.send(office.reopening())
    office.dana.send(Server.ordering.cancel(office.id))
    expect ann.open_tab("/").is_visible("Dana owes you $14.25")
    tab = office.dana.open_tab("/?section=handout")
    expect tab.texts(css(".stats dd, .meal")) == ["$14.25", "$0.00", "$14.25", "No lunch"]
    tab.click("Refund $14.25: Ann")
    expect tab.texts(css(".stats dd")) == ["$0.00", "$0.00"]
  })
}

test "of two coordinators who settle one bill at once, the second is told" {
  play(() => {
    office = Office()
    office.pick(coworker("Ann"), [curry])
    office.place_order(0)
    (both, call) = ([copy office.dana, signed_in("admin")], office.recording_payment(14.25))
    simulate(only: [], () => {
      replies = tasks.map_index(2, it => both[it].post_call(call))
      expect replies.count(reply => reply.contains("That bill has just changed.")) == 1
    })

    expect office.first_bill().paid == 14.25
  })
}

test "a coworker can't settle a bill, and the collector's own can't be unsettled" {
  play(() => {
    (office, ann) = (Office(), coworker("Ann"))
    office.pick(office.dana, [curry])
    office.place_order(0)
    call = office.recording_payment(0)
    expect ann.send(call) fails e and e.kind is :forbidden
    expect ann.send(Server.payments.diners(office.id)) fails e and e.kind is :forbidden
    expect office.dana.send(call) fails e and e.message.starts_with("They paid the restaurant")
  })
}
