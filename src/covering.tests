// Who is paid for a lunch when one coordinator covers for another.
import tasks
import test_tabs { css }
import server/scenarios { wait }
import ./main { play }
import ./helpers/accounts { Account, invited }
import ./helpers/office { Office }
import ./helpers/posted_lunch { PostedLunch, curry, soup, wait_until }

with scenarios
with test_tabs

const warning = "Someone else posted this menu. If you place the order, everyone will pay you."
const question = "How do you want to be paid? (optional)"

fn told_to_pay(person: Account, screen: Str) -> List<Text> {
  person.open_tab(screen).texts(css(".bill strong, .bill .how, .list small, .balance"))
}

test "people pay the coordinator who placed the order" {
  play(() => {
    office = Office()
    lunch = PostedLunch(office.dana)
    lunch.pick(office.ann, [curry])
    lunch.run_by(office.eli).place_order(0)
    expect office.ann.open_tab("/").texts(css(".bill strong")) == ["Pay Eli $14.25"]

    // He left his instructions blank, which doesn't bring Dana's back.
    for screen in ["/", "/bills"] {
      expect not office.ann.open_tab(screen).has_text(css("body"), "Venmo")
    }
  })
}

test "Eli covers for Dana, and is still paid once she has placed the order again" {
  set_time_limit(2m)
  play(() => {
    office = Office()
    lunch = PostedLunch(office.dana)
    lunch.edit_menu(it => {
      it.how_to_pay = "Dana's desk"
      it.dishes[3].price = 8.00
    })

    lunch.pick(office.ann, [curry])
    lunch.pick(office.eli, [soup])
    lunch.pick(office.dana, [soup])
    elis = office.eli.open_tab("/?section=call")
    for target in ["Manage this lunch", "Close picks now", "Close picks"] { elis.click(target) }
    expect elis.is_visible(warning)
    elis.type("Delivery and tip", "3.01")
    elis.type(question, "Eli's jar")
    elis.click("I've placed the order")

    expect told_to_pay(office.ann, "/") == ["Pay Eli $15.26", "Eli's jar"]
    expect told_to_pay(office.ann, "/bills") == ["Eli's jar", "Pay Eli $15.26"]
    expect told_to_pay(office.dana, "/") == ["Pay Eli $9.00", "Eli's jar"]
    expect told_to_pay(office.eli, "/") == ["Paid $9.00"]
    expect office.eli.open_tab("/bills").texts(css(".collector")) == ["Eli", "Eli"]
    elis.click("Hand out")
    expect elis.texts(css(".tab-buttons > :first-child, td:last-child .muted"))
      == ["Collect $15.26", "Pays the restaurant", "Collect $9.00"]
    elis.click("Collect $15.26: Ann")

    danas = office.dana.open_tab("/?section=call")
    for target in ["Reopen the order", "Green curry is sold out"] { danas.click(target) }
    expect not danas.is_visible(warning) and not danas.is_visible(question)
    danas.click("I've placed the order")
    expect office.ann.open_tab("/").texts(css(".your-tab > :last-child > *"))
      == ["Your credit with Eli", "$15.26"]
    expect told_to_pay(office.ann, "/bills") == ["Eli's jar", "$15.26 in credit"]
    expect told_to_pay(office.dana, "/") == ["Pay Eli $9.50", "Eli's jar"]
    expect told_to_pay(office.eli, "/") == ["Paid $9.51"]
  })
}

test "an order that's owed to its poster stays so when another places it again" {
  play(() => {
    office = Office()
    lunch = PostedLunch(office.dana)
    lunch.pick(office.ann, [curry])
    wait_until("11:00")
    danas = office.dana.open_tab("/?section=call")
    expect not danas.is_visible(warning) and not danas.is_visible(question)
    danas.click("I've placed the order")

    elis = office.eli.open_tab("/?section=call")
    elis.click("Reopen the order")
    expect not elis.is_visible(warning) and not elis.is_visible(question)
    elis.click("I've placed the order")
    expect told_to_pay(office.ann, "/") == ["Pay Dana $14.25", "Cash, or Venmo @dana"]
  })
}

test "someone who was told that they'd be paid is stopped if another has got there first" {
  play(() => {
    office = Office()
    lunch = PostedLunch(office.dana)
    lunch.pick(office.ann, [curry])
    wait_until("11:00")
    tab = office.eli.open_tab("/?section=call")
    tab.type(question, "Eli's jar")
    tab.set_network(:late_request(5s))
    tab.click("I've placed the order")
    lunch.place_order(0)
    lunch.reopen()
    tab.set_network(:ok)
    wait(20s)
    expect tab.has_text(css("body"), "Who is paid for this lunch has just changed.")
    expect not tab.is_visible(warning) and lunch.seen_by(office.ann).phase is :calling

    tab.click("I've placed the order")
    expect told_to_pay(office.ann, "/") == ["Pay Dana $14.25", "Cash, or Venmo @dana"]
  })
}

test "of two coordinators who place an order at once, the one who isn't refused is paid" {
  play(() => {
    office = Office()
    lunch = PostedLunch(office.dana)
    names = ["Eli", "Fay"]
    lunch.pick(office.ann, [curry])
    wait_until("11:00")
    both = [office.eli, invited("Fay", :coordinator)]
    placings = List.filled_by(2, it => lunch.run_by(both[it]).placing(0, "{names[it]}'s jar"))
    simulate(only: [], () => {
      replies = tasks.map_index(2, it => both[it].post_call(placings[it]))
      [first] = [0, 1].filter(it => replies[it].status() == 200) else panic("just one is accepted")
      seen = lunch.seen_by(office.ann)
      expect seen.collector == names[first] and seen.menu.how_to_pay == "{names[first]}'s jar"
    })
  })
}
