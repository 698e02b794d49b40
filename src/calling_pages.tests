// Phoning the restaurant, through the page.
import test_tabs { css }
import server/scenarios { wait }
import ./main { play }
import ./menu { Dish }
import ./helpers/accounts { invited }
import ./helpers/office { Office }
import ./helpers/posted_lunch { PostedLunch, curry, rolls, soup, wait_until }
import ./helpers/screens { open_call_sheet, script }

with scenarios
with test_tabs

test "the coordinator marks what has run out, and reads the new list" {
  play(() => {
    office = Office()
    lunch = PostedLunch(office.dana)
    _ = office.crowd(lunch)
    tab = open_call_sheet(lunch)
    expect script(tab) == ["1 × Pad thai", "3 × Green curry", "2 of them: “Mild”"]
    expect tab.texts(css(".total span")) == ["4 lunches", "$55.25"]

    tab.type("Portions of Green curry", "1")
    tab.press("enter")
    tab.click("Tom yum is sold out")
    expect script(tab) == ["2 × Pad thai", "1 of them: “No peanuts”", "1 × Green curry", "“Mild”"]
    expect tab.texts(css(".cost, .total span")) == ["$25.00", "$14.25", "3 lunches", "$39.25"]
    expect tab.texts(css("[aria-label='No lunch'] div"))
      == ["Cy cy@example.com Missed out on Green curry and Tom yum"]
    expect tab.texts(css("[aria-label='Getting a backup'] div"))
      == ["Ann gets Pad thai ann@example.com Missed out on Green curry and Tom yum"]

    tab.click("Tom yum is sold out")
    expect tab.texts(css(".total span")) == ["4 lunches", "$46.25"]
    tab.type("Portions of Green curry", "")
    tab.press("enter")
    expect tab.texts(css(".total span")) == ["4 lunches", "$55.25"]
  })
}

test "on a phone, the first of 12 dishes is marked sold out from its own line" {
  set_time_limit(2m)
  play(() => {
    office = Office()
    lunch = PostedLunch(office.dana)
    dishes = List.filled_by(13, id => Dish { id, name: "Dish {id}", price: 10 })
    lunch.edit_menu(it => it.dishes = dishes)
    for id in 0..12 { lunch.pick(invited("diner{id}"), [id, 12]) }
    tab = office.dana.open_tab("/?section=call")
    tab.resize(390, 800)
    (line, button) = (tab.bounding_box("Said Dish 0"), tab.bounding_box("Mark sold out: Dish 0"))
    expect (button.y - line.y).abs() < line.height and button.x + button.width <= 390
    expect tab.texts(css(".script button")) == List.filled(12, "Mark sold out")

    tab.click("Mark sold out: Dish 0")
    expect script(tab) == dishes[1..].map(dish => "1 × {dish.name}")
    expect lunch.limit_of(0) == 0
  })
}

test "a dish that was marked from its line is called off, and can be brought back in the panel" {
  play(() => {
    office = Office()
    lunch = PostedLunch(office.dana)
    lunch.pick(office.ann, [curry, soup])
    tab = open_call_sheet(lunch)
    for target in ["Said Green curry", "Mark sold out: Green curry"] { tab.click(target) }
    expect script(tab) == ["0 × Green curry", "Say again: you asked for 1", "1 × Tom yum"]
    tab.click("Green curry is sold out")
    expect script(tab) == ["1 × Green curry"]
    tab.click("Mark sold out: Green curry")
    expect lunch.limit_of(curry) == 0

    lunch.place_order(0)
    wait(3s)
    expect not tab.is_visible("Mark sold out: Tom yum")
  })
}

test "a dish that nobody has picked is folded away, and can be marked sold out there" {
  play(() => {
    office = Office()
    lunch = PostedLunch(office.dana)
    for person in [office.bo, office.eli] { lunch.pick(person, [curry], ["Mild"]) }
    tab = open_call_sheet(lunch)
    expect script(tab) == ["2 × Green curry", "All of them: “Mild”"]
    expect not tab.is_visible("Spring rolls is sold out")
    for target in ["3 dishes that nobody has picked", "Spring rolls is sold out"] {
      tab.click(target)
    }

    lunch.pick(office.ann, [rolls, soup])
    wait(3s)
    expect script(tab) == ["2 × Green curry", "All of them: “Mild”", "1 × Tom yum"]
    expect tab.texts(css("[aria-label='Getting a backup'] div"))
      == ["Ann gets Tom yum ann@example.com Missed out on Spring rolls"]
    expect tab.texts(css("summary")) == ["1 dish that nobody has picked"]
  })
}

test "a line that changes after it was said has to be said again" {
  play(() => {
    office = Office()
    lunch = PostedLunch(office.dana)
    _ = office.crowd(lunch)
    lunch.limit(curry, 1)
    tab = open_call_sheet(lunch)
    expect tab.value("Portions of Green curry") == "1"
    for dish in ["Pad thai", "Green curry", "Tom yum"] { tab.click("Said {dish}") }
    lunch.limit(soup, 0)
    wait(3s)
    expect tab.texts(css(".script strong, .script .badge")) == [
      "2 × Pad thai",
      "Say again: you asked for 1",
      "1 × Green curry",
      "0 × Tom yum",
      "Say again: you asked for 2",
    ]
    expect tab.is_checked("Said Green curry") and not tab.is_checked("Said Pad thai")
  })
}

test "a line has to be said again if only its notes have changed" {
  play(() => {
    office = Office()
    lunch = PostedLunch(office.dana)
    lunch.pick(office.ann, [curry, soup], ["", "No shrimp"])
    lunch.pick(office.bo, [soup])
    lunch.limit(soup, 1)
    tab = open_call_sheet(lunch)
    tab.click("Said Tom yum")
    tab.click("Green curry is sold out")
    expect script(tab) == ["1 × Tom yum", "“No shrimp”", "Say again: the notes have changed"]
  })
}

test "a dish that has to be called off is still on the list after a reload" {
  play(() => {
    office = Office()
    lunch = PostedLunch(office.dana)
    lunch.pick(office.ann, [curry, soup])
    lunch.limit(curry, 0)
    tab = open_call_sheet(lunch)
    tab.click("Said Tom yum")
    tab.click("Green curry is sold out")
    tab.reload()
    expect script(tab) == ["1 × Green curry", "0 × Tom yum", "Say again: you asked for 1"]
  })
}

test "every note for a dish is on the screen" {
  play(() => {
    office = Office()
    lunch = PostedLunch(office.dana)
    _ = office.crowd(lunch)
    lunch.pick(office.dana, [curry], ["Shellfish allergy"])
    expect script(open_call_sheet(lunch))
      == ["1 × Pad thai", "4 × Green curry", "2 of them: “Mild”", "1 of them: “Shellfish allergy”"]
  })
}

test "a tick can be taken back, and belongs to its own lunch" {
  play(() => {
    office = Office()
    lunch = PostedLunch(office.dana)
    deli = PostedLunch(office.dana)
    deli.edit_menu(it => it.restaurant = "Deli")
    lunch.pick(office.ann, [curry])
    deli.pick(office.ann, [curry])
    deli.place_order(0)
    tab = office.dana.open_tab("/lunches/{lunch.id}?section=call")
    tab.click("Said Green curry")
    is_said = each(true, false)
    if not is_said { tab.click("Said Green curry") }

    // Reopening ticks all of the deli's lines.
    for target in ["Mon, Mar 1 · Deli", "Call sheet", "Reopen the order"] { tab.click(target) }
    expect tab.is_checked("Said Green curry")
    for target in ["Mon, Mar 1 · Thai Garden", "Call sheet"] { tab.click(target) }
    expect tab.is_checked("Said Green curry") == is_said
  })
}

test "nothing is shown as settled before it is" {
  play(() => {
    office = Office()
    lunch = PostedLunch(office.dana)
    lunch.pick(office.ann, [curry])
    (tab, hers) = (open_call_sheet(lunch), office.ann.open_tab("/"))
    warning = "People are still picking, so this list may change."
    expect tab.is_visible(warning)

    lunch.close()
    wait(3s)
    expect not tab.is_visible(warning) and hers.is_visible("As things stand, you're getting")
    lunch.place_order(1.00)
    wait(3s)
    expect hers.is_visible("You're getting") and hers.is_visible("Pay Dana $15.25")
    lunch.reopen()
    wait(3s)
    expect hers.is_visible("As things stand, you're getting")
  })
}

test "once the order is placed, each person sees what they get and what to pay" {
  play(() => {
    office = Office()
    lunch = PostedLunch(office.dana)
    crowd = office.crowd(lunch)
    lunch.limit(curry, 1)
    wait_until("11:05")
    (tab, ann) = (open_call_sheet(lunch), office.ann.open_tab("/"))
    tab.click("Tom yum is sold out")
    tab.type("Delivery and tip", "5")
    tab.set_network(each(:ok, :lost_reply(1)))
    tab.click("I've placed the order")
    wait(45s)
    expect tab.is_visible("It comes to $44.25, with $5.00 for delivery and tip.")
    expect not tab.is_visible("Tom yum is sold out") and not tab.is_visible("Manage this lunch")
    expect ann.texts(css(".verdict h2, .bill > *")) == [
      "Pad thai",
      "Pay Dana $14.17",
      "$12.50 + $1.67 for delivery and tip",
      "Cash, or Venmo @dana",
    ]
    expect crowd.cy.open_tab("/").texts(css(".verdict h2, .bill > *"))
      == ["No lunch for you this time"]

    tab.click("Reopen the order")
    expect tab.value("Delivery and tip") == "5.00" and tab.is_checked("Said Pad thai")
  })
}

test "a canceled lunch says so, and gives way to the one that replaces it" {
  play(() => {
    office = Office()
    lunch = PostedLunch(office.dana)
    (tab, ann) = (open_call_sheet(lunch), office.crowd(lunch).ann.open_tab("/"))
    wait(3s)
    tab.click("Manage this lunch")
    tab.click("Cancel this lunch")
    tab.click("Cancel lunch")
    wait(3s)
    expect ann.texts(css(".passed-over, .verdict h2, .bill")) == ["This lunch was canceled"]
    expect script(tab).is_empty()
    _ = PostedLunch(office.dana)
    wait(3s)
    expect ann.is_visible("Submit my picks")
      and ann.is_visible("Mon, Mar 1 · Thai Garden (canceled)")
    expect ann.is_visible("Lunch from Thai Garden on Mon, Mar 1 was canceled.")
  })
}

test "the coordinator closes picks early, with nobody in line" {
  play(() => {
    office = Office()
    lunch = PostedLunch(office.dana)
    tab = open_call_sheet(lunch)
    expect tab.is_visible("There's nothing to order.")
    tab.click("Manage this lunch")
    tab.click("Close picks now")
    tab.click("Close picks")
    expect tab.has_text(css(".progress"), "Picks closed at 9:00")
  })
}

test "a coworker is offered none of the coordinator's tools, even at their address" {
  play(() => {
    office = Office()
    lunch = PostedLunch(office.dana)
    tab = office.ann.open_tab("/lunches/{lunch.id}?section=call")
    expect tab.is_visible("Your picks")
    expect not tab.is_visible("Call sheet") and not tab.is_visible("Manage this lunch")
  })
}
