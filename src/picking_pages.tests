// Picking a lunch, through the page.
import test_tabs { BrowserTab, css, open_blank_tab }
import server/scenarios { wait }
import ./main { play }
import ./menus
import ./helpers/accounts { sign_in_by_form }
import ./helpers/office { Office }
import ./helpers/posted_lunch {
  PostedLunch, curry, monday_at, pad_thai, rolls, soup, thai_menu, wait_until,
}

with scenarios
with test_tabs

fn ranking(tab: BrowserTab) -> List<Text> { tab.texts(css(".choice p")) }

test "a coworker picks three dishes, reorders them with their notes, and submits" {
  play(() => {
    office = Office()
    lunch = PostedLunch(office.dana)
    tab = office.ann.open_tab("/")
    expect tab.texts(css(".dish .price")) == ["$12.50", "$14.25", "$7.00", "$9.75"]
    expect tab.is_disabled("Submit my picks")
    for dish in ["Tom yum", "Green curry", "Pad thai", "Spring rolls"] { tab.click(dish) }
    expect tab.is_visible("You have two backups already. Remove one first.")
    tab.type("Note for Tom yum", "Extra lime")
    tab.press_in("Move Tom yum", "space")
    tab.press("down")
    tab.press("space")
    expect ranking(tab) == ["First choice Green curry", "Backup 1 Tom yum", "Backup 2 Pad thai"]
    expect tab.texts(css(".dish .rank")) == ["Backup 2", "First choice", "Backup 1"]

    tab.click("Submit my picks")
    saved = lunch.seen_by(office.ann).mine?.choices else []
    expect saved.map(it => "{it.dish_id}:{it.note}")
      == ["{curry}:", "{soup}:Extra lime", "{pad_thai}:"]
  })
}

test "picks are saved with no complaint, whatever the network does" {
  play(() => {
    office = Office()
    _ = PostedLunch(office.dana)
    tab = office.ann.open_tab("/")
    tab.click("Tom yum")
    tab.set_network(each(:lost_request(1), :lost_reply(1), :repeat(5s)))
    tab.click("Submit my picks")
    wait(45s)
    expect tab.is_visible("First choice · Number 1 of 1 in line")
    expect tab.is_visible("Mon, Mar 1 · Dana is ordering · 1 person in line")
    expect tab.is_disabled("Save changes") and tab.count(css(".form-error")) == 0
  })
}

test "the screen follows a coworker's lunch down their backups" {
  play(() => {
    office = Office()
    lunch = PostedLunch(office.dana)
    crowd = office.crowd(lunch)
    (ann, cy) = (office.ann.open_tab("/"), crowd.cy.open_tab("/"))
    expect ann.texts(css(".verdict h2, .verdict q, .bill strong"))
      == ["Green curry", "mild", "$14.25"]
    expect ann.is_visible("First choice · Number 2 of 4 in line")

    lunch.limit(curry, 1)
    lunch.limit(soup, 0)
    lunch.limit(pad_thai, 5)
    wait(3s)
    expect ann.texts(css(".verdict h2, .verdict q, .bill strong"))
      == ["Pad thai", "No peanuts", "$12.50"]
    expect ann.is_visible("Backup 2 · Number 2 of 4 in line")
    expect ann.texts(css(".dish .badge:not(.rank)")) == ["3 of 5 left", "0 of 1 left", "Sold out"]
    expect cy.is_visible("No lunch for you, as things stand")
  })
}

test "a coworker is warned before a change costs their place, and can undo it or withdraw" {
  play(() => {
    office = Office()
    lunch = PostedLunch(office.dana)
    lunch.pick(office.ann, [curry, rolls])
    (tab, warning) =
      (office.ann.open_tab("/"), "Changing your dishes moves you to the back of the line.")
    tab.type("Note for Green curry", "Mild")
    expect not tab.is_visible(warning)
    tab.click("Remove Green curry")
    expect tab.is_visible(warning)
    tab.click("Undo changes")
    expect ranking(tab) == ["First choice Green curry", "Backup 1 Spring rolls"]

    tab.click("Skip this lunch")
    tab.click("Withdraw my picks")
    expect ranking(tab).is_empty() and lunch.seen_by(office.ann).mine is none
  })
}

test "a price that changes while someone is picking stops them once" {
  play(() => {
    office = Office()
    lunch = PostedLunch(office.dana)
    tab = office.ann.open_tab("/")
    tab.click("Pad thai")
    lunch.edit_menu(it => it.dishes[0].price = 19.00)
    wait(3s)
    tab.click("Submit my picks")
    expect tab.has_text(css("body"), "has changed since") and lunch.seen_by(office.ann).mine is none
    tab.click("Submit my picks")
    expect tab.texts(css(".bill strong")) == ["$19.00"]
  })
}

test "an unsent pick that has left the menu has to be removed before the rest are submitted" {
  play(() => {
    office = Office()
    lunch = PostedLunch(office.dana)
    tab = office.ann.open_tab("/")
    for dish in ["Spring rolls", "Tom yum"] { tab.click(dish) }
    lunch.edit_menu(it => it.dishes.retain(dish => dish.id != rolls))
    wait(3s)
    expect ranking(tab) == ["First choice No longer on the menu", "Backup 1 Tom yum"]

    tab.click("Submit my picks")
    expect tab.has_text(css("body"), "has changed since")
    tab.click("Submit my picks")
    expect tab.is_visible("One of your picks is no longer on the menu. Remove it, and try again.")
    expect lunch.seen_by(office.ann).people_in_line == 0

    for target in ["Remove No longer on the menu", "Submit my picks"] { tab.click(target) }
    expect tab.texts(css(".verdict h2")) == ["Tom yum"]
    expect tab.is_visible("First choice · Number 1 of 1 in line")
  })
}

test "picks that leave the page before the cutoff and arrive after it are refused" {
  play(() => {
    office = Office()
    lunch = PostedLunch(office.dana)
    wait_until("10:59")
    tab = office.ann.open_tab("/")
    tab.click("Green curry")
    wait(58s)
    tab.set_network(:late_request(5s))
    tab.click("Submit my picks")
    wait(15s)
    expect tab.has_text(css("body"), "The cutoff has passed, so your picks weren't changed.")
    expect tab.is_visible("You're not in this order")
    expect lunch.seen_by(office.ann).mine is none
  })
}

test "a page that's left open locks itself at the cutoff, which it shows in local time" {
  play(() => {
    office = Office()
    lunch = PostedLunch(office.dana)
    lunch.pick(office.ann, [curry, rolls], ["Mild", "No sauce"])
    wait_until("10:59")
    tab = open_blank_tab()
    tab.set_time_zone("Europe/Berlin")
    tab.visit("/")
    sign_in_by_form(tab, "ann", "a-password")
    expect tab.has_text(css(".progress"), "Picks close at 12:00")
      and tab.is_visible("Skip this lunch")
    wait(65s)
    expect tab.has_text(css(".progress"), "Picks closed at 12:00")
    expect tab.is_disabled("Tom yum") and not tab.is_visible("Skip this lunch")
    expect tab.texts(css(".choice .note")) == ["Mild", "No sauce"]
    expect ranking(tab) == ["First choice Green curry", "Backup 1 Spring rolls"]
  })
}

test "a cutoff that's under a day away is given in hours and minutes, which keep up" {
  play(() => {
    office = Office()
    lunch = PostedLunch(office.dana)
    wait_until("09:15")
    tab = office.ann.open_tab("/")
    expect tab.has_text(css(".progress"), "in 1 hour 45 minutes")
    wait(62s)
    expect tab.has_text(css(".progress"), "in 1 hour 44 minutes")
    lunch.edit_menu(it => it.cutoff = it.cutoff + 48h)
    wait(3s)
    expect tab.has_text(css(".progress"), "in 2 days")
  })
}

test "tomorrow's menu is a link from today's, and has picks of its own" {
  play(() => {
    office = Office()
    lunch = PostedLunch(office.dana)
    lunch.pick(office.ann, [curry])
    tomorrows = menus.Menu { ..thai_menu(), restaurant: "Deli", cutoff: monday_at("11:00") + 24h }
    _ = PostedLunch(office.dana, tomorrows)
    tab = office.ann.open_tab("/")
    expect tab.texts(css("h1")) == ["Thai Garden"]
    tab.click("Tue, Mar 2 · Deli")
    expect tab.texts(css("h1")) == ["Deli"] and ranking(tab).is_empty()
  })
}

test "pressing and typing at random never breaks the page" {
  set_time_limit(5m)
  play(() => {
    office = Office()
    lunch = PostedLunch(office.dana)
    ann = office.crowd(lunch).ann
    tab = if each(true, false) { ann.open_tab("/") } else { office.dana.open_tab("/?section=call") }

    tab.run_random_steps(60)
  })
}
