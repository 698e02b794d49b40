// Posting and correcting a menu, through the page.
import test_tabs { css }
import server/scenarios { wait }
import ./lunches
import ./main { play }
import ./menus
import ./helpers/office { Office }
import ./helpers/posted_lunch { PostedLunch, curry, monday_at, rolls, thai_menu, wait_until }
import ./helpers/screens { interrupt, paste_dishes }

with scenarios
with test_tabs

test "a coordinator types one dish, pastes two more and posts the menu" {
  play(() => {
    office = Office()
    tab = office.dana.open_tab("/")
    tab.click("Post a menu")
    tab.type("Restaurant", "Deli")
    tab.type("Dish 1", "Reuben")
    tab.type("Price 1", "-1")
    paste_dishes(tab, "Club sandwich $9.25\nSoup 5")
    tab.click("Post menu")
    expect tab.is_visible("Enter an amount from 0 to 9,999.")
    tab.type("Price 1", "11")
    tab.type("Dish 3", "reuben")
    tab.click("Post menu")
    expect tab.is_visible("That dish is already on the menu.")
    tab.type("Dish 3", "Soup")
    tab.set_network(each(:ok, :lost_reply(1)))
    tab.click("Post menu")
    wait(45s)

    [posted] = office.dana.send(Server.lunches.current()) else panic("it's posted once")
    menu = office.dana.send(Server.menus.one(posted.id))
    expect menu.cutoff == monday_at("11:00")
    expect menu.dishes.map(it => "{it.name} {it.price}")
      == ["Reuben 11.00", "Club sandwich 9.25", "Soup 5.00"]
  })
}

test "the last number on a pasted line is its price, even if it was meant as part of the name" {
  play(() => {
    tab = Office().dana.open_tab("/post")
    tab.type("Restaurant", "Deli")
    paste_dishes(tab, "Combo 2\nCombo 3 9.50")
    tab.click("Post menu")
    expect tab.texts(css(".dish strong, .dish .price")) == ["Combo", "$2.00", "Combo 3", "$9.50"]
  })
}

test "after today's cutoff, an earlier menu is posted again for tomorrow" {
  play(() => {
    office = Office()
    lunch = PostedLunch(office.dana)
    wait_until("15:00")
    tab = office.dana.open_tab("/post")
    tab.click("Thai Garden")
    tab.click("Post menu")
    tomorrows = office.dana.send(Server.lunches.current())[1].id
    expect office.dana.send(Server.menus.one(tomorrows))
      == menus.Menu { ..thai_menu(), cutoff: monday_at("11:00") + 24h }
  })
}

test "an earlier menu replaces dishes that were typed only if the coordinator agrees" {
  play(() => {
    office = Office()
    _ = PostedLunch(office.dana)
    tab = office.dana.open_tab("/post")
    tab.type("Dish 1", "Reuben")
    tab.click("Thai Garden")
    expect tab.value("Dish 1") == "Reuben"
    (answer, first_dish) = each(("Replace them", "Pad thai"), ("Keep them", "Reuben"))
    tab.click(answer)
    expect tab.value("Dish 1") == first_dish
  })
}

test "a price is corrected after the lunch was closed early" {
  play(() => {
    office = Office()
    lunch = PostedLunch(office.dana)
    lunch.close()
    tab = office.dana.open_tab("/lunches/{lunch.id}/edit")
    expect tab.is_disabled("Cutoff")
    tab.type("Price 2", "15")
    tab.click("Save menu")
    expect lunch.menu().dishes[1].price == 15.00
  })
}

test "a price is still saved if a later cutoff, typed beside it, comes too late" {
  play(() => {
    office = Office()
    lunch = PostedLunch(office.dana)
    wait_until("10:59")
    tab = office.dana.open_tab("/lunches/{lunch.id}/edit")
    tab.type("Cutoff", "2027-03-01T11:30")
    tab.type("Price 2", "15")
    wait_until("11:01")
    tab.click("Save menu")
    expect lunch.menu().dishes[1].price == 15.00 and lunch.menu().cutoff == monday_at("11:00")
  })
}

test "however picks close during an edit, the editor says so and saves everything else" {
  play(() => {
    office = Office()
    lunch = PostedLunch(office.dana)
    wait_until("10:58")
    tab = office.dana.open_tab("/lunches/{lunch.id}/edit")
    tab.type("Cutoff", each("2027-03-01T10:59", "2027-03-01T11:00", "2027-03-02T11:00", ""))
    tab.type("Their phone", "555-0199")
    notice = "Picks have closed, so the cutoff can't be moved."
    expect not tab.is_visible(notice)

    is_closed_early = each(false, true)
    if is_closed_early { lunch.close() }
    wait_until("11:01")
    expected = menus.Menu { ..lunch.menu(), phone: "555-0199" }
    was_told = tab.is_visible(notice)
    if is_closed_early { tab.click("Save menu") }  // Someone else's change stops the first press.
    tab.click("Save menu")
    expect lunch.menu() == expected and was_told
  })
}

test "a menu is saved as it was entered before an interruption" {
  play(() => {
    office = Office()
    lunch = PostedLunch(office.dana)
    is_new = each(true, false)
    tab = office.dana.open_tab(if is_new { "/post" } else { "/lunches/{lunch.id}/edit" })
    if is_new { tab.click("Thai Garden") }
    tab.click("Remove dish 1")
    tab.type("Price 1", "15")
    paste_dishes(tab, "Rice 3")
    interrupt(tab)

    tab.click(if is_new { "Post menu" } else { "Save menu" })
    expect tab.texts(css(".dish strong")) == ["Green curry", "Spring rolls", "Tom yum", "Rice"]
    expect tab.texts(css(".dish .price")) == ["$15.00", "$7.00", "$9.75", "$3.00"]
  })
}

test "pasting dishes keeps a row that has anything in it" {
  play(() => {
    office = Office()
    _ = PostedLunch(office.dana)
    (tab, field) = (office.dana.open_tab("/post"), each("Dish 1", "Description 1", "Price 1"))
    tab.type(field, "11")
    paste_dishes(tab, "Rice 3")
    expect tab.value(field) == "11" and tab.value("Dish 2") == "Rice"
  })
}

test "corrections to a menu that were canceled don't come back" {
  play(() => {
    office = Office()
    lunch = PostedLunch(office.dana)
    tab = office.dana.open_tab("/lunches/{lunch.id}/edit")
    tab.type("Price 1", "15")
    wait(2s)
    for target in ["Cancel", "Manage this lunch", "Edit the menu"] { tab.click(target) }
    expect tab.value("Price 1") == "12.50"
  })
}

test "a coworker isn't offered the form for a menu" {
  play(() => {
    office = Office()
    tab = office.ann.open_tab("/")
    expect tab.is_visible("No menu yet") and not tab.is_visible("Post a menu")
    tab.visit("/post")
    expect tab.texts(css("h1")) == ["You don't have permission to do that."]
  })
}
