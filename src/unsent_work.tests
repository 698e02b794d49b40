// What someone has entered, and not yet saved, outlasts whatever interrupts them.
import test_tabs { BrowserTab, css }
import server/scenarios { wait }
import ./main { play }
import ./helpers/office { Office, curry, rolls, soup }
import ./helpers/screens { interrupt }

with scenarios
with test_tabs

fn paste_dishes(tab: BrowserTab, text: Str) {
  tab.click("Paste a list")
  tab.type(css("textarea"), text)
  tab.click("Add these dishes")
}

test "picks are saved as they were entered before an interruption" {
  play(() => {
    (office, has_picked) = (Office(), each(false, true))
    if has_picked { office.pick(office.dana, [rolls]) }
    tab = office.dana.open_tab(each("/", "/lunches/{office.id}"))
    if has_picked { tab.click("Remove Spring rolls") }
    for dish in ["Tom yum", "Green curry"] { tab.click(dish) }
    tab.type("Note for Green curry", "No nuts")
    for section in ["Call sheet", "Menu"] { tab.click(section) }
    interrupt(tab)

    tab.click(if has_picked { "Save changes" } else { "Submit my picks" })
    saved = office.seen_by(office.dana).mine?.choices else []
    expect saved.map(it => "{it.dish_id}:{it.note}") == ["{soup}:", "{curry}:No nuts"]
  })
}

test "a menu is saved as it was entered before an interruption" {
  play(() => {
    (office, is_new) = (Office(), each(true, false))
    tab = office.dana.open_tab(if is_new { "/post" } else { "/lunches/{office.id}/edit" })
    if is_new { tab.click("Thai Garden") }
    tab.click("Remove dish 1")
    tab.type("Price 1", "15")
    paste_dishes(tab, "Rice 3")
    interrupt(tab)

    tab.click(if is_new { "Post menu" } else { "Save menu" })
    expect tab.texts(css(".dish strong")) == ["Green curry", "Spring rolls", "Tom yum", "Rice"]
    expect tab.texts(css(".dish .price")) == ["$15.00", "$7.00", "$9.75", "$3.00"]
  })
}

test "pasting dishes keeps a row that has anything in it" {
  play(() => {
    (tab, field) = (Office().dana.open_tab("/post"), each("Dish 1", "Description 1", "Price 1"))
    tab.type(field, "11")
    paste_dishes(tab, "Rice 3")
    expect tab.value(field) == "11" and tab.value("Dish 2") == "Rice"
  })
}

test "corrections to a menu that were canceled don't come back" {
  play(() => {
    office = Office()
    tab = office.dana.open_tab("/lunches/{office.id}/edit")
    tab.type("Price 1", "15")
    wait(2s)
    for target in ["Cancel", "Manage this lunch", "Edit the menu"] { tab.click(target) }
    expect tab.value("Price 1") == "12.50"
  })
}

test "picks that missed the cutoff aren't carried over to the next lunch" {
  play(() => {
    office = Office()
    Office.led_by(office.dana).edit_menu(it => it.cutoff = it.cutoff + 24h)
    tab = office.dana.open_tab("/")
    tab.click("Tom yum")
    expect tab.count(css(".choice")) == 1
    wait(2s)
    tab.close()
    wait(24h)
    next_day = office.dana.open_tab("/")
    expect next_day.count(css(".choice")) == 0 and next_day.is_disabled("Submit my picks")
  })
}
