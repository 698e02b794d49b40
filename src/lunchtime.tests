// A menu's lunchtime, through the page.
import test_tabs { css }
import server/scenarios { wait }
import ./lunches
import ./main { play }
import ./helpers/office { Office }
import ./helpers/posted_lunch { PostedLunch, curry, monday_at, soup, wait_until }

with scenarios
with test_tabs

test "a lunch that closes on Monday is shown on Tuesday, and dated Tuesday" {
  set_time_limit(2m)
  play(() => {
    office = Office()
    lunch = PostedLunch(office.dana)
    editor = office.dana.open_tab("/lunches/{lunch.id}/edit")
    editor.type("Cutoff", "2027-03-01T16:00")
    editor.type("Lunchtime (optional)", "2027-03-02T12:30")
    editor.click("Save menu")
    editor.close()

    wait_until("15:59")
    lunch.pick(office.ann, [curry])
    wait_until("16:00")
    expect lunch.pick(office.bo, [soup]) fails e and e.message.starts_with("The cutoff has passed")
    wait_until("16:05")
    lunch.place_order(0)

    wait(monday_at("09:00") + 24h - Clock.now())
    tab = office.ann.open_tab("/")
    expect tab.texts(css("h1, .verdict h2")) == ["Thai Garden", "Green curry"]
    expect tab.has_text(css("hgroup p"), "Tue, Mar 2 · Lunch at 12:30")
    tab.click("History")
    expect tab.is_visible("Mar 2, 2027")
    tab.click("Bills")
    tab.click("Your tab with Dana")
    expect tab.is_visible("Mar 2, 2027")
    tab.close()

    wait(monday_at("00:29") + 48h - Clock.now())
    expect office.ann.open_tab("/").texts(css("h1")) == ["Thai Garden"]
    wait(2m)
    expect office.ann.open_tab("/").texts(css("h1")) == ["No menu yet"]
  })
}

test "a lunchtime before the cutoff is refused at its field, and it can be left blank" {
  play(() => {
    office = Office()
    lunch = PostedLunch(office.dana)
    (editor, refusal) = ("/lunches/{lunch.id}/edit", "Lunchtime can't be before the cutoff.")
    tab = office.dana.open_tab(editor)
    tab.type("Cutoff", "2027-03-01T16:00")
    tab.type("Lunchtime (optional)", "2027-03-01T15:59")
    tab.click("Save menu")
    expect tab.texts(css(".field-error")) == [refusal] and tab.is_focused("Lunchtime (optional)")
    tab.type("Lunchtime (optional)", "2027-03-01T16:00")
    tab.click("Save menu")
    expect lunch.menu().lunchtime == monday_at("16:00")

    tab.visit(editor)
    tab.type("Cutoff", "2027-03-01T16:01")
    tab.click("Save menu")
    expect tab.texts(css(".field-error")) == [refusal]
    tab.type("Cutoff", "2027-03-01T16:00")
    tab.type("Lunchtime (optional)", "")
    tab.click("Save menu")
    expect tab.is_visible("Mon, Mar 1 · Dana is ordering · 0 people in line")
    tab.close()

    wait(monday_at("03:59") + 24h - Clock.now())
    expect office.ann.open_tab("/").texts(css("h1")) == ["Thai Garden"]
    wait(2m)
    expect office.ann.open_tab("/").texts(css("h1")) == ["No menu yet"]
  })
}

test "a reused menu has no lunchtime, and one that's refused can be mended at the cutoff" {
  play(() => {
    office = Office()
    lunch = PostedLunch(office.dana)
    lunch.edit_menu(it => it.lunchtime = monday_at("12:30"))
    tab = office.dana.open_tab("/post")
    tab.click("Thai Garden")
    expect tab.value("Lunchtime (optional)") == ""
    tab.type("Lunchtime (optional)", "2027-03-01T10:30")
    tab.click("Post menu")
    expect tab.texts(css(".field-error")) == ["Lunchtime can't be before the cutoff."]
    tab.type("Cutoff", "2027-03-01T10:00")
    tab.click("Post menu")
    expect office.dana.send(Server.lunches.current()).map(it => it.day)
      == [monday_at("10:30"), monday_at("12:30")]
  })
}

test "closing picks doesn't move lunchtime, and correcting lunchtime doesn't reopen them" {
  play(() => {
    office = Office()
    lunch = PostedLunch(office.dana)
    tuesday = monday_at("12:30") + 24h
    lunch.edit_menu(it => it.lunchtime = tuesday)
    lunch.pick(office.ann, [curry])
    expect office.ann.open_tab("/").has_text(css(".progress"), "Picks close on Mon, Mar 1 at 11:00")
    if each(true, false) { lunch.close() } else { wait_until("11:00") }

    expect lunch.menu().lunchtime == tuesday

    tab = office.dana.open_tab("/lunches/{lunch.id}/edit")
    tab.type("Lunchtime (optional)", "2027-03-03T13:00")
    tab.click("Save menu")
    expect tab.has_text(css("hgroup p"), "Wed, Mar 3 · Lunch at 1:00")
    expect lunch.pick(office.ann, [soup]) fails e and e.message.starts_with("The cutoff has passed")
    expect office.ann.send(lunch.withdrawing(office.ann)) fails e
      and e.message.starts_with("The cutoff has passed")
  })
}
