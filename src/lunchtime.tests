// A lunch whose picks close on an earlier day than it's eaten.
import test_tabs { css }
import server/scenarios { wait }
import ./main { play }
import ./office { Office, coworker, curry, monday_at, soup, wait_until }

with scenarios
with test_tabs

test "a lunch that closes on Monday is shown on Tuesday, and dated Tuesday" {
  set_time_limit(2m)
  play(() => {
    (office, ann, bo) = (Office(), coworker("Ann"), coworker("Bo"))
    editor = office.dana.open_tab("/lunches/{office.id}/edit")
    editor.type("Cutoff", "2027-03-01T16:00")
    editor.type("Lunchtime (optional)", "2027-03-02T12:30")
    editor.click("Save menu")
    editor.close()

    wait_until("15:59")
    office.pick(ann, [curry])
    wait_until("16:00")
    expect office.pick(bo, [soup]) fails e and e.message.starts_with("The cutoff has passed")
    wait_until("16:05")
    office.place_order(0)

    wait(monday_at("09:00") + 24h - Clock.now())
    tab = ann.open_tab("/")
    expect tab.texts(css("h1, .verdict h2")) == ["Thai Garden", "Green curry"]
    expect tab.has_text(css("hgroup p"), "Tue, Mar 2 · Lunch at 12:30")
    tab.click("History")
    expect tab.is_visible("Mar 2, 2027")
    tab.click("Bills")
    expect tab.is_visible("Thai Garden, Tue, Mar 2")
    tab.close()

    wait(monday_at("00:29") + 48h - Clock.now())
    expect ann.open_tab("/").texts(css("h1")) == ["Thai Garden"]
    wait(2m)
    expect ann.open_tab("/").texts(css("h1")) == ["No menu yet"]
  })
}
