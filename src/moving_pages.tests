// Moving a payment, through the page.
import test_tabs { css }
import server/scenarios { kill, start }
import ./main { play }
import ./office { wait_until }
import ./statement_pages { open, rows }
import ./week { Week }

with scenarios
with test_tabs

test "both statements say who moved a payment and when, and tell only a coordinator where" {
  set_time_limit(2m)
  play(() => {
    week = Week()
    (anns, bos) = (week.tab(week.ann, week.dana), week.tab(week.bo, week.dana))
    anns.enter(:payment, 14.25, "cash")
    wait_until("09:30")
    anns.kept_by(week.eli).move(0, week.bo)
    kill()
    start([])

    (paid, entered, moved) =
      ("payment of $14.25 | cash", "Dana, Mar 1, 2027, 9:00 AM", "Eli, Mar 1, 2027, 9:30 AM")
    expect rows(open(week.ann, anns), "entries")
      == ["{paid} | {entered} | Moved to another tab {moved}"]
    expect rows(open(week.bo, bos), "entries") == ["{paid} | Moved from another tab {moved} | "]

    danas = open(week.dana, anns)
    expect rows(danas, "entries")
      == ["{paid} | {entered} dana@example.com | Moved to Bo's tab {moved} eli@example.com"]
    expect danas.texts(css(".struck")) == ["payment of $14.25"]
    danas.click("Bo's tab")
    expect danas.texts(css(".balance")) == ["Bo has $14.25 in credit"]
    expect rows(danas, "entries")
      == ["{paid} | Moved from Ann's tab {moved} eli@example.com | Void"]
    expect danas.count(css(".struck")) == 0
    danas.click("Ann's tab")
    expect danas.texts(css("h1, .balance")) == ["Ann's tab with Dana", "Settled up"]
  })
}
