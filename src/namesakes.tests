// Two coordinators who have one name, and the tabs that are owed to each.
import calls { Edit }
import test_tabs { BrowserTab, css }
import server/scenarios
import ./main { play }
import ./statement_pages { open }
import ./week { Week }
import ./account

with scenarios
with test_tabs

// Eli now calls himself Dana, and Ann owes each of the two 14.25.
fn two_danas() -> Week {
  week = Week()
  _ = week.eli.client.send(Server.account.rename(Edit.of("Eli", "Dana")))
  for placer in [week.dana, week.eli] { _ = week.bill(week.ann, 14.25, day: 0, placer: placer) }
  week
}

const both_tabs: List<Text> = [
  "ann@example.com dana@example.com",
  "ann@example.com eli@example.com",
]

// The addresses in each match.
fn addresses(page: BrowserTab, selector: Str) -> List<Text> {
  page.texts(css(selector))
    .map(text => text.split(' ').list().filter(it => it.has('@') and it.has('.')).join(" "))
}

test "a coordinator is told which Dana each of Ann's tabs is with, and Ann isn't" {
  set_time_limit(2m)
  play(() => {
    week = two_danas()
    bills = week.dana.client.open_tab("/bills")
    expect addresses(bills, "tbody tr") == both_tabs
    expect not week.ann.client.open_tab("/bills").has_text(css("body"), "@example.com")

    for (collector, email) in [(week.dana, "dana@example.com"), (week.eli, "eli@example.com")] {
      tab = week.tab(week.ann, collector)
      expect addresses(open(week.dana, tab), "main hgroup") == ["ann@example.com {email}"]
      tab.enter(:payment, 14.25)
      expect not open(week.ann, tab).has_text(css("body"), "@example.com")
    }

    bills.reload()
    bills.click("2 settled tabs")
    expect addresses(bills, "details li") == both_tabs
    hers = week.ann.client.open_tab("/bills")
    hers.click("2 settled tabs")
    expect not hers.has_text(css("body"), "@example.com")
  })
}
