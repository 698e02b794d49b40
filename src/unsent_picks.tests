// A lunch's unsent picks, on the first screen and at the lunch's own address.
import test_tabs { BrowserTab, css }
import server/scenarios { TestClient, wait }
import ./main { play }
import ./office { Office, coworker }

with scenarios
with test_tabs

const to_monday = "Mon, Mar 1 · Thai Garden"
const to_tuesday = "Tue, Mar 2 · Thai Garden"

// Monday's and Tuesday's, which are both open.
fn two_lunches() -> (Office, Office) {
  monday = Office()
  tuesday = Office.led_by(monday.dana)
  tuesday.edit_menu(it => it.cutoff = it.cutoff + 24h)
  (monday, tuesday)
}

fn picks(tab: BrowserTab) -> List<Text> { tab.texts(css(".choice strong")) }

test "picks that were begun at a lunch's own address are on the first screen the next day" {
  play(() => {
    (_, ann) = (two_lunches(), coworker("Ann"))
    tab = ann.open_tab("/")
    for target in [to_tuesday, "Green curry"] { tab.click(target) }
    tab.type("Note for Green curry", "No peanuts")
    wait(2s)
    tab.close()

    mondays = ann.open_tab("/")
    expect picks(mondays).is_empty()
    mondays.close()
    wait(24h)
    next_day = ann.open_tab("/")
    expect picks(next_day) == ["Green curry"]
    expect next_day.value("Note for Green curry") == "No peanuts"
  })
}

test "picks from the first screen are at the lunch's own address, until they're replaced" {
  play(() => {
    (_, tab) = (two_lunches(), coworker("Ann").open_tab("/"))
    for target in ["Green curry", to_tuesday] { tab.click(target) }
    expect picks(tab).is_empty()
    tab.click(to_monday)
    expect picks(tab) == ["Green curry"]

    for target in ["Remove Green curry", "Tom yum", "Submit my picks", "Today"] {
      tab.click(target)
    }

    expect picks(tab) == ["Tom yum"] and tab.is_disabled("Save changes")
  })
}
