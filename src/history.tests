import test_tabs { BrowserTab, css }
import server/scenarios { wait }
import ./main { play }
import ./helpers/office { Office }
import ./helpers/posted_lunch { PostedLunch, curry, soup }

with scenarios

fn rows(tab: BrowserTab) -> List<Text> {
  tab.texts(css("tbody :is(th, td)")).chunks(5).map(row => row.join(" | "))
}

test "the history has what someone really got, and nothing for a canceled lunch" with test_tabs {
  play(() => {
    office = Office()
    ordered = PostedLunch(office.dana)
    ordered.pick(office.ann, [curry, soup])
    ordered.limit(curry, 0)
    ordered.place_order(1.00)
    canceled = PostedLunch(office.dana)
    canceled.pick(office.ann, [curry])
    canceled.edit_menu(it => it.restaurant = "Deli")
    canceled.cancel()
    wait(48h)

    tab = office.ann.open_tab("/history")
    expect rows(tab) == [
      "Deli | Mar 1, 2027 | Canceled | – | –",
      "Thai Garden | Mar 1, 2027 | Ordered | Tom yum | $10.75",
    ]
    tab.click("Thai Garden")
    expect tab.is_visible("Pay Dana $10.75")
  })
}

test "the history has a dish and a bill only while the order stands as placed" with test_tabs {
  play(() => {
    office = Office()
    lunch = PostedLunch(office.dana)
    lunch.pick(office.ann, [curry])
    tab = office.ann.open_tab("/history")
    expect rows(tab) == ["Thai Garden | Mar 1, 2027 | Open for picks | – | –"]
    lunch.place_order(2.00)
    wait(3s)
    expect rows(tab) == ["Thai Garden | Mar 1, 2027 | Ordered | Green curry | $16.25"]
    lunch.reopen()
    wait(3s)
    expect rows(tab) == ["Thai Garden | Mar 1, 2027 | Not ordered | – | –"]
    tab.click("Bills")
    expect tab.texts(css(".balance")) == ["Pay Dana $16.25"]
  })
}

test "each page starts where the last one ends" {
  play(() => {
    office = Office()
    first = PostedLunch(office.dana)
    for _ in 0..25 { _ = PostedLunch(office.dana) }

    // A Query takes a number that no page could have for the first page.
    pages = [1, 2, 3, Int.max_value()].map(number => office.dana.send(Server.history.page(Query {
      page: number,
    })))

    expect pages.map(it => it.rows.size) == [25, 1, 0, 25]
    expect pages[1].rows[0].id == first.id and pages[1].total == 26
  })
}
