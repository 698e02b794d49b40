import test_tabs { css }
import server/scenarios { anonymous, wait }
import ./main { play }
import ./helpers/office { Office }
import ./helpers/posted_lunch { PostedLunch, wait_until }

test "a new office has no menu, and a visitor can't ask for one" with scenarios, test_tabs {
  play(() => {
    expect Office().ann.open_tab("/").is_visible("No menu yet")
    expect anonymous().send(Server.lunches.current()) fails e and e.kind is :signed_out
  })
}

test "a menu for the wrong year leaves the first screen once it's canceled"
    with scenarios, test_tabs {
  play(() => {
    office = Office()
    lunch = PostedLunch(office.dana)
    lunch.edit_menu(it => it.cutoff = it.cutoff + 24h * 366)
    lunch.cancel()
    expect office.ann.open_tab("/").is_visible("No menu yet")
  })
}

test "tomorrow's menu is shown under a notice that today's lunch is off" with scenarios, test_tabs {
  play(() => {
    office = Office()
    thai = PostedLunch(office.dana)
    pizza = PostedLunch(office.dana)
    pizza.edit_menu(it => {
      it.restaurant = "Pizza Place"
      it.cutoff = it.cutoff + 24h
    })

    thai.cancel()
    wait_until("12:00")
    (tab, top) = (office.ann.open_tab("/"), css(".passed-over, h1"))
    expect tab.texts(top) == ["Lunch from Thai Garden on Mon, Mar 1 was canceled.", "Pizza Place"]
    tab.close()
    wait(21h)
    expect office.ann.open_tab("/").texts(top) == ["Pizza Place"]
  })
}
