import test_tabs
import server/scenarios { anonymous }
import ./main { play }
import ./office { Office, coworker }
import ./ordering
import ./people { invited }

test "a new office has no menu, and a visitor can't ask for one" with scenarios, test_tabs {
  play(() => {
    expect invited("ann").0.open_tab("/").is_visible("No menu yet")
    expect anonymous().send(Server.lunches.current()) fails e and e.kind is :signed_out
  })
}

test "a menu for the wrong year leaves the first screen once it's canceled"
    with scenarios, test_tabs {
  play(() => {
    office = Office()
    office.edit_menu(it => it.cutoff = it.cutoff + 24h * 366)
    office.dana.send(Server.ordering.cancel(office.id))
    expect coworker("Ann").open_tab("/").is_visible("No menu yet")
  })
}
