import test_tabs
import server/scenarios { anonymous }
import ./main { play }
import ./people { invited }

test "a new office has no menu, and a visitor can't ask for one" with scenarios, test_tabs {
  play(() => {
    expect invited("ann").0.open_tab("/").is_visible("No menu yet")
    expect anonymous().send(Server.lunches.current()) fails e and e.kind is :signed_out
  })
}
