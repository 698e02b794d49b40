import test_tabs
import server/scenarios { anonymous }
import ./account { joined }
import ./main { play }

test "a new office has no menu, and a visitor can't ask for one" with scenarios, test_tabs {
  play(() => {
    expect joined("ann").open_tab("/").is_visible("No menu yet")
    expect anonymous().send(Server.lunches.current()) fails e and e.kind is :signed_out
  })
}
