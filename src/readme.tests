// Follows "Your first lunch" in README.md, so change the two together.
import test_tabs { css, open_tab }
import server/scenarios { wait }
import ./main { play }
import ./helpers/accounts { join_by_form, sign_in_by_form }
import ./helpers/screens { paste_dishes, script }

test "the first lunch goes as README.md says" with scenarios, test_tabs {
  set_time_limit(2m)
  play(() => {
    yours = open_tab("/")
    sign_in_by_form(yours, "admin", "a-password")
    yours.click("Post a menu")
    yours.type("Restaurant", "Thai Garden")
    paste_dishes(yours, "Pad thai 12.50\nGreen curry 14.25")
    yours.click("Post menu")

    anns = open_tab("/", browser: "private")
    join_by_form(anns, "ann")
    for target in ["People", "Let in ann@example.com"] { yours.click(target) }
    wait(5s)
    for target in ["Green curry", "Pad thai", "Submit my picks"] { anns.click(target) }
    wait(3s)

    for target in ["Today", "Manage this lunch", "Close picks now", "Close picks", "Call sheet"] {
      yours.click(target)
    }

    expect script(yours) == ["1 × Green curry"]
    yours.click("Mark sold out: Green curry")
    expect script(yours) == ["1 × Pad thai"] and yours.is_visible("Getting a backup")
    yours.type("Delivery and tip", "2.00")
    yours.click("I've placed the order")
    wait(3s)
    expect anns.texts(css(".verdict h2, .bill strong")) == ["Pad thai", "Pay Admin $14.50"]

    for target in ["Bills", "Collect $14.50: ann"] { yours.click(target) }
    wait(3s)
    expect anns.is_visible("Paid $14.50")
  })
}
