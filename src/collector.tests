// Who is paid for a lunch when one coordinator covers for another.
import test_tabs { css }
import server/scenarios
import ./main { play }
import ./office { Office, coworker, curry }
import ./people { invited }

with scenarios
with test_tabs

test "people pay the coordinator who placed the order" {
  play(() => {
    (office, (eli, _), ann) = (Office(), invited("Eli", :coordinator), coworker("Ann"))
    office.pick(ann, [curry])
    office.run_by(eli).place_order(0)
    expect ann.open_tab("/").texts(css(".bill strong")) == ["Pay Eli $14.25"]
  })
}
