// Posts generated lunches over several days, and checks how they're dated, sorted and chosen.
import test_tabs { css }
import time
import extra/data_table { Query }
import server/scenarios { wait }
import ./history
import ./lunches
import ./main { play }
import ./tabs
import ./helpers/office { Office }
import ./helpers/posted_lunch { PostedLunch, curry, monday_at }

// In steps of six hours, so that ties are common.
type Quarters = Int where 0 <= it <= 6

// An ordered lunch was closed early.
type Fate = open | ordered | canceled
data Plan { until_cutoff: Quarters, then_until_lunch: Quarters?, fate: Fate }
type Plans = List<Plan> where it.size <= 5

data Posted { restaurant: Text, day: Moment, fate: Fate }

// Returns them soonest first.
fn post_all(office: Office, plans: [Plan]) -> List<Posted> {
  var posted = List<Posted>()
  for index, plan in plans {
    (lunch, restaurant) = (PostedLunch(office.dana), "Cafe {index}")
    cutoff = monday_at("11:00") + 6h * plan.until_cutoff
    lunchtime = plan.then_until_lunch.map(quarters => cutoff + 6h * quarters)
    lunch.edit_menu(it => {
      it.restaurant = restaurant
      it.cutoff = cutoff
      it.lunchtime = lunchtime
    })

    lunch.pick(office.ann, [curry])
    match plan.fate {
      :open => {}
      :ordered => lunch.place_order(0)
      :canceled => lunch.cancel()
    }

    posted.push(Posted { restaurant, day: lunchtime else lunch.menu().cutoff, fate: plan.fate })
  }

  posted.sorted_by(it => it.day)
}

test "every list goes by lunchtime, or by the cutoff if there's none" (
  plans: Plans,
  later: Quarters,
) with scenarios, test_tabs {
  set_time_limit(5m)
  play(() => {
    office = Office()
    posted = post_all(office, plans)
    wait(6h * later)

    expect office.ann.send(Server.history.page(Query {})).rows.map(it => (it.restaurant, it.day))
      == posted.reversed().map(it => (it.restaurant, it.day))
    bills = office.ann.send(Server.tabs.list()).flat_map(row => {
      office.ann.send(
        Server.tabs.statement(row.tab.standing.person_id, row.tab.standing.collector_id)
      ).bills
    })

    expect bills.map(it => (it.restaurant, it.day, it.is_canceled))
      == posted
        .filter(it => it.fate is not :open)
        .map(it => (it.restaurant, it.day, it.fate is :canceled))

    now = Clock.now()
    current =
      posted.filter(it => now < it.day + 12h and (it.fate is not :canceled or it.day - 24h <= now))
    expect office.ann.send(Server.lunches.current()).map(it => it.restaurant)
      == current.map(it => it.restaurant)

    first = current.find_where(it => it.fate is not :canceled) else 0
    shown = office.ann.send(Server.lunches.today())
    expect shown?.menu.restaurant == current.get(first)?.restaurant

    // There's a notice of each canceled lunch that's passed over for one that's no earlier.
    var notices = List<Text>()
    for index, Posted { restaurant, day, fate } in current {
      if fate is not :canceled or index == first or current[first].day < day { continue }
      date = time.date(day).day
      weekday = ["Mon", "Tue", "Wed", "Thu"][date - 1]
      notices.push("Lunch from {restaurant} on {weekday}, Mar {date} was canceled.")
    }

    expect office.ann.open_tab("/").texts(css(".passed-over")) == notices
  })
}
