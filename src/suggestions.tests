// What Post a menu suggests, from the menus that were posted before.
import test_tabs { css }
import server/scenarios
import ../share/money { Price }
import ./main { play }
import ./menu { Menu }
import ./menus
import ./helpers/accounts { Account, signed_in }
import ./helpers/office { Office }
import ./helpers/posted_lunch { PostedLunch, curry, monday_at, thai_menu }

with scenarios

// Day 0 is Monday, and `price` is that of the Pad thai.
fn menu_for(day: Int, how_to_pay: Str, price: Price, restaurant: Str = "Thai Garden") -> Menu {
  var menu = Menu { ..thai_menu(), restaurant, how_to_pay, cutoff: monday_at("11:00") + 24h * day }
  menu.dishes[0].price = price
  menu
}

test "a new menu starts from the last that was posted, whatever its date" with test_tabs {
  play(() => {
    office = Office()
    (day, is_canceled) = each((365, true), (4, false))
    first = PostedLunch(office.dana, menu_for(day, "Venmo @old", 12.50))
    if is_canceled { first.cancel() }
    _ = PostedLunch(office.dana, menu_for(1, "Cash only", 15.00))

    tab = office.dana.open_tab("/post")
    expect tab.value("How to pay") == "Cash only"
    tab.click("Thai Garden")
    expect tab.value("Price 1") == "15.00" and tab.value("How to pay") == "Cash only"
  })
}

test "a coordinator's instructions outlast any number of other people's menus" with test_tabs {
  set_time_limit(2m)
  play(() => {
    office = Office()
    _ = PostedLunch(office.dana, menu_for(1, "Cash only", 15.00))
    for day in 2..63 {
      _ = PostedLunch(office.eli, menu_for(day, "Eli's jar", 16.00))
    }

    expect office.dana.open_tab("/post").value("How to pay") == "Cash only"
  })
}

fn restaurants_offered(coordinator: Account) -> List<Text> {
  coordinator.open_tab("/post").texts(css("form > .row:first-child button"))
}

fn cafes(numbers: [Int]) -> List<Text> { numbers.map(number => Text("Cafe {number}")) }

test "the last ten restaurants are offered, each once, however it's capitalized" with test_tabs {
  play(() => {
    office = Office()
    for number in 1..=11 {
      _ = PostedLunch(office.dana, Menu { ..thai_menu(), restaurant: "Cafe {number}" })
    }

    expect restaurants_offered(office.dana) == cafes([11, 10, 9, 8, 7, 6, 5, 4, 3, 2])
    _ = PostedLunch(office.eli, Menu { ..thai_menu(), restaurant: "CAFE 5" })
    expect restaurants_offered(office.dana)
      == [Text("CAFE 5")] + cafes([11, 10, 9, 8, 7, 6, 4, 3, 2])
  })
}

type Who = Int where 0 <= it <= 1
type Few = Int where 0 <= it <= 2

// Each of these happens to a menu after all of them have been posted, and the last is dealt with
// first. A covered lunch is placed by the other coordinator.
type Fate = untouched | corrected | canceled | covered
data Plan { poster: Who, restaurant: Few, years_ahead: Few, fate: Fate }
type Plans = List<Plan> where 2 <= it.size <= 6

test "suggestions go by the order of posting, whatever becomes of each menu" (plans: Plans) {
  set_time_limit(5m)
  play(() => {
    office = Office()
    posters = [office.dana, office.eli]
    var posted = List<PostedLunch>()
    for index, plan in plans {
      menu = menu_for(365 * plan.years_ahead, "Jar {index}", 10, "Cafe {plan.restaurant}")
      posted.push(PostedLunch(posters[plan.poster], menu))
    }

    for index, plan in reverse plans {
      lunch = posted[index]
      match plan.fate {
        :untouched => {}
        :corrected => lunch.edit_menu(it => {
          it.how_to_pay += ", corrected"
          it.dishes[0].price = 11
        })
        :canceled => lunch.cancel()
        :covered => {
          lunch.pick(lunch.coordinator, [curry])
          lunch.run_by(posters[1 - plan.poster]).place_order(0, "The cover's jar")
        }
      }
    }

    var menus = List<Menu>()
    for index, plan in reverse plans {
      if plans[index + 1..].all(it => it.restaurant != plan.restaurant) {
        menus.push(posted[index].menu())
      }
    }

    for who, poster in posters {
      how_to_pay = plans.find_last_where(it => it.poster == who).map(index => {
        if plans[index].fate is :corrected { "Jar {index}, corrected" } else { "Jar {index}" }
      })

      suggested = poster.send(Server.menus.recent())
      expect suggested.how_to_pay == (how_to_pay else "")
      expect suggested.menus == menus
    }
  })
}

test "the poster's next menu starts with their own instructions, and not their cover's"
    with test_tabs {
  play(() => {
    office = Office()
    lunch = PostedLunch(office.dana)
    lunch.pick(office.ann, [curry])
    lunch.run_by(signed_in("admin")).place_order(0, "The admin's jar")
    tab = office.dana.open_tab("/post")
    tab.click("Thai Garden")
    expect tab.value("How to pay") == "Cash, or Venmo @dana"
  })
}
