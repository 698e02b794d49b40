// What Post a menu suggests, from the menus that were posted before.
import test_tabs { css }
import server/scenarios { TestClient }
import ../share/money { Price }
import ./main { play }
import ./menu { Menu }
import ./menus
import ./office { Office, monday_at, thai_menu }
import ./ordering
import ./people { invited }

with scenarios

// Day 0 is Monday, and `price` is that of the Pad thai.
fn menu_for(day: Int, how_to_pay: Str, price: Price, restaurant: Str = "Thai Garden") -> Menu {
  var menu = Menu { ..thai_menu(), restaurant, how_to_pay, cutoff: monday_at("11:00") + 24h * day }
  menu.dishes[0].price = price
  menu
}

fn post(poster: TestClient, menu: Menu) -> Office {
  Office { dana: poster, id: poster.send(Server.menus.post(menu)) }
}

test "a new menu starts from the last that was posted, whatever its date" with test_tabs {
  play(() => {
    (dana, _) = invited("Dana", :coordinator)
    (day, is_canceled) = each((365, true), (4, false))
    first = post(dana, menu_for(day, "Venmo @old", 12.50))
    if is_canceled { dana.send(Server.ordering.cancel(first.id)) }
    _ = post(dana, menu_for(1, "Cash only", 15.00))

    tab = dana.open_tab("/post")
    expect tab.value("How to pay") == "Cash only"
    tab.click("Thai Garden")
    expect tab.value("Price 1") == "15.00" and tab.value("How to pay") == "Cash only"
  })
}

test "a coordinator's instructions outlast any number of other people's menus" with test_tabs {
  set_time_limit(2m)
  play(() => {
    ((dana, _), (eli, _)) = (invited("Dana", :coordinator), invited("Eli", :coordinator))
    _ = post(dana, menu_for(1, "Cash only", 15.00))
    for day in 2..63 { _ = post(eli, menu_for(day, "Eli's jar", 16.00)) }
    expect dana.open_tab("/post").value("How to pay") == "Cash only"
  })
}
