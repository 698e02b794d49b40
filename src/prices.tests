// What people are told when a price is corrected after they've picked.
import test_tabs { css }
import server/scenarios
import ./main { play }
import ./helpers/accounts { Account }
import ./helpers/office { Office }
import ./helpers/posted_lunch { PostedLunch, curry, soup, wait_until }

with scenarios
with test_tabs

fn bill_of(person: Account) -> List<Text> {
  person.open_tab("/").texts(css(".bill strong, .bill .repriced"))
}

test "whoever gets a dish whose price was corrected sees both prices, and pays the new one" {
  play(() => {
    office = Office()
    lunch = PostedLunch(office.dana)
    lunch.pick(office.ann, [curry])
    lunch.pick(office.bo, [soup, curry])
    wait_until("11:05")
    lunch.edit_menu(it => it.dishes[1].price = 15.50)
    remark = "This dish is now $15.50. It was $14.25 when you picked."
    expect bill_of(office.ann) == ["$15.50", remark] and bill_of(office.bo) == ["$9.75"]

    lunch.limit(soup, 0)
    expect bill_of(office.bo) == ["$15.50", remark]
    lunch.place_order(0)
    for person in [office.ann, office.bo] { expect bill_of(person) == ["Pay Dana $15.50", remark] }
  })
}

test "a price is compared with the one when picks were last sent, even to change a note" {
  play(() => {
    office = Office()
    lunch = PostedLunch(office.dana)
    lunch.pick(office.ann, [curry])
    lunch.edit_menu(it => it.dishes[1].price = 15.50)
    lunch.pick(office.ann, [curry], ["Mild"])
    expect bill_of(office.ann) == ["$15.50"]

    lunch.edit_menu(it => it.dishes[1].price = 14.25)
    expect bill_of(office.ann)
      == ["$14.25", "This dish is now $14.25. It was $15.50 when you picked."]
    lunch.edit_menu(it => it.dishes[1].price = 15.50)
    expect bill_of(office.ann) == ["$15.50"]
  })
}
