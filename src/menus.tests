import server/scenarios
import ./lunches
import ./main { play }
import ./tabs { BillView }
import ./helpers/office { Office }
import ./helpers/posted_lunch { PostedLunch, monday_at, thai_menu, wait_until }

with scenarios

test "a lunch is on the first screen from when it's posted until the evening" {
  play(() => {
    office = Office()
    lunch = PostedLunch(office.dana)
    earlier = Menu { ..thai_menu(), restaurant: "Deli", cutoff: monday_at("10:00") }
    _ = PostedLunch(office.dana, earlier)
    expect office.ann.send(Server.lunches.current()).map(it => it.restaurant)
      == ["Deli", "Thai Garden"]
    wait_until("22:30")
    expect office.ann.send(Server.lunches.current()).map(it => it.restaurant) == ["Thai Garden"]
  })
}

test "a coworker can't post, edit or close a lunch" {
  play(() => {
    office = Office()
    lunch = PostedLunch(office.dana)
    unchanged = Edit.of(thai_menu(), thai_menu())
    expect office.ann.send(Server.menus.post(thai_menu())) fails e and e.kind is :forbidden
    expect office.ann.send(Server.menus.update(lunch.id, unchanged)) fails e
      and e.kind is :forbidden
    expect office.ann.send(Server.menus.close_now(lunch.id)) fails e and e.kind is :forbidden
  })
}

test "a menu can't have a cutoff in the past, or the same dish twice" {
  play(() => {
    office = Office()
    lunch = PostedLunch(office.dana)
    late = Menu { ..thai_menu(), cutoff: monday_at("08:59") }
    expect office.dana.send(Server.menus.post(late)) fails e
      and e.message == "That time has already passed."
    expect lunch.edit_menu(it => it.cutoff = late.cutoff) fails e
      and e.message == "That time has already passed."
    expect lunch.edit_menu(it => it.dishes[3].name = " PAD THAI") fails e
      and e.message == "That dish is already on the menu."
  })
}

test "a cutoff can be moved until it passes, and a price can be corrected afterward" {
  play(() => {
    office = Office()
    lunch = PostedLunch(office.dana)
    lunch.edit_menu(it => it.cutoff = monday_at("11:30"))
    wait_until("11:30")
    expect lunch.edit_menu(it => it.cutoff = monday_at("12:00")) fails e
      and e.message == "The cutoff has passed, so it can't be moved."
    lunch.edit_menu(it => it.dishes[0].price = 13.00)
    expect lunch.menu().dishes[0].price == 13.00
  })
}

test "closing early brings the cutoff forward, and closing again leaves it there" {
  play(() => {
    office = Office()
    lunch = PostedLunch(office.dana)
    lunch.close()
    closed_at = lunch.menu().cutoff
    expect monday_at("09:00") <= closed_at <= Clock.now()
    wait_until("10:00")
    lunch.close()
    expect lunch.menu().cutoff == closed_at
  })
}

test "the largest menu can be posted, corrected, picked from and ordered" {
  play(() => {
    office = Office()
    lunch = PostedLunch(office.dana)
    remark = "🌶".repeat(200)
    dishes = List.filled_by(100, id => menu.Dish {
      id,
      name: "{id.zero_pad(2)}{"🍜".repeat(78)}",
      description: remark,
      price: 9_999,
    })

    lunch.edit_menu(it => it.dishes = dishes)
    lunch.edit_menu(it => it.how_to_pay = remark)
    lunch.pick(office.ann, [99, 98, 97], [remark, remark, remark])
    lunch.place_order(9_999)
    anns = office.tab(office.ann, office.dana)
    anns.enter(:payment, 19_998)
    expect lunch.diners()[0].bill == BillView { due: 19_998, left: 0 }
  })
}
