import tasks
import server/scenarios
import ./main { play }
import ./tabs { BillView }
import ./helpers/accounts { Account, invited }
import ./helpers/office { Crowd, Office }
import ./helpers/posted_lunch { PostedLunch, curry, rolls, soup, wait_until }

with scenarios

fn dues(lunch: PostedLunch, people: [Account]) -> List<Money> {
  people.filter_map(person => lunch.seen_by(person).bill?.due)
}

test "those who eat share the delivery, even if the server crashes as the order is placed" {
  play(() => {
    office = Office()
    lunch = PostedLunch(office.dana)
    Crowd { gus, ann, cy, bo } = office.crowd(lunch)
    lunch.limit(curry, 1)
    lunch.limit(soup, 0)
    lunch.close()
    (same_call, call) = (office.dana.retrying(), lunch.placing(5.00))
    _ = simulate(() => same_call.post_call(call))
    same_call.send(call)
    expect dues(lunch, [gus, ann, cy, bo]) == [15.92, 14.17, 0, 14.16]
  })
}

test "the coordinator pays their share, and doesn't owe it to themselves" {
  play(() => {
    office = Office()
    lunch = PostedLunch(office.dana)
    lunch.pick(office.dana, [rolls])
    lunch.pick(office.ann, [soup])
    lunch.place_order(2.00)
    expect lunch.seen_by(office.dana).bill == BillView { due: 8.00, left: 0 }
    expect lunch.seen_by(office.ann).bill == BillView { due: 10.75, left: 10.75 }
  })
}

test "an order isn't placed early, or empty, or from a list that's out of date" {
  play(() => {
    office = Office()
    lunch = PostedLunch(office.dana)
    lunch.pick(office.ann, [curry, soup])
    with_curry = lunch.placing(0)
    expect office.dana.send(with_curry) fails e
      and e.message.starts_with("People are still picking.")
    wait_until("11:00")
    lunch.limit(curry, 0)
    expect office.dana.send(with_curry) fails e
      and e.message.starts_with("The list has just changed.")
    lunch.limit(soup, 0)
    expect lunch.place_order(0) fails e and e.message.starts_with("There's nothing to order.")
  })
}

test "a placed order has to be reopened to change, which doesn't reopen the picks" {
  play(() => {
    office = Office()
    lunch = PostedLunch(office.dana)
    lunch.pick(office.ann, [curry, soup])
    lunch.place_order(0)
    placed = "This order has already been placed. Reopen it to change it."
    expect lunch.limit(curry, 0) fails e and e.message == placed
    expect lunch.edit_menu(it => it.dishes[1].price = 20) fails e and e.message == placed
    expect lunch.place_order(9.00) fails e and e.message == placed
    expect lunch.cancel() fails e and e.message == placed

    lunch.reopen()
    expect lunch.pick(office.ann, [rolls]) fails e
      and e.message.starts_with("The cutoff has passed")
    lunch.limit(curry, 0)
    lunch.place_order(0)
    expect dues(lunch, [office.ann]) == [9.75]
  })
}

test "if a dish sells out just as the order is placed, only one of the two happens" {
  play(() => {
    // A whole office would make each run longer, and so fewer orders of the two would be tried.
    (dana, ann) = (invited("Dana", :coordinator), invited("Ann"))
    lunch = PostedLunch(dana)
    lunch.pick(ann, [curry, soup])
    lunch.close()
    both = [lunch.placing(0), lunch.limiting(curry, 0)]
    simulate(only: [], () => {
      replies = tasks.map_index(2, it => dana.post_call(both[it]))
      expect replies.count(reply => reply.status() == 200) == 1
    })
  })
}

test "a canceled lunch takes no picks, and stays canceled" {
  play(() => {
    office = Office()
    lunch = PostedLunch(office.dana)
    lunch.pick(office.ann, [curry])
    lunch.cancel()
    canceled = "This lunch has been canceled."
    expect lunch.pick(office.ann, [soup]) fails e and e.message == canceled
    expect lunch.place_order(0) fails e and e.message == canceled
    expect lunch.reopen() fails e and e.message == canceled
    expect dues(lunch, [office.ann]) == [0]
  })
}

test "a coworker can't place, reopen or cancel an order" {
  play(() => {
    office = Office()
    lunch = PostedLunch(office.dana)
    for call in [lunch.placing(0), lunch.reopening(), Server.ordering.cancel(lunch.id)] {
      expect office.ann.send(call) fails e and e.kind is :forbidden
    }
  })
}
