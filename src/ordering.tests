import tasks
import server/scenarios
import ./lunches { OwnBill }
import ./main { play }
import ./helpers/accounts { Account, invited }
import ./helpers/office { Crowd, Office, curry, rolls, soup, wait_until }

with scenarios

fn dues(office: Office, people: [Account]) -> List<Money> {
  people.filter_map(person => office.seen_by(person).bill?.due)
}

test "those who eat share the delivery, even if the server crashes as the order is placed" {
  play(() => {
    office = Office()
    Crowd { eli, ann, cy, bo } = office.crowd()
    office.limit(curry, 1)
    office.limit(soup, 0)
    office.close()
    (same_call, call) = (office.dana.retrying(), office.placing(5.00))
    _ = simulate(() => same_call.post_call(call))
    same_call.send(call)
    expect dues(office, [eli, ann, cy, bo]) == [15.92, 14.17, 0, 14.16]
  })
}

test "the coordinator pays their share, and doesn't owe it to themselves" {
  play(() => {
    (office, ann) = (Office(), invited("Ann"))
    office.pick(office.dana, [rolls])
    office.pick(ann, [soup])
    office.place_order(2.00)
    expect office.seen_by(office.dana).bill == OwnBill { due: 8.00, left: 0 }
    expect office.seen_by(ann).bill == OwnBill { due: 10.75, left: 10.75 }
  })
}

test "an order isn't placed early, or empty, or from a list that's out of date" {
  play(() => {
    office = Office()
    office.pick(invited("Ann"), [curry, soup])
    with_curry = office.placing(0)
    expect office.dana.send(with_curry) fails e
      and e.message.starts_with("People are still picking.")
    wait_until("11:00")
    office.limit(curry, 0)
    expect office.dana.send(with_curry) fails e
      and e.message.starts_with("The list has just changed.")
    office.limit(soup, 0)
    expect office.place_order(0) fails e and e.message.starts_with("There's nothing to order.")
  })
}

test "a placed order has to be reopened to change, which doesn't reopen the picks" {
  play(() => {
    (office, ann) = (Office(), invited("Ann"))
    office.pick(ann, [curry, soup])
    office.place_order(0)
    placed = "This order has already been placed. Reopen it to change it."
    expect office.limit(curry, 0) fails e and e.message == placed
    expect office.edit_menu(it => it.dishes[1].price = 20) fails e and e.message == placed
    expect office.place_order(9.00) fails e and e.message == placed
    expect office.cancel() fails e and e.message == placed

    office.reopen()
    expect office.pick(ann, [rolls]) fails e and e.message.starts_with("The cutoff has passed")
    office.limit(curry, 0)
    office.place_order(0)
    expect dues(office, [ann]) == [9.75]
  })
}

test "if a dish sells out just as the order is placed, only one of the two happens" {
  play(() => {
    (office, ann) = (Office(), invited("Ann"))
    office.pick(ann, [curry, soup])
    office.close()
    both = [office.placing(0), office.limiting(curry, 0)]
    simulate(only: [], () => {
      replies = tasks.map_index(2, it => office.dana.post_call(both[it]))
      expect replies.count(reply => reply.status() == 200) == 1
    })
  })
}

test "a canceled lunch takes no picks, and stays canceled" {
  play(() => {
    (office, ann) = (Office(), invited("Ann"))
    office.pick(ann, [curry])
    office.cancel()
    canceled = "This lunch has been canceled."
    expect office.pick(ann, [soup]) fails e and e.message == canceled
    expect office.place_order(0) fails e and e.message == canceled
    expect office.reopen() fails e and e.message == canceled
    expect dues(office, [ann]) == [0]
  })
}

test "a coworker can't place, reopen or cancel an order" {
  play(() => {
    (office, ann) = (Office(), invited("Ann"))
    for call in [office.placing(0), office.reopening(), Server.ordering.cancel(office.id)] {
      expect ann.send(call) fails e and e.kind is :forbidden
    }
  })
}
