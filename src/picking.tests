import tasks
import server/scenarios { anonymous, kill, start }
import ./main { play }
import ./helpers/accounts { Account, invited, joined }
import ./helpers/office { Office, curry, pad_thai, rolls, soup, wait_until }

with scenarios

fn places(office: Office, people: [Account]) -> List<Int> {
  people.map(person => office.seen_by(person).mine?.place else 0)
}

test "a new note keeps your place in line, and new dishes or a new order of them don't" {
  play(() => {
    (office, ann, bo) = (Office(), invited("Ann"), invited("Bo"))
    office.pick(bo, [curry, soup])
    office.pick(ann, [curry])
    office.pick(bo, [curry, soup], ["mild"])
    expect places(office, [bo, ann]) == [1, 2]
    office.pick(bo, [soup, curry])
    expect places(office, [ann, bo]) == [1, 2]
    office.pick(ann, [curry, rolls])
    expect places(office, [bo, ann]) == [1, 2]
  })
}

test "withdrawing removes only your own picks, and gives up your place" {
  play(() => {
    (office, ann, bo) = (Office(), invited("Ann"), invited("Bo"))
    office.pick(ann, [curry])
    anns_call = office.withdrawing(ann)
    office.dana.send(anns_call)
    office.pick(bo, [curry])
    expect places(office, [ann, bo]) == [1, 2]
    ann.send(anns_call)
    expect office.seen_by(ann).mine is none
    office.pick(ann, [curry])
    expect places(office, [bo, ann]) == [1, 2]
  })
}

test "calls that were prepared before the cutoff are refused after it" {
  play(() => {
    (office, ann) = (Office(), invited("Ann"))
    office.pick(ann, [curry])
    (change, leaving) = (office.picking(ann, [curry], ["mild"]), office.withdrawing(ann))
    danas_picks = office.picking(office.dana, [soup])
    if each(true, false) { wait_until("11:00") } else { office.close() }

    too_late = "The cutoff has passed, so your picks weren't changed."
    expect ann.send(change) fails e and e.message == too_late
    expect ann.send(leaving) fails e and e.message == too_late
    expect office.dana.send(danas_picks) fails e and e.message == too_late
  })
}

test "a visitor or someone who hasn't been let in can't pick" {
  play(() => {
    office = Office()
    call = office.picking(office.dana, [curry])
    expect anonymous().send(call) fails e and e.kind is :signed_out
    expect joined("mal").send(call) fails e and e.kind is :forbidden
  })
}

test "picks need a dish, and it has to be on the menu" {
  play(() => {
    (office, ann) = (Office(), invited("Ann"))
    expect office.pick(ann, []) fails e and e.message == "Pick a dish first."
    expect office.pick(ann, [curry, 99]) fails e and e.message.contains("no longer on the menu")
  })
}

test "picks from a page that has an old price or old picks are refused" {
  play(() => {
    (office, ann) = (Office(), invited("Ann"))
    at_old_price = office.picking(ann, [pad_thai])
    office.edit_menu(it => it.dishes[0].price = 19.00)
    expect ann.send(at_old_price) fails e and e.message.contains("The menu has just changed.")

    from_her_phone = office.picking(ann, [soup])
    office.pick(ann, [curry])
    expect ann.send(from_her_phone) fails e and e.code == "changed_elsewhere"
  })
}

test "a dish can't be removed or renamed once it's someone's backup" {
  play(() => {
    (office, ann) = (Office(), invited("Ann"))
    office.pick(ann, [curry, rolls])
    office.edit_menu(it => it.dishes.truncate(3))
    refusal = "Someone has picked Spring rolls"
    expect office.edit_menu(it => it.dishes.truncate(2)) fails e and e.message.starts_with(refusal)
    expect office.edit_menu(it => it.dishes[2].name = "Tripe") fails e
      and e.message.starts_with(refusal)
  })
}

test "people who submit at the same moment each get a place of their own, which survives a restart" {
  play(() => {
    office = Office()
    people = ["Ann", "Bo", "Cy", "Eli"].map(name => invited(name))
    call = office.picking(people[0], [curry])
    simulate(only: [], () => {
      _ = tasks.map_index(people.size, index => people[index].send(call))
    })

    line = places(office, people)
    expect line.sorted() == [1, 2, 3, 4]
    kill()
    start([])
    expect places(office, people) == line
  })
}

test "picks are saved once, even if the server crashes or its disk fails" {
  play(() => {
    (office, ann, bo) = (Office(), invited("Ann"), invited("Bo"))
    (same_call, call) = (ann.retrying(), office.picking(ann, [curry]))
    _ = simulate(() => same_call.post_call(call))
    _ = same_call.send(call)
    office.pick(bo, [curry])
    _ = same_call.send(call)
    expect places(office, [ann, bo]) == [1, 2]
  })
}
