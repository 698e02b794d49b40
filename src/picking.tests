import tasks
import server/scenarios { anonymous, kill, start }
import ./main { play }
import ./helpers/accounts { Account, invited, joined }
import ./helpers/office { Office }
import ./helpers/posted_lunch { PostedLunch, curry, pad_thai, rolls, soup, wait_until }

with scenarios

fn places(lunch: PostedLunch, people: [Account]) -> List<Int> {
  people.map(person => lunch.seen_by(person).mine?.place else 0)
}

test "a new note keeps your place in line, and new dishes or a new order of them don't" {
  play(() => {
    office = Office()
    lunch = PostedLunch(office.dana)
    lunch.pick(office.bo, [curry, soup])
    lunch.pick(office.ann, [curry])
    lunch.pick(office.bo, [curry, soup], ["mild"])
    expect places(lunch, [office.bo, office.ann]) == [1, 2]
    lunch.pick(office.bo, [soup, curry])
    expect places(lunch, [office.ann, office.bo]) == [1, 2]
    lunch.pick(office.ann, [curry, rolls])
    expect places(lunch, [office.bo, office.ann]) == [1, 2]
  })
}

test "withdrawing removes only your own picks, and gives up your place" {
  play(() => {
    office = Office()
    lunch = PostedLunch(office.dana)
    lunch.pick(office.ann, [curry])
    anns_call = lunch.withdrawing(office.ann)
    office.dana.send(anns_call)
    lunch.pick(office.bo, [curry])
    expect places(lunch, [office.ann, office.bo]) == [1, 2]
    office.ann.send(anns_call)
    expect lunch.seen_by(office.ann).mine is none
    lunch.pick(office.ann, [curry])
    expect places(lunch, [office.bo, office.ann]) == [1, 2]
  })
}

test "calls that were prepared before the cutoff are refused after it" {
  play(() => {
    office = Office()
    lunch = PostedLunch(office.dana)
    lunch.pick(office.ann, [curry])
    (change, leaving) =
      (lunch.picking(office.ann, [curry], ["mild"]), lunch.withdrawing(office.ann))
    danas_picks = lunch.picking(office.dana, [soup])
    if each(true, false) { wait_until("11:00") } else { lunch.close() }

    too_late = "The cutoff has passed, so your picks weren't changed."
    expect office.ann.send(change) fails e and e.message == too_late
    expect office.ann.send(leaving) fails e and e.message == too_late
    expect office.dana.send(danas_picks) fails e and e.message == too_late
  })
}

test "a visitor or someone who hasn't been let in can't pick" {
  play(() => {
    office = Office()
    lunch = PostedLunch(office.dana)
    call = lunch.picking(office.dana, [curry])
    expect anonymous().send(call) fails e and e.kind is :signed_out
    expect joined("mal").send(call) fails e and e.kind is :forbidden
  })
}

test "picks need a dish, and it has to be on the menu" {
  play(() => {
    office = Office()
    lunch = PostedLunch(office.dana)
    expect lunch.pick(office.ann, []) fails e and e.message == "Pick a dish first."
    expect lunch.pick(office.ann, [curry, 99]) fails e
      and e.message.contains("no longer on the menu")
  })
}

test "picks from a page that has an old price or old picks are refused" {
  play(() => {
    office = Office()
    lunch = PostedLunch(office.dana)
    at_old_price = lunch.picking(office.ann, [pad_thai])
    lunch.edit_menu(it => it.dishes[0].price = 19.00)
    expect office.ann.send(at_old_price) fails e
      and e.message.contains("The menu has just changed.")

    from_her_phone = lunch.picking(office.ann, [soup])
    lunch.pick(office.ann, [curry])
    expect office.ann.send(from_her_phone) fails e and e.code == "changed_elsewhere"
  })
}

test "a dish can't be removed or renamed once it's someone's backup" {
  play(() => {
    office = Office()
    lunch = PostedLunch(office.dana)
    lunch.pick(office.ann, [curry, rolls])
    lunch.edit_menu(it => it.dishes.truncate(3))
    refusal = "Someone has picked Spring rolls"
    expect lunch.edit_menu(it => it.dishes.truncate(2)) fails e and e.message.starts_with(refusal)
    expect lunch.edit_menu(it => it.dishes[2].name = "Tripe") fails e
      and e.message.starts_with(refusal)
  })
}

test "people who submit at the same moment each get a place of their own, which survives a restart" {
  play(() => {
    office = Office()
    lunch = PostedLunch(office.dana)
    people = [office.ann, office.bo, invited("Cy"), office.eli]
    call = lunch.picking(people[0], [curry])
    simulate(only: [], () => {
      _ = tasks.map_index(people.size, index => people[index].send(call))
    })

    line = places(lunch, people)
    expect line.sorted() == [1, 2, 3, 4]
    kill()
    start([])
    expect places(lunch, people) == line
  })
}

test "picks are saved once, even if the server crashes or its disk fails" {
  play(() => {
    office = Office()
    lunch = PostedLunch(office.dana)
    (same_call, call) = (office.ann.retrying(), lunch.picking(office.ann, [curry]))
    _ = simulate(() => same_call.post_call(call))
    _ = same_call.send(call)
    lunch.pick(office.bo, [curry])
    _ = same_call.send(call)
    expect places(lunch, [office.ann, office.bo]) == [1, 2]
  })
}
