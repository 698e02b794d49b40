import tasks
import server/scenarios { anonymous, kill, start }
import ./main { play }
import ./helpers/accounts { Account, invited, joined }
import ./helpers/posted_lunch { PostedLunch, curry, pad_thai, rolls, soup, wait_until }

with scenarios

fn places(lunch: PostedLunch, people: [Account]) -> List<Int> {
  people.map(person => lunch.seen_by(person).mine?.place else 0)
}

test "a new note keeps your place in line, and new dishes or a new order of them don't" {
  play(() => {
    (lunch, ann, bo) = (PostedLunch(), invited("Ann"), invited("Bo"))
    lunch.pick(bo, [curry, soup])
    lunch.pick(ann, [curry])
    lunch.pick(bo, [curry, soup], ["mild"])
    expect places(lunch, [bo, ann]) == [1, 2]
    lunch.pick(bo, [soup, curry])
    expect places(lunch, [ann, bo]) == [1, 2]
    lunch.pick(ann, [curry, rolls])
    expect places(lunch, [bo, ann]) == [1, 2]
  })
}

test "withdrawing removes only your own picks, and gives up your place" {
  play(() => {
    (lunch, ann, bo) = (PostedLunch(), invited("Ann"), invited("Bo"))
    lunch.pick(ann, [curry])
    anns_call = lunch.withdrawing(ann)
    lunch.coordinator.send(anns_call)
    lunch.pick(bo, [curry])
    expect places(lunch, [ann, bo]) == [1, 2]
    ann.send(anns_call)
    expect lunch.seen_by(ann).mine is none
    lunch.pick(ann, [curry])
    expect places(lunch, [bo, ann]) == [1, 2]
  })
}

test "calls that were prepared before the cutoff are refused after it" {
  play(() => {
    (lunch, ann) = (PostedLunch(), invited("Ann"))
    lunch.pick(ann, [curry])
    (change, leaving) = (lunch.picking(ann, [curry], ["mild"]), lunch.withdrawing(ann))
    danas_picks = lunch.picking(lunch.coordinator, [soup])
    if each(true, false) { wait_until("11:00") } else { lunch.close() }

    too_late = "The cutoff has passed, so your picks weren't changed."
    expect ann.send(change) fails e and e.message == too_late
    expect ann.send(leaving) fails e and e.message == too_late
    expect lunch.coordinator.send(danas_picks) fails e and e.message == too_late
  })
}

test "a visitor or someone who hasn't been let in can't pick" {
  play(() => {
    lunch = PostedLunch()
    call = lunch.picking(lunch.coordinator, [curry])
    expect anonymous().send(call) fails e and e.kind is :signed_out
    expect joined("mal").send(call) fails e and e.kind is :forbidden
  })
}

test "picks need a dish, and it has to be on the menu" {
  play(() => {
    (lunch, ann) = (PostedLunch(), invited("Ann"))
    expect lunch.pick(ann, []) fails e and e.message == "Pick a dish first."
    expect lunch.pick(ann, [curry, 99]) fails e and e.message.contains("no longer on the menu")
  })
}

test "picks from a page that has an old price or old picks are refused" {
  play(() => {
    (lunch, ann) = (PostedLunch(), invited("Ann"))
    at_old_price = lunch.picking(ann, [pad_thai])
    lunch.edit_menu(it => it.dishes[0].price = 19.00)
    expect ann.send(at_old_price) fails e and e.message.contains("The menu has just changed.")

    from_her_phone = lunch.picking(ann, [soup])
    lunch.pick(ann, [curry])
    expect ann.send(from_her_phone) fails e and e.code == "changed_elsewhere"
  })
}

test "a dish can't be removed or renamed once it's someone's backup" {
  play(() => {
    (lunch, ann) = (PostedLunch(), invited("Ann"))
    lunch.pick(ann, [curry, rolls])
    lunch.edit_menu(it => it.dishes.truncate(3))
    refusal = "Someone has picked Spring rolls"
    expect lunch.edit_menu(it => it.dishes.truncate(2)) fails e and e.message.starts_with(refusal)
    expect lunch.edit_menu(it => it.dishes[2].name = "Tripe") fails e
      and e.message.starts_with(refusal)
  })
}

test "people who submit at the same moment each get a place of their own, which survives a restart" {
  play(() => {
    lunch = PostedLunch()
    people = ["Ann", "Bo", "Cy", "Eli"].map(name => invited(name))
    call = lunch.picking(people[0], [curry])
    simulate(only: [], () => {
      _ = tasks.map_index(people.size, index => people[index].send(call))
    })

    line = places(lunch, people)
    expect line.sorted() == [1, 2, 3, 4]
    kill()
    start([])
    expect places(lunch, people) == line
  })
}

test "picks are saved once, even if the server crashes or its disk fails" {
  play(() => {
    (lunch, ann, bo) = (PostedLunch(), invited("Ann"), invited("Bo"))
    (same_call, call) = (ann.retrying(), lunch.picking(ann, [curry]))
    _ = simulate(() => same_call.post_call(call))
    _ = same_call.send(call)
    lunch.pick(bo, [curry])
    _ = same_call.send(call)
    expect places(lunch, [ann, bo]) == [1, 2]
  })
}
