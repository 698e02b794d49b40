import server/access_test { Customer }
import server/request_search
import server/scenarios { anonymous }
import server/two_worlds
import ./main { play }
import ./people
import ./tabs
import ./helpers/accounts { Account, invited, joined, signed_in }
import ./helpers/office { Office }
import ./helpers/posted_lunch { PostedLunch, curry, rolls, soup, thai_menu_on }
import ./helpers/tab_keeper { TabKeeper }

// This fails if a user can see or change what's another's, or use what's only for staff. It finds
// each export by itself. If the app is meant to share something, list that here.
test "each route keeps users apart" with scenarios {
  set_time_limit(5m)
  access_test.run(play, name => set_up_users(name, true), [
    :shared("/_calls/account/join"),
    :shared("/_calls/reset/*"),
    // The whole office orders from one lunch. The tests below check what these replies give away.
    :shared("/_calls/history/page"),
    :shared("/_calls/lunches/current"),
    :shared("/_calls/lunches/one"),
    :shared("/_calls/lunches/today"),
    :shared_input("/_calls/picking/*", "id"),
  ])
}

// This sends thousands of made-up requests, moves the clock and restarts the server.
test "no request breaks a rule or crashes" (seed: request_search.Seed) with scenarios {
  set_time_limit(20m)

  // It makes its own entries. Those of a set-up are out of date when replayed, which only slows it.
  request_search.run(play, seed, name => set_up_users(name, false))
}

// The first test lets a `:shared` route send anything. This one plays a scene twice, changing only
// a secret, and fails if any route then sends an outsider something different. Copy it for each
// thing that your app hides, such as a private title or a bid.
test "only staff can tell what a member's email address is" with scenarios {
  set_time_limit(5m)
  two_worlds.run(play, worlds => {
    office = Office()
    admin = signed_in("admin")
    _ = worlds.secretly_either(
      owner: admin.client,
      outsiders: [office.bo.client, anonymous()],
      () => admin.post_call(Server.people.invite("Fay", "fay@example.com", :coworker)),
      () => admin.post_call(Server.people.invite("Fay", "flo@example.com", :coworker)),
    )
    lunch = PostedLunch(office.dana)
    lunch.pick(office.bo, [curry])
    for outsider in [office.bo.client, anonymous()] {
      for call in [lunch.placing(0), lunch.limiting(curry, 0), lunch.reopening()] {
        _ = outsider.post_call(call)
      }
    }
  })
}

test "a coworker can't tell what another has picked or noted" with scenarios {
  set_time_limit(5m)
  two_worlds.run(play, worlds => {
    office = Office()
    lunch = PostedLunch(office.dana)
    (one, other) =
      (lunch.picking(office.ann, [curry], ["No nuts"]), lunch.picking(office.ann, [soup, rolls]))
    _ = worlds.secretly_either(
      owner: office.ann.client,
      outsiders: [office.bo.client, anonymous()],
      () => office.ann.post_call(one),
      () => office.ann.post_call(other),
    )
    lunch.pick(office.bo, [curry])
  })
}

test "a coworker can't tell whether another has paid" with scenarios {
  set_time_limit(5m)
  two_worlds.run(play, worlds => {
    office = Office()
    lunch = PostedLunch(office.dana)
    lunch.pick(office.ann, [curry])
    lunch.pick(office.bo, [soup])
    lunch.place_order(0)
    anns = office.tab(office.ann, office.dana)
    paying = anns.entering(:payment, 14.25)
    _ = worlds.secretly(
      owner: office.ann.client,
      outsiders: [office.bo.client],
      () => office.dana.post_call(paying),
    )
    _ = office.bo.post_call(paying)

    // The test can't make up a withdrawal that works by itself.
    later = PostedLunch(office.dana)
    later.pick(office.bo, [curry])
    office.bo.send(later.withdrawing(office.bo))
  })
}

test "a coworker can't tell whether another has a tab, or what has been voided on it"
    with scenarios {
  set_time_limit(5m)
  is_voiding = each(false, true)
  two_worlds.run(play, worlds => {
    office = Office()
    (anns, bos) = (office.tab(office.ann, office.dana), office.tab(office.bo, office.dana))
    _ = office.bill(office.bo, 8.00, day: 0)
    if is_voiding { anns.enter(:payment, 20.00, "cash") }
    (entering, voiding) = (anns.entering(:payment, 20.00, "cash"), anns.voiding(0))
    _ = worlds.secretly(owner: office.ann.client, outsiders: [office.bo.client], () => {
      if is_voiding { office.dana.post_call(voiding) } else { office.dana.post_call(entering) }
    })

    bos.enter(:payment, 5.00)
    _ = office.bo.post_call(entering)
    _ = office.bo.post_call(voiding)
    _ = office.bo.post_call(Server.tabs.statement(office.ann.id, office.dana.id))

    // The test can't make up a withdrawal that works by itself.
    later = PostedLunch(office.dana, thai_menu_on(1))
    later.pick(office.bo, [curry])
    office.bo.send(later.withdrawing(office.bo))
  })
}

test "a coworker can't tell whose tab a payment was moved to or from" with scenarios {
  set_time_limit(5m)
  is_leaving = each(false, true)
  two_worlds.run(play, worlds => {
    (office, cy) = (Office(), invited("Cy"))
    (anns, bos, cys) = (
      office.tab(office.ann, office.dana),
      office.tab(office.bo, office.dana),
      office.tab(cy, office.dana),
    )
    for tab in [anns, bos, cys, cys] { tab.enter(:payment, 20.00, "cash") }
    (one, other) = if is_leaving {
      (bos.moving(0, office.ann.id), bos.moving(0, cy.id))
    } else {
      (anns.moving(0, office.bo.id), cys.moving(1, office.bo.id))
    }

    _ = worlds.secretly_either(
      owner: office.dana.client,
      outsiders: [office.bo.client],
      () => office.dana.post_call(one),
      () => office.dana.post_call(other),
    )
    _ = bos.kept_by(office.bo).statement()
    _ = office.bo.post_call(one)

    // The test can't make up a withdrawal that works by itself.
    later = PostedLunch(office.dana, thai_menu_on(1))
    later.pick(office.bo, [curry])
    office.bo.send(later.withdrawing(office.bo))
  })
}

// List what a lower role may use after `except`, so that a route that's added later is refused too.
const only_for_admins = """
  /_calls/people/* except /_calls/people/list /_calls/people/invite /_calls/people/withdraw
  /_calls/people/set_disabled /_calls/people/let_in /_calls/people/waiting_count
  """

const only_once_let_in = """
  /_calls/* except /_calls/account/* /_calls/reset/* /_calls/session /_calls/sign_out
  """

// This is called for each of two users, on one server. If the test can't make an export work, it
// prints a line to add here, and a release waits for that.
fn set_up_users(name: Str, has_entries: Bool) -> Customer {
  (user, signed_out, admin) = (invited(name), joined("old-{name}"), signed_in("admin"))
  expect signed_out.client.post("/_calls/sign_out", "").status() == 204
  (coordinator, leaver) =
    (invited("coordinator-{name}", :coordinator), invited("left-{name}", :coordinator))
  newcomer = joined("new-{name}")
  have_lunches(coordinator, user, name)
  if has_entries {
    have_entries(
      TabKeeper { keeper: coordinator, person_id: user.id, collector_id: leaver.id },
      name,
      coordinator.id,
    )
  }

  Customer {
    people: [user.client],
    staff: [copy admin.client, copy coordinator.client],  // They may see every user's data.
    staff_only: [
      "/_calls/calling/*", "/_calls/entries/*", "/_calls/handout/*", "/_calls/menus/*",
      "/_calls/ordering/*", "/_calls/people/*",
    ],
    refused: [
      (signed_out.client, "/_calls/account/me"),
      (coordinator.client, only_for_admins),
      (newcomer.client, only_once_let_in),
    ],
    leavers: [(leaver.client, admin.client.new_call(Server.people.set_disabled(leaver.id, true)))],
  }
}

// Leaves one lunch that has been ordered, and one that's still open.
fn have_lunches(coordinator: Account, user: Account, name: Str) {
  ordered = PostedLunch(coordinator)
  ordered.pick(user, [soup], ["An earlier note from {name}"])
  ordered.place_order(3.00)

  open = PostedLunch(coordinator)
  open.edit_menu(it => it.phone = "555-0143")
  open.edit_menu(it => it.lunchtime = it.cutoff + 24h)
  open.limit(rolls, 2)
  open.pick(user, [soup])
  user.send(open.withdrawing(user))
  open.pick(user, [curry], ["A note from {name}"])
}

// Leaves the tab in credit, with each kind of entry.
fn have_entries(tab: TabKeeper, name: Str, other_payer_id: Str) {
  tab.enter(:payment, 20.00, "Cash from {name}")
  tab.enter(:payment, 1.00)
  tab.void(1)
  tab.enter(:refund, 2.00)
  tab.enter(:payment, 3.00)
  tab.keeper.send(tab.moving(3, other_payer_id))
}
