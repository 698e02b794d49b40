// The tests behind `State.rules`. Each compares the State before a change with the State after it.
import server/private_rows { Private }
import server/saved_state { Tx }
import ./access
import ./bill { Bill }
import ./entry { Entry, Link, Stamp }
import ./lunch { Lunch, Stage }
import ./menu { DishId }
import ./picks { Picks, dish_ids }
import ./portions
import ./roles { Role }
import ./state { State }

fn is_coordinator(tx: Tx) -> Bool { tx.role >= Role.coordinator.rank() }

// A claim in main.stet keeps anything but `State.rules` from reaching this.
fn look_inside<T: Copy + Owned>(stored: Private<T>) -> T {
  stored.read(private_rows.read_as(stored.owner)) else panic("its owner may read it")
}

pub fn names_are_own(before: State, after: State, tx: Tx) -> Bool {
  is_coordinator(tx) or after.names.all_changes(before.names, (id, _, _) => id == tx.user_id)
}

// A row is found by its key and shown to its owner, so a mismatch would show it to someone else.
// It's inline so that the proof of `State.is_valid` can see what it tests.
pub inline fn owners_match_keys(before: State, after: State) -> Bool {
  after.picks.all_changes(before.picks, (key, _, row) => row is none or row?.owner == key.1)
    and after.bills.all_changes(before.bills, (key, _, row) => row is none or row?.owner == key.1)
    and after.entries.all_changes(
      before.entries,
      (key, _, row) => row is none or row?.owner == key.0,
    )
}

// ## Lunches

pub fn lunches_are_for_coordinators(before: State, after: State, tx: Tx) -> Bool {
  after.lunches.all_changes(before.lunches, (_, _, _) => is_coordinator(tx))
}

pub fn past_cutoffs_stay(before: State, after: State, tx: Tx) -> Bool {
  after.lunches.all_changes(before.lunches, (_, old_lunch, new_lunch) => {
    cutoff = old_lunch?.menu.cutoff else return true
    tx.now < cutoff or new_lunch?.menu.cutoff == cutoff
  })
}

// No lunch starts out too early, or becomes so.
pub fn lunchtimes_follow_cutoffs(before: State, after: State) -> Bool {
  after.lunches.all_changes(before.lunches, (_, old_lunch, new_lunch) => {
    is_too_early(old_lunch) or not is_too_early(new_lunch)
  })
}

fn is_too_early(row: Lunch?) -> Bool {
  row is some(lunch) and lunch.menu.lunchtime is some(lunchtime) and lunchtime < lunch.menu.cutoff
}

// A lunch is never removed, and always says who posted it.
pub fn lunches_stay_with_their_posters(before: State, after: State, tx: Tx) -> Bool {
  after.lunches.all_changes(before.lunches, (_, old_lunch, new_lunch) => {
    new_lunch?.poster_id == (old_lunch?.poster_id else tx.user_id)
  })
}

// Whoever first places the order is paid for it, and no other change alters who is. Placing it
// again isn't a first time, since `may_follow` never leads back to `posted`.
pub fn first_to_order_is_paid(before: State, after: State, tx: Tx) -> Bool {
  after.lunches.all_changes(before.lunches, (_, old_lunch, new_lunch) => {
    collector_id = new_lunch?.collector_id()
    was = old_lunch else return collector_id == tx.user_id
    if was.stage == :posted and new_lunch?.stage == :ordered {
      collector_id == tx.user_id
    } else {
      collector_id == was.collector_id()
    }
  })
}

// No step leads back to `posted`, in which picks may change, and none leads on from `canceled`.
table may_follow(from: Stage?, to: Stage) -> Bool {
  none            | :posted                            => true
  some(:posted)   | :posted or :ordered or :canceled   => true
  some(:ordered)  | :ordered or :reopened              => true
  some(:reopened) | :reopened or :ordered or :canceled => true
  _               | _                                  => false
}

pub fn stages_go_in_order(before: State, after: State) -> Bool {
  after.lunches.all_changes(before.lunches, (_, old_lunch, new_lunch) => {
    new_lunch is some(lunch) and may_follow(old_lunch?.stage, lunch.stage)
  })
}

// This is about the first placing, which `may_follow` puts before any other.
pub fn orders_wait_for_the_cutoff(before: State, after: State, tx: Tx) -> Bool {
  after.lunches.all_changes(before.lunches, (_, old_lunch, new_lunch) => {
    was = old_lunch else return true
    was.stage != :posted or new_lunch?.stage != :ordered or was.menu.cutoff <= tx.now
  })
}

// The change that reopens an order changes nothing else about it.
pub fn placed_orders_stay(before: State, after: State) -> Bool {
  after.lunches.all_changes(before.lunches, (_, old_lunch, new_lunch) => {
    was = old_lunch else return true
    was.stage != :ordered or new_lunch == Lunch { ..was, stage: :reopened }
  })
}

pub fn canceled_lunches_stay(before: State, after: State) -> Bool {
  after.lunches.all_old_rows(before.lunches, was => was.stage != :canceled)
}

pub fn picked_dishes_stay(before: State, after: State) -> Bool {
  after.lunches.all_changes(before.lunches, (id, old_lunch, new_lunch) => {
    was = old_lunch else return true
    was.menu.dishes.all(dish => {
      new_lunch?.menu.dish(dish.id)?.name == dish.name or not is_picked(after, id, dish.id)
    })
  })
}

fn is_picked(db: State, lunch_id: Str, dish_id: DishId) -> Bool {
  claim if result { access.has_been_picked(db, lunch_id, dish_id) }

  db.picks.all()
    .under(lunch_id)
    .to_list()
    .any(((_, row)) => look_inside(row).choices.any(it => it.dish_id == dish_id))
}

// ## Picks

pub fn picks_are_own(before: State, after: State, tx: Tx) -> Bool {
  after.picks.all_changes(before.picks, (key, _, new_row) => {
    (_, person_id) = key
    person_id == tx.user_id and (new_row is none or new_row?.owner == person_id)
  })
}

pub fn picks_are_in_time(before: State, after: State, tx: Tx) -> Bool {
  after.picks.all_changes(before.picks, (key, _, _) => {
    (lunch_id, _) = key
    before.lunches.get(lunch_id) is some(lunch)
      and lunch.stage is :posted
      and tx.now < lunch.menu.cutoff
  })
}

pub fn picks_are_on_the_menu(before: State, after: State) -> Bool {
  after.picks.all_changes(before.picks, (key, _, new_row) => {
    (lunch_id, _) = key
    picks = look_inside(new_row else return true)
    after.lunches.get(lunch_id) is some(lunch)
      and not picks.choices.is_empty()
      and picks.choices.all(choice => lunch.menu.has(choice.dish_id))
  })
}

// Picks either keep their dishes and their ticket, or get a ticket that's behind all earlier ones.
pub fn nobody_jumps_the_line(before: State, after: State) -> Bool {
  before.last_ticket <= after.last_ticket
    and after.picks.all_changes(before.picks, (_, old_row, new_row) => {
      picks = look_inside(new_row else return true)
      before.last_ticket < picks.ticket <= after.last_ticket
        or (old_row is some(earlier) and is_same_submission(look_inside(earlier), picks))
    })
}

fn is_same_submission(a: Picks, b: Picks) -> Bool {
  a.ticket == b.ticket and dish_ids(a.choices) == dish_ids(b.choices)
}

// ## Bills

pub fn bills_are_for_coordinators(before: State, after: State, tx: Tx) -> Bool {
  after.bills.all_changes(before.bills, (_, _, _) => is_coordinator(tx))
}

// A bill is never removed, since it would vanish from its tab.
pub fn bills_are_for_people_in_line(before: State, after: State) -> Bool {
  after.bills.all_changes(before.bills, (key, old_row, new_row) => {
    new_row is not none and (old_row is not none or after.picks.has(key))
  })
}

// Whether this change places, reopens or cancels the lunch.
fn moves_on(before: State, after: State, lunch_id: Str) -> Bool {
  before.lunches.get(lunch_id)?.stage != after.lunches.get(lunch_id)?.stage
}

fn bill_in(row: Private<Bill>?) -> Bill { look_inside(row else return Bill {}) }

pub fn charges_stay(before: State, after: State) -> Bool {
  after.bills.all_changes(before.bills, (key, old_row, new_row) => {
    (lunch_id, _) = key
    bill_in(new_row).due == bill_in(old_row).due
      or (moves_on(before, after, lunch_id)
        and after.lunches.get(lunch_id)?.stage is some(:ordered | :canceled))
  })
}

pub fn bills_add_up(before: State, after: State) -> Bool {
  after.lunches.all_changes(before.lunches, (id, _, _) => is_billed_in_full(after, id))
    and after.bills.all_changes(before.bills, (key, _, _) => {
      (id, _) = key

      // If the lunch has just been ordered, the line above has tested it.
      before.lunches.get(id)?.stage != :ordered or is_billed_in_full(after, id)
    })
}

// This works out the total for itself, and not with order.stet, whose answer it's checking.
fn is_billed_in_full(db: State, id: Str) -> Bool {
  lunch = db.lunches.get(id) else return true
  if lunch.stage is not :ordered { return true }

  line = db.picks.all().under(id).values().map(it => look_inside(it)).sorted_by(it => it.ticket)
  given = portions.share_out(line.map(it => dish_ids(it.choices)), lunch.limits)
  food = lunch.menu.dishes.sum(dish => dish.price * given.count(it => it == dish.id))
  db.bills.all().under(id).values().sum(it => look_inside(it).due) == food + lunch.extra
}

// `charges_stay` covers the changes that leave the lunch alone.
pub fn bills_are_for_own_lunches(before: State, after: State) -> Bool {
  after.lunches.all_changes(before.lunches, (id, _, new_lunch) => {
    lunch = new_lunch else return true
    match lunch.stage {
      :ordered => is_billed_fairly(after, id, lunch)
      :canceled => after.bills.all().under(id).values().all(it => look_inside(it).due == 0)
      :posted | :reopened => true
    }
  })
}

// This doesn't use order.stet either, or bill.stet.
fn is_billed_fairly(db: State, id: Str, lunch: Lunch) -> Bool {
  line = db.picks.all()
    .under(id)
    .values()
    .map(it => (it.owner, look_inside(it)))
    .sorted_by(((_, it)) => it.ticket)
  given = portions.share_out(line.map(((_, it)) => dish_ids(it.choices)), lunch.limits)
  eating = given.count(it => it is not none)
  for place, (person_id, _) in line {
    due = look_inside(db.bills.get((id, person_id)) else return false).due
    is_fair = if given[place] is some(dish_id) {
      lunch.menu.dish(dish_id) is some(dish)
        and 0 <= (due - dish.price).units - lunch.extra.units / eating <= 1
    } else {
      due == 0
    }

    if not is_fair { return false }
  }

  true
}

// ## Entries

fn stamp_of(tx: Tx) -> Stamp { Stamp { person_id: tx.user_id, at: tx.now } }

pub fn entries_stay(before: State, after: State, tx: Tx) -> Bool {
  after.entries.all_changes(before.entries, (_, old_row, new_row) => {
    was = look_inside(old_row else return true)
    now = look_inside(new_row else return false)
    is_voided = now == Entry { ..was, voided: stamp_of(tx) }
    is_moved = now == Entry { ..was, moved: now.moved } and now.moved?.made == stamp_of(tx)
    is_coordinator(tx) and was.counts() and (is_voided or is_moved)
  })
}

// Only the change that carries over the old payments makes any with no author.
pub fn entries_are_signed(before: State, after: State, tx: Tx) -> Bool {
  after.entries.all_changes(before.entries, (_, old_row, new_row) => {
    if old_row is not none { return true }
    added = look_inside(new_row else return true)
    Entry { kind, made, .. } = added
    is_carried_over = made is none and kind is :payment and after.has_tabs and not before.has_tabs
    added.counts() and (is_carried_over or (is_coordinator(tx) and made == stamp_of(tx)))
  })
}

// Neither half of a move is saved without the other, so a move can't make or lose money.
pub fn moves_have_both_halves(before: State, after: State) -> Bool {
  after.entries.all_changes(before.entries, (key, old_row, new_row) => {
    (person_id, collector_id, number) = key
    (here, saved) = (Link { person_id, number }, look_inside(new_row else return true))
    if old_row is none {
      origin = saved.moved_from else return true
      return entry_at(before, collector_id, origin)?.counts() == true
        and entry_at(after, collector_id, origin)?.moved?.to == here
    }

    move = saved.moved else return true
    Entry { kind, amount, note, .. } = saved
    kind is :payment
      and move.to.person_id != person_id
      and entry_at(before, collector_id, move.to) is none
      and entry_at(after, collector_id, move.to)
        == Entry { kind, amount, note, made: move.made, moved_from: here }
  })
}

fn entry_at(db: State, collector_id: Str, link: Link) -> Entry? {
  look_inside(try db.entries.get((link.person_id, collector_id, link.number)))
}

pub fn tabs_have_two_people(before: State, after: State) -> Bool {
  after.entries.all_changes(
    before.entries,
    (key, old_row, _) => old_row is not none or key.0 != key.1,
  )
}

pub fn entries_have_no_gaps(before: State, after: State) -> Bool {
  after.entries.all_changes(before.entries, (key, _, _) => {
    (person_id, collector_id, number) = key
    0 <= number < after.entries.count_under((person_id, collector_id))
  })
}

pub fn refunds_are_covered(before: State, after: State) -> Bool {
  after.entries.all_changes(before.entries, (key, _, new_row) => {
    // A new payment can't break this, so its tab isn't added up.
    if look_inside(new_row else return true).paid() > 0 { return true }
    after.entries.all().under((key.0, key.1)).values().sum(it => look_inside(it).paid()) >= 0
  })
}
