// What the server saves, and the rules that it follows. Rows are held in memory, and each change is
// synced to a log on disk before the reply is sent.
import server/members
import server/private_rows { Private }
import server/saved_state
import server/store
import ./bill { Bill }
import ./entry { Entry }
import ./lunch { Lunch }
import ./picks { Picks }
import ./roles { Role }
import ./rules

// A form shows the message that follows each `where`.
pub type UserName = Text
  where not it.is_blank() and it.char_count() <= 100, "Enter a name of up to 100 characters."

pub data LunchIndexes {
  day: store.Index<Moment>,
  collector_and_day: store.Index<(Text, Moment)>,
  poster: store.Index<Text>,
}

pub LunchIndexes is store.Indexes<Text, Lunch> {
  fn add_keys(edit self, _id: Text, lunch: Lunch) {
    @day.add(lunch.menu.day())
    @collector_and_day.add((lunch.collector_id(), lunch.menu.day()))
    @poster.add(lunch.poster_id)
  }
}

pub type Lunches = store.Table<Text, Lunch, store.InMemory, LunchIndexes>

pub data BillIndexes { person: store.Index<Text> }

pub BillIndexes is store.Indexes<(Text, Text), Private<Bill>> {
  fn add_keys(edit self, _key: (Text, Text), stored: Private<Bill>) { @person.add(stored.owner) }
}

pub type State {
  // By user id. Show these to others, and not email addresses.
  pub names: store.Table<Text, UserName> = store.Table(),
  pub lunches: Lunches = store.Table(),  // by id, which sorts in the order of posting

  // By lunch and person, who owns the row. A note may tell of an allergy or a faith.
  pub picks: store.Table<(Text, Text), Private<Picks>> = store.Table(),
  pub last_ticket: Int = 0,

  // By lunch and person too. There's one for everyone in line once an order has been placed.
  pub bills: store.Table<(Text, Text), Private<Bill>, store.InMemory, BillIndexes> = store.Table(),

  // By the person who pays, who owns the row, the coordinator who is paid, and a number. Each tab
  // counts from 0, since gaps in its numbers would tell of the entries on others.
  pub entries: store.Table<(Text, Text, Int), Private<Entry>> = store.Table(),
  pub has_tabs: Bool = false,  // whether carry_over.stet has done its work
}

pub State is store.Tables

pub const database = saved_state.Database<State>.new()

// Users sign in with an email address that they've shown is theirs. Their session is in a cookie.
pub const store_options: saved_state.Options = saved_state.Options {
  members: members.Options {
    token_transport: :cookie,
    names: :confirmed_emails,
    // So that an admin who leaves can be removed by another. Any admin can then demote or disable
    // the rest.
    top_role: Role.admin.rank(),
  },
}

pub State is saved_state.Stored {
  keeps_members = true
  keeps_jobs = true
  staff_role = Role.coordinator.rank()  // The lowest rank for an export that takes `Staff`.

  // This runs after every change, whichever mutation, job or sign-up made it. If a rule is broken,
  // nothing is saved. Where there's a `proved require`, `stet prove` shows that no change can be.
  fn rules(before: State, after: State, edit tx: saved_state.Tx) {
    // A new table won't compile until it's listed here, as a reminder to give it a rule.
    State { names: _, lunches: _, picks: _, last_ticket: _, bills: _, entries: _, has_tabs: _ } =
      after

    tx.guard_rule(
      "only a coordinator can set someone else's name",
      rules.names_are_own(before, after, tx),
    )

    kept_lunches = tx.keeps_rule(
      "only a coordinator can change a lunch",
      rules.lunches_are_for_coordinators(before, after, tx),
    )
    proved require kept_lunches

    kept_posters = tx.keeps_rule(
      "a lunch stays with whoever posted it",
      rules.lunches_stay_with_their_posters(before, after, tx),
    )
    proved require kept_posters

    kept_cutoffs = tx.keeps_rule(
      "a cutoff that has passed can't be moved",
      rules.past_cutoffs_stay(before, after, tx),
    )
    proved require kept_cutoffs

    kept_lunchtimes = tx.keeps_rule(
      "lunchtime isn't before the cutoff",
      rules.lunchtimes_follow_cutoffs(before, after),
    )
    proved require kept_lunchtimes

    kept_owners =
      tx.keeps_rule("nobody changes someone else's picks", rules.picks_are_own(before, after, tx))
    proved require kept_owners

    kept_time =
      tx.keeps_rule("no picks change after the cutoff", rules.picks_are_in_time(before, after, tx))
    proved require kept_time

    kept_line = tx.keeps_rule("nobody jumps the line", rules.nobody_jumps_the_line(before, after))
    proved require kept_line

    kept_menu =
      tx.keeps_rule("picks come from the menu", rules.picks_are_on_the_menu(before, after))
    proved require kept_menu

    kept_dishes = tx.keeps_rule(
      "a picked dish can't be removed or renamed",
      rules.picked_dishes_stay(before, after),
    )
    proved require kept_dishes

    kept_orders =
      tx.keeps_rule("a placed order doesn't change", rules.placed_orders_stay(before, after))
    proved require kept_orders

    kept_canceled = tx.keeps_rule("canceling is final", rules.canceled_lunches_stay(before, after))
    proved require kept_canceled

    kept_stages =
      tx.keeps_rule("a lunch's stages go in order", rules.stages_go_in_order(before, after))
    proved require kept_stages

    kept_waiting = tx.keeps_rule(
      "no order is placed before the cutoff",
      rules.orders_wait_for_the_cutoff(before, after, tx),
    )
    proved require kept_waiting

    kept_collectors = tx.keeps_rule(
      "whoever first places an order is paid for it",
      rules.first_to_order_is_paid(before, after, tx),
    )
    proved require kept_collectors

    kept_bills = tx.keeps_rule(
      "only a coordinator can change a bill",
      rules.bills_are_for_coordinators(before, after, tx),
    )
    proved require kept_bills

    tx.guard_rule("the bills add up to the order", rules.bills_add_up(before, after))

    kept_billed = tx.keeps_rule(
      "a bill is for someone in line, and is never removed",
      rules.bills_are_for_people_in_line(before, after),
    )
    proved require kept_billed

    kept_charges = tx.keeps_rule(
      "only placing or canceling changes what's due",
      rules.charges_stay(before, after),
    )
    proved require kept_charges

    tx.guard_rule(
      "each person is billed for their own lunch",
      rules.bills_are_for_own_lunches(before, after),
    )

    kept_entries = tx.keeps_rule(
      "an entry stays as it is, until a coordinator voids or moves it for good",
      rules.entries_stay(before, after, tx),
    )
    proved require kept_entries

    kept_authors = tx.keeps_rule(
      "only a coordinator makes an entry, in their own name",
      rules.entries_are_signed(before, after, tx),
    )
    proved require kept_authors

    kept_moves = tx.keeps_rule(
      "a payment that leaves one tab arrives on another, as it was",
      rules.moves_have_both_halves(before, after),
    )
    proved require kept_moves

    kept_tabs =
      tx.keeps_rule("old payments are carried over once", after.has_tabs or not before.has_tabs)
    proved require kept_tabs

    kept_pairs =
      tx.keeps_rule("nobody has a tab with themselves", rules.tabs_have_two_people(before, after))
    proved require kept_pairs

    tx.guard_rule("a tab's entries are numbered from 0", rules.entries_have_no_gaps(before, after))
    tx.guard_rule(
      "a tab's refunds don't exceed its payments",
      rules.refunds_are_covered(before, after),
    )
  }

  // This runs after every change too, and a new release runs it on all the rows that it starts
  // with.
  fn invariants(before: State, after: State, edit checks: saved_state.Checks) {
    kept_keys = checks.keeps_rule(
      "a row's owner is the person in its key",
      rules.owners_match_keys(before, after),
    )
    proved require kept_keys
    proved require if before.is_valid() and checks.have_passed() { after.is_valid() }
  }
}

// What a claim may suppose of the saved rows, since `invariants` proves that it's always true.
pub spec fn State.is_valid(self) -> Bool {
  (every key: (Text, Text) {
    (if @picks.row(key) is some(stored) { stored.owner == key.1 })
      and (if @bills.row(key) is some(stored) { stored.owner == key.1 })
  })
    and every key: (Text, Text, Int) {
      if @entries.row(key) is some(stored) { stored.owner == key.0 }
    }
}

pub proof fn new_state_is_valid() { claim State {}.is_valid() }
