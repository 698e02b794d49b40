// These tests break each rule in `State.rules` on purpose. The mutations never do, so nothing else
// would notice if a rule were weakened or removed.
import ../share/money { Amount, Money, Price }
import ./entry { Kind, Link, Move, Stamp }
import ./lunch { Cover, Stage }
import ./picks { Choice }
import ./helpers/posted_lunch { curry, monday_at, soup, thai_menu }

// Monday's lunch has its cutoff at 11:00, and Ann has picked the curry.
fn monday() -> State {
  var db = State {}
  db.lunches.insert("monday", Lunch { poster_id: "dana", menu: thai_menu() })
  submit(edit db, "ann", curry)
  db
}

// Returns the rule that this edit would break, if any. Dana and Eli are the coordinators.
fn broken_by(
  user_id: Str,
  clock: Str,
  before: State = monday(),
  make_edit: fn(edit State),
) -> Text? {
  role = if user_id is "dana" | "eli" { Role.coordinator } else { Role.coworker }
  var after = copy before, tx = saved_state.fake_tx(user_id, monday_at(clock), role.rank())
  make_edit(edit after)
  saved_state.run_rules(before, after, edit tx)
  tx.broken_rule.map(rule => "{rule.text()}")
}

fn edit_lunch(edit db: State, make_edit: fn(edit Lunch)) {
  expect db.lunches.update("monday", make_edit)
}

fn put_picks(edit db: State, person: Str, dish_id: Int, ticket: Int, note: Str = "") {
  picks = Picks { ticket, submitted_at: monday_at("09:00"), choices: [Choice { dish_id, note }] }
  db.picks.put(("monday", person), Private(person, picks))
}

fn submit(edit db: State, person: Str, dish_id: Int) {
  db.last_ticket += 1
  put_picks(edit db, person, dish_id, db.last_ticket)
}

test "only a coordinator can set someone else's name" {
  expect broken_by(each("ann", "dana"), "10:00", db => db.names.put("ann", "Ann")) is none
  expect broken_by("bo", "10:00", db => db.names.put("ann", "Ann"))
    == "only a coordinator can set someone else's name"
}

test "only a coordinator can change a lunch" {
  expect broken_by("dana", "10:00", db => edit_lunch(edit db, it => it.menu.phone = "1")) is none
  expect broken_by("ann", "10:00", db => edit_lunch(edit db, it => it.menu.phone = "1"))
    == "only a coordinator can change a lunch"
}

test "a cutoff that has passed can't be moved" {
  noon = monday_at("12:00")
  expect broken_by("dana", "10:59", db => edit_lunch(edit db, it => it.menu.cutoff = noon)) is none
  expect broken_by("dana", "11:00", db => edit_lunch(edit db, it => it.menu.cutoff = noon))
    == "a cutoff that has passed can't be moved"
}

test "lunchtime isn't before the cutoff" {
  for (clock, is_allowed) in [("10:59", false), ("11:00", true)] {
    broken = broken_by(
      "dana",
      "10:00",
      db => edit_lunch(edit db, it => it.menu.lunchtime = monday_at(clock)),
    )
    expect broken == if is_allowed { none } else { "lunchtime isn't before the cutoff" }
  }
}

test "nobody changes someone else's picks" {
  (other, rule) = (each("bo", "dana"), "nobody changes someone else's picks")
  expect broken_by("ann", "10:00", db => submit(edit db, "ann", soup)) is none
  expect broken_by(other, "10:00", db => submit(edit db, "ann", soup)) == rule
  expect broken_by(other, "10:00", db => submit(edit db, "cy", soup)) == rule
  expect broken_by(other, "10:00", db => db.picks.remove(("monday", "ann"))) == rule
}

test "no picks change after the cutoff" {
  rule = "no picks change after the cutoff"
  expect broken_by("bo", "10:59", db => submit(edit db, "bo", soup)) is none
  expect broken_by("bo", "11:00", db => submit(edit db, "bo", soup)) == rule
  expect broken_by("ann", "11:00", db => put_picks(edit db, "ann", curry, 1, "mild")) == rule
  expect broken_by("ann", "11:00", db => db.picks.remove(("monday", "ann"))) == rule
}

test "nobody jumps the line" {
  rule = "nobody jumps the line"
  expect broken_by("ann", "10:00", db => put_picks(edit db, "ann", curry, 1, "mild")) is none
  expect broken_by("ann", "10:00", db => put_picks(edit db, "ann", soup, 1)) == rule
  expect broken_by("bo", "10:00", db => put_picks(edit db, "bo", curry, 1)) == rule
  expect broken_by("bo", "10:00", db => db.last_ticket = 0) == rule
}

test "picks come from the menu, and a picked dish stays on it" {
  expect broken_by("bo", "10:00", db => submit(edit db, "bo", 99)) == "picks come from the menu"
  expect broken_by("bo", "10:00", db => {
    db.last_ticket = 2
    nothing = Picks { ticket: 2, submitted_at: monday_at("10:00"), choices: [] }
    db.picks.put(("monday", "bo"), Private("bo", nothing))
  }) == "picks come from the menu"

  rule = "a picked dish can't be removed or renamed"
  expect broken_by("dana", "10:00", db => edit_lunch(edit db, it => it.menu.dishes.truncate(2)))
    is none
  expect broken_by("dana", "10:00", db => edit_lunch(edit db, it => it.menu.dishes.truncate(1)))
    == rule
  expect broken_by(
    "dana",
    "10:00",
    db => edit_lunch(edit db, it => it.menu.dishes[1].name = "Tripe"),
  ) == rule
}

fn put_bill(edit db: State, bill: Bill) { db.bills.put(("monday", "ann"), Private("ann", bill)) }

fn place_order(edit db: State, bill: Bill) {
  edit_lunch(edit db, it => {
    it.stage = :ordered
    it.extra = 2.00
  })

  put_bill(edit db, bill)
}

fn ordered() -> State {
  var db = monday()
  place_order(edit db, Bill { due: 16.25 })
  db
}

test "a placed order doesn't change, even if the clock is set back" {
  expect broken_by(
    "dana",
    "12:00",
    ordered(),
    db => edit_lunch(edit db, it => it.stage = :reopened),
  ) is none
  expect broken_by("dana", "12:00", ordered(), db => edit_lunch(edit db, it => it.limits[soup] = 0))
    == "a placed order doesn't change"
  expect broken_by("bo", "10:00", ordered(), db => submit(edit db, "bo", soup))
    == "no picks change after the cutoff"
}

fn set_stage(edit db: State, stage: Stage) { edit_lunch(edit db, it => it.stage = stage) }

// Monday's lunch at each stage.
fn monday_when(stage: Stage) -> State {
  var db = if stage is :ordered | :reopened { ordered() } else { monday() }
  set_stage(edit db, stage)
  db
}

test "reopening an order changes nothing else about it" {
  sneaked_in = each("price", "limit", "tip")
  broken = broken_by("dana", "12:00", ordered(), db => edit_lunch(edit db, it => {
    it.stage = :reopened
    match sneaked_in {
      "price" => it.menu.dishes[1].price = 20
      "limit" => it.limits[curry] = 0
      else => it.extra = 9.00
    }
  }))

  expect broken == "a placed order doesn't change"
}

test "canceling is final" {
  (canceled, stage) = (monday_when(:canceled), each(Stage.posted, :ordered, :reopened))
  expect broken_by("dana", "12:00", canceled, db => set_stage(edit db, stage))
    == "canceling is final"
  expect broken_by("dana", "12:00", canceled, db => edit_lunch(edit db, it => it.extra = 1.00))
    == "canceling is final"
}

test "a lunch's stages go in order" {
  (reopened, rule) = (monday_when(:reopened), "a lunch's stages go in order")
  expect broken_by("dana", "10:00", db => set_stage(edit db, :canceled)) is none
  expect broken_by("dana", "10:00", db => set_stage(edit db, :reopened)) == rule
  expect broken_by("dana", "12:00", reopened, db => set_stage(edit db, :posted)) == rule

  born_ordered = Lunch { poster_id: "dana", menu: thai_menu(), stage: :ordered }
  expect broken_by("dana", "10:00", db => db.lunches.insert("other", born_ordered)) == rule
}

test "no order is placed before the cutoff" {
  bill = Bill { due: 16.25 }
  expect broken_by("dana", "11:00", db => place_order(edit db, bill)) is none
  expect broken_by("dana", "10:59", db => place_order(edit db, bill))
    == "no order is placed before the cutoff"
}

test "a lunch stays with whoever posted it" {
  rule = "a lunch stays with whoever posted it"
  danas = Lunch { poster_id: "dana", menu: thai_menu() }
  anns = Lunch { ..danas, poster_id: "ann" }
  expect broken_by("dana", "10:00", db => db.lunches.put("other", danas)) is none
  expect broken_by("dana", "10:00", db => db.lunches.put("other", anns)) == rule
  expect broken_by("dana", "10:00", db => db.lunches.put("monday", anns)) == rule
  expect broken_by("dana", "10:00", db => db.lunches.remove("monday")) == rule
}

test "only a coordinator can change a bill" {
  expect broken_by("dana", "12:00", db => put_bill(edit db, Bill {})) is none
  expect broken_by("ann", "12:00", db => put_bill(edit db, Bill {}))
    == "only a coordinator can change a bill"
}

test "the bills add up to the order" {
  (wrong, rule) = (Bill { due: each(16.24, 16.26) }, "the bills add up to the order")
  expect broken_by("dana", "12:00", db => place_order(edit db, Bill { due: 16.25 })) is none
  expect broken_by("dana", "12:00", db => place_order(edit db, wrong)) == rule
  expect broken_by("dana", "12:00", ordered(), db => put_bill(edit db, wrong)) == rule
}

test "a bill is for someone in line, and is never removed" {
  rule = "a bill is for someone in line, and is never removed"
  bos = Private("bo", Bill {})
  expect broken_by("dana", "12:00", ordered(), db => db.bills.put(("monday", "bo"), bos)) == rule
  expect broken_by(
    "dana",
    "12:00",
    monday_when(:reopened),
    db => db.bills.remove(("monday", "ann")),
  ) == rule
}

test "a row's owner is the person in its key" {
  bos = Private("bo", Bill { due: 16.25 })
  expect broken_by("dana", "12:00", ordered(), db => db.bills.put(("monday", "ann"), bos))
    == "a row's owner is the person in its key"
}

test "only placing or canceling changes what's due" {
  (reopened, rule) = (monday_when(:reopened), "only placing or canceling changes what's due")
  expect broken_by("dana", "12:00", reopened, db => put_bill(edit db, Bill {})) == rule
  expect broken_by("dana", "12:00", db => put_bill(edit db, Bill { due: 1.00 })) == rule
  expect broken_by("dana", "12:00", ordered(), db => move_on(edit db, :reopened, Bill {})) == rule
}

fn move_on(edit db: State, stage: Stage, bill: Bill) {
  set_stage(edit db, stage)
  put_bill(edit db, bill)
}

fn make_collector(edit db: State, person_id: Str) {
  edit_lunch(edit db, it => it.cover = Cover { person_id, posters_how_to_pay: "" })
}

test "whoever first places an order is paid for it" {
  (placer, collector) = (each("dana", "eli"), each("dana", "eli", "bo"))
  broken = broken_by(placer, "12:00", db => {
    place_order(edit db, Bill { due: 16.25 })
    if collector != "dana" { make_collector(edit db, collector) }
  })

  expect broken
    == if placer == collector { none } else { "whoever first places an order is paid for it" }
}

test "no other change alters who is paid" {
  (from, to) = each(
    (Stage.posted, Stage.posted),
    (:posted, :canceled),
    (:reopened, :reopened),
    (:reopened, :ordered),
    (:reopened, :canceled),
  )
  broken = broken_by("eli", "12:00", monday_when(from), db => {
    set_stage(edit db, to)
    make_collector(edit db, "eli")
  })

  expect broken == "whoever first places an order is paid for it"
}

test "each person is billed for their own lunch, even if the total is right" {
  var before = monday()
  submit(edit before, "bo", soup)
  submit(edit before, "cy", curry)
  edit_lunch(edit before, it => it.limits[curry] = 1)
  rule = "each person is billed for their own lunch"

  // Ann's curry is 14.25, Bo's soup is 9.75, Cy gets nothing, and delivery is 2.00.
  expect broken_by_billing(before, [15.25, 10.75, 0]) is none
  expect broken_by_billing(before, [10.75, 15.25, 0]) == rule
  expect broken_by_billing(before, [15.26, 10.74, 0]) == rule
  expect broken_by_billing(before, [0, 10.75, 15.25]) == rule
  expect broken_by_billing(before, [15.25, 10.75]) == rule
  expect broken_by_billing(before, [15.26, 10.75, 0], extra: 2.01) is none
  expect broken_by_billing(before, [15.25, 10.75, 0.01], extra: 2.01) == rule
}

// `dues` are for Ann, Bo and Cy.
fn broken_by_billing(before: State, dues: [Money], extra: Price = 2.00) -> Text? {
  broken_by("dana", "12:00", before, db => {
    set_stage(edit db, :ordered)
    edit_lunch(edit db, it => it.extra = extra)
    for index, due in dues {
      person = ["ann", "bo", "cy"][index]
      db.bills.put(("monday", person), Private(person, Bill { due }))
    }
  })
}

test "nobody is billed for a canceled lunch" {
  expect broken_by("dana", "12:00", monday_when(:reopened), db => set_stage(edit db, :canceled))
    == "each person is billed for their own lunch"
}

fn at_noon(person_id: Str) -> Stamp { Stamp { person_id, at: monday_at("12:00") } }

fn by_dana(kind: Kind, amount: Amount) -> Entry { Entry { kind, amount, made: at_noon("dana") } }

// On Ann's tab with Dana.
fn put_entry(edit db: State, number: Int, entry: Entry) {
  db.entries.put(("ann", "dana", number), Private("ann", entry))
}

fn tab_with(entries: [Entry]) -> State {
  var db = ordered()
  db.has_tabs = true
  for number, entry in entries { put_entry(edit db, number, entry) }
  db
}

// Returns the rule that Ann's tab would break if this user saved the entry at noon.
fn broken_by_entry(user_id: Str, saved: [Entry], number: Int, entry: Entry) -> Text? {
  broken_by(user_id, "12:00", tab_with(saved), db => put_entry(edit db, number, entry))
}

const entries_stay = "an entry stays as it is, until a coordinator voids or moves it for good"

test "an entry stays as it is, until a coordinator voids it for good" {
  (paid, rule) = (by_dana(:payment, 20), entries_stay)
  voided = Entry { ..paid, voided: at_noon("eli") }
  expect broken_by_entry("eli", [paid], 0, voided) is none
  expect broken_by_entry("dana", [paid], 0, voided) == rule
  expect broken_by_entry("ann", [paid], 0, Entry { ..paid, voided: at_noon("ann") }) == rule
  expect broken_by_entry("eli", [paid], 0, Entry { ..voided, note: "Cash" }) == rule
  expect broken_by_entry("dana", [paid], 0, by_dana(:payment, 21)) == rule
  expect broken_by_entry("eli", [voided], 0, paid) == rule
  expect broken_by_entry("dana", [voided], 0, Entry { ..paid, voided: at_noon("dana") }) == rule
  expect broken_by("dana", "12:00", tab_with([paid]), db => db.entries.remove(("ann", "dana", 0)))
    == rule
}

test "only a coordinator makes an entry, in their own name" {
  (paid, rule) = (by_dana(:payment, 20), "only a coordinator makes an entry, in their own name")
  expect broken_by_entry("dana", [], 0, paid) is none
  expect broken_by_entry("eli", [], 0, paid) == rule
  expect broken_by_entry("ann", [], 0, Entry { ..paid, made: at_noon("ann") }) == rule
  expect broken_by_entry("dana", [], 0, Entry { ..paid, made: none }) == rule
  expect broken_by_entry("dana", [], 0, Entry { ..paid, voided: at_noon("eli") }) == rule
  expect broken_by_entry("dana", [], 0, moved_to_bo(paid, "dana")) == rule
  expect broken_by("dana", "12:01", db => put_entry(edit db, 0, paid)) == rule
}

test "old payments are carried over once" {
  (kind, was_done, is_done) = (each(Kind.payment, :refund), each(false, true), each(false, true))
  var before = tab_with([by_dana(:payment, 20)])
  before.has_tabs = was_done
  broken = broken_by("", "12:00", before, db => {
    db.has_tabs = is_done
    put_entry(edit db, 1, Entry { kind, amount: 8, made: none })
  })

  expect (broken is none) == (kind is :payment and is_done and not was_done)
  expect broken_by("dana", "12:00", tab_with([]), db => db.has_tabs = false)
    == "old payments are carried over once"
}

test "an entry belongs to the person who pays, who isn't the one who is paid" {
  danas = Private("dana", by_dana(:payment, 20))
  expect broken_by("dana", "12:00", db => db.entries.put(("dana", "dana", 0), danas))
    == "nobody has a tab with themselves"
  expect broken_by("dana", "12:00", db => db.entries.put(("ann", "dana", 0), danas))
    == "a row's owner is the person in its key"
}

test "a tab's entries are numbered from 0" {
  paid = by_dana(:payment, 20)
  expect broken_by_entry("dana", [paid], 1, paid) is none
  expect broken_by_entry("dana", [paid], each(-1, 2), paid) == "a tab's entries are numbered from 0"
}

test "a tab's refunds don't exceed its payments" {
  (paid, rule) = (by_dana(:payment, 20), "a tab's refunds don't exceed its payments")
  expect broken_by_entry("dana", [paid], 1, by_dana(:refund, 20)) is none
  expect broken_by_entry("dana", [paid], 1, by_dana(:refund, 20.01)) == rule
  voided = Entry { ..paid, voided: at_noon("dana") }
  expect broken_by_entry("dana", [paid, by_dana(:refund, 0.01)], 0, voided) == rule
}

fn first_of(person_id: Str) -> Link { Link { person_id, number: 0 } }

fn moved_to_bo(entry: Entry, mover: Str = "eli") -> Entry {
  Entry { ..entry, moved: Move { made: at_noon(mover), to: first_of("bo") } }
}

fn from_ann(entry: Entry, mover: Str = "eli") -> Entry {
  Entry { ..entry, made: at_noon(mover), moved_from: first_of("ann") }
}

// Saves `left` as the first entry on Ann's tab with Dana, and `arrived` as the first on Bo's.
fn broken_by_move(user_id: Str, saved: [Entry], left: Entry, arrived: Entry?) -> Text? {
  broken_by(user_id, "12:00", tab_with(saved), db => {
    put_entry(edit db, 0, left)
    if arrived is some(entry) { db.entries.put(("bo", "dana", 0), Private("bo", entry)) }
  })
}

test "only a coordinator moves a payment, once, in their own name, and if it isn't refunded" {
  paid = by_dana(:payment, 20)
  (left, arrived) = (moved_to_bo(paid), from_ann(paid))
  expect broken_by_move("eli", [paid], left, arrived) is none
  expect broken_by_move("dana", [paid], left, arrived) == entries_stay
  expect broken_by_move("ann", [paid], moved_to_bo(paid, "ann"), from_ann(paid, "ann"))
    == entries_stay
  expect broken_by_move("eli", [by_dana(:payment, 21)], left, arrived) == entries_stay
  expect broken_by_move("eli", [moved_to_bo(paid, "dana")], left, arrived) == entries_stay

  voided = Entry { ..paid, voided: at_noon("eli") }
  expect broken_by_move("eli", [voided], moved_to_bo(voided), arrived) == entries_stay
  expect broken_by_entry("eli", [left], 0, each(paid, moved_to_bo(voided))) == entries_stay
  expect broken_by_move("eli", [paid, by_dana(:refund, 0.01)], left, arrived)
    == "a tab's refunds don't exceed its payments"
}

test "a payment that leaves one tab arrives on another, as it was" {
  (paid, refund) = (by_dana(:payment, 20), by_dana(:refund, 20))
  (left, arrived) = (moved_to_bo(paid), from_ann(paid))
  rule = "a payment that leaves one tab arrives on another, as it was"
  expect broken_by_move("eli", [paid], left, none) == rule
  expect broken_by_move("eli", [paid], paid, arrived) == rule
  expect broken_by_move("eli", [left], left, arrived) == rule
  expect broken_by_move("eli", [paid], left, Entry { ..arrived, amount: 20.01 }) == rule
  expect broken_by_move("eli", [paid], left, Entry { ..arrived, note: "Cash" }) == rule
  expect broken_by_move("eli", [paid], left, Entry { ..arrived, moved_from: none }) == rule
  expect broken_by_move("eli", [refund], moved_to_bo(refund), from_ann(refund)) == rule

  // It arrives on Bo's tab with another coordinator, on a second tab too, or on Ann's own.
  expect broken_by("eli", "12:00", tab_with([paid]), db => {
    put_entry(edit db, 0, left)
    db.entries.put(("bo", "eli", 0), Private("bo", arrived))
  }) == rule

  expect broken_by("eli", "12:00", tab_with([paid]), db => {
    put_entry(edit db, 0, left)
    for person in ["bo", "cy"] {
      db.entries.put((person, "dana", 0), Private(person, arrived))
    }
  }) == rule

  expect broken_by("eli", "12:00", tab_with([paid]), db => {
    to = Link { person_id: "ann", number: 1 }
    put_entry(edit db, 0, Entry { ..paid, moved: Move { made: at_noon("eli"), to } })
    put_entry(edit db, 1, arrived)
  }) == rule
}
