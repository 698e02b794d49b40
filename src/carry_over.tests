// test/restart.sh starts the built server on data that earlier releases really saved.
import server/saved_state
import ../share/money { Money }
import ./bill { Bill }
import ./lunch { Cover, Lunch }
import ./helpers/posted_lunch { monday_at, thai_menu }

const people: [Str] = ["ann", "dana", "eli"]

type Paid = Int where 0 <= it <= 1_999_800  // in cents

// What each of `people` has paid, if they have a bill.
data OldLunch { is_elis: Bool, ann: Paid?, dana: Paid?, eli: Paid? }

test "what was paid on each bill becomes one payment on its tab, once" (lunches: List<OldLunch>) {
  var before = State {}, expected = List<(Text, Text, Int)>()
  for index, old_lunch in lunches {
    (id, collector) = ("{index}", if old_lunch.is_elis { "eli" } else { "dana" })
    var lunch = Lunch { poster_id: "dana", menu: thai_menu(), stage: :reopened }
    if old_lunch.is_elis {
      lunch.cover = Cover { person_id: "eli", posters_how_to_pay: "" }
    }

    before.lunches.insert(id, lunch)
    for who, paid in [old_lunch.ann, old_lunch.dana, old_lunch.eli] {
      (person, cents) = (people[who], paid else continue)
      bill = Bill { due: 8, paid_before_tabs: Money.units(cents) }
      before.bills.insert((id, person), Private(person, bill))
      if cents > 0 and person != collector { expected.push((person, collector, cents)) }
    }
  }

  var after = copy before, tx = saved_state.fake_tx("", monday_at("09:00"), 0)
  add_payments(edit after)
  add_payments(edit after)
  saved_state.run_rules(before, after, edit tx)
  expect tx.broken_rule is none

  made = after.entries.all().to_list().map((((person, collector, _), stored)) => {
    entry = stored.read(private_rows.read_as(person)) else panic("it's the payer's")
    expect entry == Entry { kind: :payment, amount: entry.amount, made: none }
    (person, collector, Int(entry.amount.units))
  })

  expect made.sorted() == expected.sorted()
}
