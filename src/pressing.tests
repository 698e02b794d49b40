// A press on the call sheet has to act on what was showing when it began. It's also what sends the
// portions that were just typed, so the server may answer before it ends.
import test_tabs { BrowserTab, css, role }
import server/scenarios { wait }
import ../share/money { Money }
import ./main { play }
import ./portions { Portions }
import ./helpers/accounts { invited, signed_in }
import ./helpers/office { Office }
import ./helpers/posted_lunch { PostedLunch, curry, pad_thai }
import ./helpers/screens { script }

with scenarios
with test_tabs

type Press = tap | click | held_mouse | held_finger | held_space

// `meanwhile` runs while it's held, or else just after it.
fn press_while(tab: BrowserTab, target: Str, how: Press, meanwhile: fn()) {
  match how {
    :tap => tab.tap(target)
    :click => tab.click(target)
    :held_mouse => {
      tab.hover(target)
      tab.pointer_down()
    }
    :held_finger => tab.finger_down(target, 10.0, 10.0)
    :held_space => {
      // Moving the focus is what sends the number here, so its answer has to wait for the key.
      tab.set_network(:late_reply(500ms), only: "set_limit", optional: true)
      tab.focus(target)
      tab.key_down("space")
    }
  }

  meanwhile()
  wait(1s)
  match how {
    :tap | :click => {}
    :held_mouse => tab.pointer_up()
    :held_finger => tab.finger_up()
    :held_space => {
      tab.key_repeat("space")
      tab.key_up("space")
    }
  }

  wait(1s)
}

fn press(tab: BrowserTab, target: Str, how: Press) {
  press_while(tab, target, how, () => {})
}

// The list reads "1 × Pad thai" and "2 × Green curry", and picks have closed.
fn two_want_curry() -> PostedLunch {
  office = Office()
  lunch = PostedLunch(office.dana)
  for person in [office.ann, office.bo] { lunch.pick(person, [curry, pad_thai]) }
  lunch.pick(invited("Cy"), [pad_thai])
  lunch.close()
  lunch
}

fn bills(lunch: PostedLunch) -> List<Money> { lunch.diners().filter_map(diner => diner.bill?.due) }

// ## A press just after typing

test "a press that changes the list doesn't place it" {
  set_time_limit(2m)
  play(() => {
    (lunch, how) = (two_want_curry(), each(Press.tap, :click, :held_mouse))
    tab = lunch.coordinator.open_tab("/?section=call")
    tab.type("Portions of Green curry", "1")
    press(tab, "I've placed the order", how)
    expect lunch.limit_of(curry) == 1 and bills(lunch).is_empty()
    expect tab.has_text(css("body"), "The list has just changed.")
    expect script(tab) == ["2 × Pad thai", "1 × Green curry"]

    press(tab, "I've placed the order", how)
    expect bills(lunch) == [14.25, 12.50, 12.50]
  })
}

test "a press that leaves the list as it was places it" {
  set_time_limit(2m)
  play(() => {
    lunch = two_want_curry()
    tab = lunch.coordinator.open_tab("/?section=call")
    tab.type("Portions of Green curry", "5")
    press(tab, "I've placed the order", each(:tap, :click, :held_mouse))
    expect lunch.limit_of(curry) == 5 and bills(lunch) == [14.25, 14.25, 12.50]
  })
}

test "a press that changes a line ticks it as it was" {
  set_time_limit(2m)
  play(() => {
    tab = two_want_curry().coordinator.open_tab("/?section=call")
    tab.type("Portions of Green curry", "1")
    tick = each("Said Pad thai", css(".script strong", text: "1 × Pad thai"))
    press(tab, tick, each(:tap, :click, :held_mouse))
    expect script(tab) == ["2 × Pad thai", "Say again: you asked for 1", "1 × Green curry"]
    expect not tab.is_checked("Said Pad thai")
  })
}

test "the number that's typed over a sold-out dish's 0 is its limit once it's brought back" {
  set_time_limit(2m)
  play(() => {
    (lunch, is_typed) = (two_want_curry(), each(true, false))
    lunch.limit(curry, 0)
    tab = lunch.coordinator.open_tab("/?section=call")
    if is_typed { tab.type("Portions of Green curry", "1") }
    press(tab, "Green curry is sold out", each(:tap, :click, :held_mouse))
    expect tab.value("Portions of Green curry") == if is_typed { "1" } else { "" }
    expect lunch.limit_of(curry) == if is_typed { some(1) } else { none }
    expect lunch.diners().filter_map(diner => diner.dish)
      == ["Green curry", if is_typed { "Pad thai" } else { "Green curry" }, "Pad thai"]
  })
}

test "marking a dish sold out wins over the number that was just typed" {
  set_time_limit(2m)
  play(() => {
    lunch = two_want_curry()
    tab = lunch.coordinator.open_tab("/?section=call")
    tab.type("Portions of Green curry", "1")
    button = each("Green curry is sold out", "Mark sold out: Green curry")
    press(tab, button, each(:tap, :click, :held_mouse))
    expect lunch.limit_of(curry) == 0 and script(tab) == ["3 × Pad thai"]
  })
}

test "a press that's given up does nothing, and the list catches up" {
  set_time_limit(2m)
  play(() => {
    lunch = two_want_curry()
    tab = lunch.coordinator.open_tab("/?section=call")
    for target in ["Said Green curry", "Mark sold out: Green curry"] { tab.click(target) }
    wait(1s)
    tab.type("Portions of Pad thai", "1")
    tab.point_at("I've placed the order", 10.0, 10.0)
    tab.pointer_down()
    wait(1s)
    expect script(tab)[0] == "3 × Pad thai"

    // The first of these is disabled, and the second is outside the call sheet.
    start = tab.bounding_box("I've placed the order")
    end = tab.bounding_box(each("Mark sold out: Green curry", css("h1")))
    tab.point_at("I've placed the order", end.x - start.x + 5.0, end.y - start.y + 5.0)
    tab.pointer_up()
    wait(1s)
    expect script(tab)[0] == "1 × Pad thai" and bills(lunch).is_empty()
  })
}

// ## Each kind of long press, with each kind of change that may come meanwhile

// What a new limit for the curry does to the list, and a line that's worth pressing meanwhile.
table Change      | earlier: Int? | later: Int | dish: Str {
  moves_a_lunch   | none          | 1          | "Pad thai"
  removes_a_line  | none          | 0          | "Green curry"
  adds_a_line     | 0             | 2          | "Pad thai"
  changes_nothing | none          | 2          | "Green curry"
}

// Dana types the new limit just before her press, or else another coordinator saves it meanwhile.
data Trial { how: Press, change: Change, is_typed: Bool, has_ticks: Bool }

fn each_trial() -> Trial {
  Trial {
    how: each(:held_mouse, :held_finger, :held_space),
    change: each(:moves_a_lunch, :removes_a_line, :adds_a_line, :changes_nothing),
    is_typed: each(true, false),
    has_ticks: each(false, true),
  }
}

// The number beside each dish on the screen.
fn counts(tab: BrowserTab) -> Map<Text, Text> {
  Map.of(tab.texts(css(".script strong")), line => {
    (count, some(dish)) = line.cut_text(" × ") else panic("a line has a count and a dish")
    (Text(dish), Text(count))
  })
}

fn wanted(lunch: PostedLunch) -> Map<Text, Text> {
  lines = lunch.sheet().lines
  Map.of(lines, line => (line.name, "{line.count}"))
}

fn Trial.begin(self) -> (PostedLunch, BrowserTab) {
  lunch = two_want_curry()
  lunch.limit(curry, @change.earlier)
  tab = lunch.coordinator.open_tab("/?section=call")
  if @has_ticks {
    for dish in counts(tab).keys() { tab.click("Said {dish}") }
  }

  wait(1s)
  (lunch, tab)
}

fn Trial.press(self, lunch: PostedLunch, tab: BrowserTab, target: Str) {
  if @is_typed { tab.type("Portions of Green curry", "{@change.later}") }

  press_while(tab, target, @how, () => {
    if not @is_typed {
      signed_in("admin").send(lunch.limiting(curry, @change.later))
    }
  })

  wait(2s)
}

test "an order is placed just if it's the one that was showing" {
  set_time_limit(5m)
  play(() => {
    trial = each_trial()
    (lunch, tab) = trial.begin()
    shown = counts(tab)
    trial.press(lunch, tab, "I've placed the order")
    is_placed = lunch.seen_by(lunch.coordinator).phase is :ordered
    expect is_placed == (wanted(lunch) == shown)
    expect is_placed
      or tab.has_text(css("body"), "has just changed")
      or tab.has_text(css("body"), "has changed since")

    // Once she has been told, one more press is enough.
    if not is_placed { tab.click("I've placed the order") }
    expect lunch.seen_by(lunch.coordinator).phase is :ordered
  })
}

test "a tick is for the line that was showing" {
  set_time_limit(5m)
  play(() => {
    trial = each_trial()
    (lunch, tab) = trial.begin()
    (shown, pressed) = (counts(tab), trial.change.dish)
    var said = if trial.has_ticks { copy shown } else { Map() }
    if trial.has_ticks { _ = said.swap_remove(pressed) } else { said[pressed] = shown[pressed] }
    trial.press(lunch, tab, "Said {pressed}")

    var expected = List<Text>()
    for dish in ["Pad thai", "Green curry"] {
      (now, heard) = (wanted(lunch).get(dish), said.get(dish))
      if now is none and heard is none { continue }
      expected.push("{now else "0"} × {dish}")
      if heard is some(asked) and heard != now { expected.push("Say again: you asked for {asked}") }

      expect tab.is_checked("Said {dish}") == (heard == now)
    }

    expect script(tab) == expected
  })
}

// Only Dana has picked, which makes for a quick start.
fn stock_row(earlier: Portions?) -> (PostedLunch, BrowserTab) {
  office = Office()
  lunch = PostedLunch(office.dana)
  lunch.pick(office.dana, [curry])
  lunch.limit(curry, earlier)
  (copy lunch, office.dana.open_tab("/?section=call"))
}

test "a press of Sold out goes by how it was lit, and turning it off keeps what was typed" {
  set_time_limit(5m)
  play(() => {
    (earlier, typed) = (each(none, some(0), some(2)), each(none, some(""), some("0"), some("1")))
    (lunch, tab) = stock_row(earlier)
    how = each(Press.tap, :click, :held_mouse, :held_finger)
    if typed is some(text) { tab.type("Portions of Green curry", text) }
    press_while(tab, "Green curry is sold out", how, () => {})

    expected: Portions? = if earlier != 0 { 0 } else if typed == "1" { 1 } else { none }
    expect lunch.limit_of(curry) == expected and tab.count(role(:alert)) == 0
    expect tab.value("Portions of Green curry") == (expected.map(it => "{it}") else "")

    // What was typed doesn't outlive that press.
    tab.click("Green curry is sold out")
    expect lunch.limit_of(curry) == if expected == 0 { none } else { some(0) }
  })
}

test "a number that's slow to save doesn't turn into Plenty" {
  set_time_limit(2m)
  play(() => {
    (lunch, tab) = stock_row(0)
    tab.set_network(each(:late_request(1.5s), :late_reply(500ms), :lost_reply(1)))
    tab.type("Portions of Green curry", "1")
    press_while(tab, "Green curry is sold out", each(:click, :held_mouse), () => {})
    wait(45s)
    expect lunch.limit_of(curry) == 1
  })
}

test "a number that's stopped by another coordinator's mark is saved by the next press" {
  play(() => {
    (lunch, tab) = stock_row(none)
    signed_in("admin").send(lunch.limiting(curry, 0))
    wait(3s)
    tab.type("Portions of Green curry", "1")
    press_while(tab, "Green curry is sold out", each(:click, :held_mouse), () => {})
    expect lunch.limit_of(curry) == 0 and tab.has_text(role(:alert), "changed")
    tab.click("Green curry is sold out")
    expect lunch.limit_of(curry) == 1
  })
}

// The refusal of her number brings the admin's, while the button is still down.
test "a press doesn't replace a limit that wasn't showing when it began" {
  set_time_limit(2m)
  play(() => {
    (lunch, tab) = stock_row(each(none, some(0)))
    admin = signed_in("admin")
    tab.set_network(:late_request(500ms))
    tab.type("Portions of Green curry", "1")
    press_while(tab, "Green curry is sold out", each(:click, :held_mouse), () => {
      admin.send(lunch.limiting(curry, 2))
    })

    expect lunch.limit_of(curry) == 2 and tab.has_text(css("body"), "has just changed")
  })
}
