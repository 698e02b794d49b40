// Pressing something on the call sheet just after typing a dish's portions. The press is what sends
// the number, so the server may answer before it ends.
import test_tabs { BrowserTab, css }
import server/scenarios { wait }
import ../share/money { Money }
import ./main { play }
import ./menus
import ./payments
import ./helpers/office { Office, coworker, curry, pad_thai }
import ./helpers/screens { script }

with scenarios
with test_tabs

pub type Press = tap | click | held_mouse | held_finger | held_space

// `meanwhile` runs while it's held, or else just after it.
pub fn press_while(tab: BrowserTab, target: Str, how: Press, meanwhile: fn()) {
  match how {
    :tap => tab.tap(target)
    :click => tab.click(target)
    :held_mouse => {
      tab.hover(target)
      tab.pointer_down()
    }
    :held_finger => tab.finger_down(target, 10.0, 10.0)
    :held_space => {
      // Moving the focus is what sends the number here, so its answer has to wait for the key.
      tab.set_network(:late_reply(500ms), only: "set_limit", optional: true)
      tab.focus(target)
      tab.key_down("space")
    }
  }

  meanwhile()
  wait(1s)
  match how {
    :tap | :click => {}
    :held_mouse => tab.pointer_up()
    :held_finger => tab.finger_up()
    :held_space => {
      tab.key_repeat("space")
      tab.key_up("space")
    }
  }

  wait(1s)
}

fn press(tab: BrowserTab, target: Str, how: Press) {
  press_while(tab, target, how, () => {})
}

// The list reads "1 × Pad thai" and "2 × Green curry", and picks have closed.
pub fn two_want_curry() -> Office {
  office = Office()
  for name in ["Ann", "Bo"] { office.pick(coworker(name), [curry, pad_thai]) }
  office.pick(coworker("Cy"), [pad_thai])
  office.dana.send(Server.menus.close_now(office.id))
  office
}

fn bills(office: Office) -> List<Money> {
  office.dana.send(Server.payments.diners(office.id)).filter_map(diner => diner.bill?.due)
}

test "a press that changes the list doesn't place it" {
  set_time_limit(2m)
  play(() => {
    (office, how) = (two_want_curry(), each(Press.tap, :click, :held_mouse))
    tab = office.dana.open_tab("/?section=call")
    tab.type("Portions of Green curry", "1")
    press(tab, "I've placed the order", how)
    expect office.limit_of(curry) == 1 and bills(office).is_empty()
    expect tab.has_text(css("body"), "The list has just changed.")
    expect script(tab) == ["2 × Pad thai", "1 × Green curry"]

    press(tab, "I've placed the order", how)
    expect bills(office) == [14.25, 12.50, 12.50]
  })
}

test "a press that leaves the list as it was places it" {
  set_time_limit(2m)
  play(() => {
    office = two_want_curry()
    tab = office.dana.open_tab("/?section=call")
    tab.type("Portions of Green curry", "5")
    press(tab, "I've placed the order", each(:tap, :click, :held_mouse))
    expect office.limit_of(curry) == 5 and bills(office) == [14.25, 14.25, 12.50]
  })
}

test "a press that changes a line ticks it as it was" {
  set_time_limit(2m)
  play(() => {
    tab = two_want_curry().dana.open_tab("/?section=call")
    tab.type("Portions of Green curry", "1")
    tick = each("Said Pad thai", css(".script strong", text: "1 × Pad thai"))
    press(tab, tick, each(:tap, :click, :held_mouse))
    expect script(tab) == ["2 × Pad thai", "Say again: you asked for 1", "1 × Green curry"]
    expect not tab.is_checked("Said Pad thai")
  })
}

test "the number that's typed over a sold-out dish's 0 is its limit once it's brought back" {
  set_time_limit(2m)
  play(() => {
    (office, is_typed) = (two_want_curry(), each(true, false))
    office.limit(curry, 0)
    tab = office.dana.open_tab("/?section=call")
    if is_typed { tab.type("Portions of Green curry", "1") }
    press(tab, "Green curry is sold out", each(:tap, :click, :held_mouse))
    expect tab.value("Portions of Green curry") == if is_typed { "1" } else { "" }
    expect office.limit_of(curry) == if is_typed { some(1) } else { none }
    expect office.dana.send(Server.payments.diners(office.id)).filter_map(diner => diner.dish)
      == ["Green curry", if is_typed { "Pad thai" } else { "Green curry" }, "Pad thai"]
  })
}

test "marking a dish sold out wins over the number that was just typed" {
  set_time_limit(2m)
  play(() => {
    office = two_want_curry()
    tab = office.dana.open_tab("/?section=call")
    tab.type("Portions of Green curry", "1")
    button = each("Green curry is sold out", "Mark sold out: Green curry")
    press(tab, button, each(:tap, :click, :held_mouse))
    expect office.limit_of(curry) == 0 and script(tab) == ["3 × Pad thai"]
  })
}

test "a press that's given up does nothing, and the list catches up" {
  set_time_limit(2m)
  play(() => {
    office = two_want_curry()
    tab = office.dana.open_tab("/?section=call")
    for target in ["Said Green curry", "Mark sold out: Green curry"] { tab.click(target) }
    wait(1s)
    tab.type("Portions of Pad thai", "1")
    tab.point_at("I've placed the order", 10.0, 10.0)
    tab.pointer_down()
    wait(1s)
    expect script(tab)[0] == "3 × Pad thai"

    // The first of these is disabled, and the second is outside the call sheet.
    start = tab.bounding_box("I've placed the order")
    end = tab.bounding_box(each("Mark sold out: Green curry", css("h1")))
    tab.point_at("I've placed the order", end.x - start.x + 5.0, end.y - start.y + 5.0)
    tab.pointer_up()
    wait(1s)
    expect script(tab)[0] == "1 × Pad thai" and bills(office).is_empty()
  })
}
