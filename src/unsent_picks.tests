// A lunch's unsent picks, on the first screen and at the lunch's own address.
import test_tabs { BrowserTab, css }
import server/scenarios { wait }
import ./main { play }
import ./helpers/accounts { Account, sign_in_by_form }
import ./helpers/office { Office }
import ./helpers/posted_lunch { PostedLunch, curry, rolls, soup }
import ./helpers/screens { interrupt }

with scenarios
with test_tabs

const to_monday = "Mon, Mar 1 · Thai Garden"
const to_tuesday = "Tue, Mar 2 · Thai Garden"

// Monday's and Tuesday's, which are both open.
fn two_lunches(office: Office) -> (PostedLunch, PostedLunch) {
  (monday, tuesday) = (PostedLunch(office.dana), PostedLunch(office.dana))
  tuesday.edit_menu(it => it.cutoff = it.cutoff + 24h)
  (monday, tuesday)
}

fn picks(tab: BrowserTab) -> List<Text> { tab.texts(css(".choice strong")) }

test "picks that haven't been submitted are still there after a look at the bills" {
  play(() => {
    office = Office()
    _ = PostedLunch(office.dana)
    tab = office.ann.open_tab("/")
    for target in ["Green curry", "Tom yum", "Bills", "Today"] { tab.click(target) }
    expect tab.texts(css(".choice p")) == ["First choice Green curry", "Backup 1 Tom yum"]
  })
}

test "picks are saved as they were entered before an interruption" {
  play(() => {
    office = Office()
    lunch = PostedLunch(office.dana)
    has_picked = each(false, true)
    if has_picked { lunch.pick(office.dana, [rolls]) }
    tab = office.dana.open_tab(each("/", "/lunches/{lunch.id}"))
    if has_picked { tab.click("Remove Spring rolls") }
    for dish in ["Tom yum", "Green curry"] { tab.click(dish) }
    tab.type("Note for Green curry", "No nuts")
    for section in ["Call sheet", "Menu"] { tab.click(section) }
    interrupt(tab)

    tab.click(if has_picked { "Save changes" } else { "Submit my picks" })
    saved = lunch.seen_by(office.dana).mine?.choices else []
    expect saved.map(it => "{it.dish_id}:{it.note}") == ["{soup}:", "{curry}:No nuts"]
  })
}

test "picks that missed the cutoff aren't carried over to the next lunch" {
  play(() => {
    office = Office()
    lunch = PostedLunch(office.dana)
    PostedLunch(office.dana).edit_menu(it => it.cutoff = it.cutoff + 24h)
    tab = office.dana.open_tab("/")
    tab.click("Tom yum")
    expect tab.count(css(".choice")) == 1
    wait(2s)
    tab.close()
    wait(24h)
    next_day = office.dana.open_tab("/")
    expect next_day.count(css(".choice")) == 0 and next_day.is_disabled("Submit my picks")
  })
}

test "picks that were begun at a lunch's own address are on the first screen the next day" {
  play(() => {
    office = Office()
    _ = two_lunches(office)
    tab = office.ann.open_tab("/")
    for target in [to_tuesday, "Green curry"] { tab.click(target) }
    tab.type("Note for Green curry", "No peanuts")
    wait(2s)
    tab.close()

    mondays = office.ann.open_tab("/")
    expect picks(mondays).is_empty()
    mondays.close()
    wait(24h)
    next_day = office.ann.open_tab("/")
    expect picks(next_day) == ["Green curry"]
    expect next_day.value("Note for Green curry") == "No peanuts"
  })
}

test "picks from the first screen are at the lunch's own address, until they're replaced" {
  play(() => {
    office = Office()
    (_, tab) = (two_lunches(office), office.ann.open_tab("/"))
    for target in ["Green curry", to_tuesday] { tab.click(target) }
    expect picks(tab).is_empty()
    tab.click(to_monday)
    expect picks(tab) == ["Green curry"]

    for target in ["Remove Green curry", "Tom yum", "Submit my picks", "Today"] {
      tab.click(target)
    }

    expect picks(tab) == ["Tom yum"] and tab.is_disabled("Save changes")
  })
}

test "picks that are open in one tab can be carried on in another" {
  play(() => {
    office = Office()
    lunch = PostedLunch(office.dana)
    first = office.ann.open_tab("/")
    first.click("Green curry")
    wait(2s)
    second = office.ann.open_tab("/lunches/{lunch.id}")
    for target in ["Continue here", "Tom yum"] { second.click(target) }
    wait(2s)
    for tab in [first, second] { tab.close() }
    expect picks(office.ann.open_tab("/")) == ["Green curry", "Tom yum"]
  })
}

test "any edit in a second tab replaces the first one's, which doesn't return once it's undone" {
  set_time_limit(2m)
  play(() => {
    office = Office()
    lunch = PostedLunch(office.dana)
    lunch.pick(office.ann, [rolls, soup])
    first = office.ann.open_tab("/")
    first.click("Green curry")
    wait(2s)
    second = office.ann.open_tab("/")
    if each(true, false) {
      second.type("Note for Tom yum", "Mild")
    } else {
      second.press_in("Move Spring rolls", "space")
      for key in ["down", "space"] { second.press(key) }
    }

    second.click("Undo changes")
    wait(2s)
    for tab in [first, second] { tab.close() }
    expect picks(office.ann.open_tab("/")) == ["Spring rolls", "Tom yum"]
  })
}

test "unsent picks aren't shown to the next person at the device" {
  play(() => {
    office = Office()
    lunch = PostedLunch(office.dana)
    tab = office.ann.open_tab("/")
    tab.click("Green curry")
    wait(2s)
    expect picks(tab) == ["Green curry"]
    for target in ["Account", "Sign out"] { tab.click(target) }
    sign_in_by_form(tab, "bo", "a-password")
    for address in ["/", "/lunches/{lunch.id}"] {
      tab.visit(address)
      expect tab.is_disabled("Submit my picks") and picks(tab).is_empty()
    }
  })
}

test "picks that an earlier release kept under either screen come back on both" {
  play(() => {
    office = Office()
    lunch = PostedLunch(office.dana)
    tab = office.ann.open_tab("/")
    for target in ["Green curry", "Bills"] { tab.click(target) }
    wait(2s)
    [key] = tab.stored_keys(:unsent) else panic("there's one draft")
    (place, earlier) = ("/picks {lunch.id}", "{each("/", "/lunches/{lunch.id}")}#picks {lunch.id}")
    stored = tab.stored(:unsent, key) else ""
    expect stored.contains(place)
    tab.store(:unsent, key, stored.replace(place, earlier), is_heard: false)
    for address in ["/", "/lunches/{lunch.id}"] {
      tab.visit(address)
      expect picks(tab) == ["Green curry"]
    }

    for target in ["Submit my picks", "Today"] { tab.click(target) }
    expect picks(tab) == ["Green curry"] and tab.is_disabled("Save changes")
  })
}

type Day = Int where 0 <= it <= 1
type Way = link | address | first_screen | new_tab
type Few = Int where 0 <= it <= 2

const dishes = ["Green curry", "Tom yum", "Pad thai"]

// What Ann does next. A second tab starts from her saved picks, and is closed again.
type Step =
  | go(Day, Way)
  | press(Few)
  | press_in_second_tab(Few)
  | submit
  | discard
  | skip
  | submit_on_another_device

type Steps = List<Step> where 6 <= it.size <= 12

// What a lunch should show is what she last made of it.
data Expected { saved: List<Text> = [], shown: List<Text> = [] }

fn toggled(take picked: List<Text>, dish: Str) -> List<Text> {
  if picked.has(dish) { picked.retain(it => it != dish) } else { picked.push(dish) }
  picked
}

// The first screen has Monday's lunch, with a link to Tuesday's.
fn go(ann: Account, edit tab: BrowserTab, lunch: PostedLunch, day: Day, way: Way) {
  match way {
    :link => tab.click([to_monday, to_tuesday][day])
    :address => tab.visit("/lunches/{lunch.id}")
    :first_screen => tab.click("Today")
    :new_tab => {
      tab.close()
      tab = ann.open_tab("/")
    }
  }

  if day == 1 and way is :first_screen | :new_tab { tab.click(to_tuesday) }
}

fn check_steps(steps: [Step]) {
  office = Office()
  (monday, tuesday) = two_lunches(office)
  lunches = [monday, tuesday]
  var tab = office.ann.open_tab("/"), day: Day = 0, expected = [Expected {}, Expected {}]
  for step in steps {
    Expected { saved, shown } = copy expected[day]
    match step {
      :go(to, way) => {
        day = to
        go(office.ann, edit tab, lunches[day], day, way)
      }
      :press(at) if shown.size < 3 => {
        tab.click(dishes[at])
        expected[day].shown = toggled(shown, dishes[at])
      }
      :press_in_second_tab(at) if saved.size < 3 and shown != saved => {
        second = office.ann.open_tab("/lunches/{lunches[day].id}")
        second.click(dishes[at])
        wait(2s)
        second.close()
        go(office.ann, edit tab, lunches[day], day, :new_tab)
        expected[day].shown = toggled(saved, dishes[at])
      }
      :submit if shown != saved and not shown.is_empty() => {
        tab.click(if saved.is_empty() { "Submit my picks" } else { "Save changes" })
        expected[day].saved = shown
      }
      :discard if shown != saved => {
        if saved.is_empty() {
          tab.reload()
          tab.click("Discard")
        } else {
          tab.click("Undo changes")
        }

        expected[day].shown = saved
      }
      :skip if not saved.is_empty() => {
        for target in ["Skip this lunch", "Withdraw my picks"] { tab.click(target) }
        expected[day] = Expected {}
      }
      :submit_on_another_device if saved != ["Spring rolls"] => {
        lunches[day].pick(office.ann, [rolls])
        expected[day] = Expected { saved: ["Spring rolls"], shown: ["Spring rolls"] }
      }
      else => continue
    }

    wait(3s)
    expect picks(tab) == expected[day].shown
  }

  for last_day in [0, 1] {
    for way in [Way.new_tab, :address] {
      go(office.ann, edit tab, lunches[last_day], last_day, way)
      expect picks(tab) == expected[last_day].shown and not tab.is_visible("Continue here")
    }
  }
}

test "a lunch shows what was last made of its picks, however it's reached" (steps: Steps) {
  set_time_limit(5m)
  play(() => check_steps(steps))
}

test "older picks don't return once newer ones are submitted, discarded or withdrawn" {
  set_time_limit(5m)
  play(() => {
    before = each(List<Step>(), [:press(2), :submit])
    newer = each(Step.press_in_second_tab(1), :submit_on_another_device, :go(0, :link))
    last: List<Step> = each([], [:submit], [:discard], [:skip], [:submit, :skip])
    check_steps(before + [:press(0), newer] + last)
  })
}
