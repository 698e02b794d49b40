// Plays generated calls to a restaurant. The coordinator reads out only the lines with no tick, and
// the restaurant writes down the last that it hears of each dish.
import test_tabs { BrowserTab, css }
import server/scenarios { wait }
import ./main { play }
import ./helpers/office { Office }
import ./helpers/posted_lunch { PostedLunch, curry, rolls, soup }

type Position = Int where 0 <= it <= 3
type Few = Int where 0 <= it <= 1

type Event =
  | read_aloud
  | reload
  | pick(Position)
  | limit(Position, Few?)
  | rename(Position)
  | remove(Position)

type Events = List<Event> where it.size <= 8

fn read_aloud(tab: BrowserTab, edit written_down: Map<Text, Text>) {
  for line in tab.texts(css(".script li:not(.said) strong")) {
    (count, some(dish)) = line.cut_text(" × ") else panic("a line has a count and a dish")
    if count == "0" { _ = written_down.swap_remove(dish) } else { written_down[dish] = count }
    tab.click("Said {dish}")
  }
}

fn check_call(events: [Event]) {
  office = Office()
  lunch = PostedLunch(office.dana)
  lunch.pick(office.dana, [curry, soup])
  lunch.pick(office.ann, [rolls])
  tab = office.dana.open_tab("/?section=call")
  var written_down = Map<Text, Text>()
  read_aloud(tab, edit written_down)

  for event in events {
    ids = lunch.menu().dishes.map(dish => dish.id)
    picked = lunch.sheet().picked
    match event {
      :read_aloud => read_aloud(tab, edit written_down)
      :reload => tab.reload()
      :pick(at) => lunch.pick(office.ann, [ids[at % ids.size]])
      :limit(at, portions) => lunch.limit(ids[at % ids.size], portions)
      :rename(at) | :remove(at) if picked.has(ids[at % ids.size]) => {}
      :rename(at) => lunch.edit_menu(it => it.dishes[at % ids.size].name += " special")
      :remove(at) => lunch.edit_menu(it => _ = it.dishes.remove(at % ids.size))
    }

    wait(3s)
  }

  read_aloud(tab, edit written_down)
  wanted = lunch.sheet().lines
  expect written_down == Map.of(wanted, line => (line.name, "{line.count}"))
}

test "the restaurant ends up with just the order" (events: Events) with scenarios, test_tabs {
  set_time_limit(5m)
  play(() => check_call(events))
}

test "a dish is called off even if it has left the menu" with scenarios, test_tabs {
  play(() => check_call([:pick(0), each(Event.rename(2), :remove(2))]))
}
