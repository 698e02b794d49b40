import ./helpers/posted_lunch { curry, pad_thai, rolls, soup }

fn limited(dishes: [(DishId, Portions)]) -> Limits { Map.of(dishes, it => it) }

test "with no limits, everyone gets their first choice" {
  expect share_out([[curry, soup], [curry]], Map()) == [some(curry), some(curry)]
  expect share_out([], limited([(curry, 0)])).is_empty()
}

test "scarce portions go to the front of the line, and the rest fall back or go without" {
  line: List<List<DishId>> = [[curry], [curry, soup, rolls], [curry, soup], [pad_thai]]
  expect share_out(line, limited([(curry, 1), (soup, 0)]))
    == [some(curry), some(rolls), none, some(pad_thai)]
}

test "an earlier person's backup comes before a later person's first choice" {
  line: List<List<DishId>> = [[curry, soup], [soup, rolls]]
  expect share_out(line, limited([(curry, 0), (soup, 1)])) == [some(soup), some(rolls)]
}

type Small = Int where 0 <= it <= 3

test "it matches people taking boxes off a counter in turn" (
  line: List<List<Small>>,
  stock: Map<Small, Small>,
) {
  var counter = List<Int>(), limits = Map<DishId, Portions>()
  for dish in 0..=3 {
    counter.extend(List.filled(stock.get(dish) else line.size, dish))
    if stock.get(dish) is some(limit) { limits[dish] = limit }
  }

  given = share_out(line.map(choices => choices.map(dish => Int(dish))), limits)
  for place, choices in line {
    found = choices.filter_map(dish => counter.find(dish))
    taken = if found.is_empty() { none } else { some(counter.remove(found[0])) }
    expect given[place] == taken
  }
}
