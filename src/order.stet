// What the line comes to, given what the restaurant has: each person's meal, and the list to read
// aloud. None of this is saved, so it can't fall behind the picks or the limits.
import unicode
import ../share/money { Money, Price }
import ./access { Place }
import ./bill
import ./lunch { Lunch }
import ./menu { Dish, DishId, Menu }
import ./picks { Choice, Picks }
import ./portions

// `rank` is 0 for a first choice, and 1 or 2 for a backup.
pub data Meal { dish: Dish, note: Text, rank: Int }

// The first place in line is 1. `meal` is none for someone who gets no lunch.
pub data Serving { person_id: Text, place: Int, picks: Picks, meal: Meal? }

// A scarce dish. `left` is what remains once everyone in line has been served.
pub data Stock { key dish_id: DishId, limit: portions.Portions, left: Int }

// `servings` has only the people whom the viewer may see, in line order.
pub data Outcome { servings: List<Serving> = [], scarce: List<Stock> = [] }

pub fn Outcome.new(lunch: Lunch, line: [Place]) -> Outcome {
  spec shares = portions.share_out(line.map(place => place.dish_ids), lunch.limits)

  // Each serving has the person who is in its place, and the dish that was shared out to it.
  claim every serving in result.servings { serving.is_right(line, shares, lunch.menu) }

  // Everyone whom the viewer may see is served, once, and in order.
  claim every index, place in line {
    place.occupant is none or any serving in result.servings { serving.place == index + 1 }
  }

  claim every later in 0..result.servings.size {
    every earlier in 0..later {
      result.servings[earlier].place < result.servings[later].place
    }
  }

  // A viewer who sees everyone sees every portion that's shared out.
  claim if line.all(place => place.occupant is not none) {
    result.servings.map(serving => serving.meal?.dish.id) == shares
      and every index, serving in result.servings { serving.place == index + 1 }
  }

  // Each scarce dish is listed, with what's left of it.
  claim result.scarce.size == lunch.limits.size
  claim every dish_id, limit in lunch.limits {
    any stock in result.scarce {
      stock.dish_id == dish_id
        and stock.limit == limit
        and stock.left == limit - shares.count(it => it == dish_id)
    }
  }

  given = portions.share_out(line.map(place => place.dish_ids), lunch.limits)
  var outcome = Outcome {}
  for index, place in line {
    access.Occupant { person_id, picks } = place.occupant else continue
    meal = given[index].map(dish_id => meal_of(dish_id, picks.choices, lunch.menu))
    outcome.servings.push(Serving { person_id, place: index + 1, picks, meal })
  }

  for dish_id, limit in lunch.limits {
    outcome.scarce.push(Stock { dish_id, limit, left: limit - given.count(it => it == dish_id) })
  }

  outcome
}

spec fn Serving.is_right(self, line: [Place], shares: [DishId?], menu: Menu) -> Bool {
  1 <= @place <= line.size
    and @place <= shares.size
    and line[@place - 1].occupant is some(occupant)
    and @person_id == occupant.person_id
    and @picks == occupant.picks
    and @meal?.dish.id == shares[@place - 1]
    and if @meal is some(meal) { meal.is_as_asked(occupant.picks.choices, menu) }
}

// The dish has the menu's name and price, and the note is the one that they wrote for that dish.
spec fn Meal.is_as_asked(self, choices: [Choice], menu: Menu) -> Bool {
  menu.dishes.has(@dish)
    and choices.get(@rank) is some(choice)
    and choice.dish_id == @dish.id
    and @note == unicode.trim(choice.note)
}

fn meal_of(dish_id: DishId, choices: [Choice], menu: Menu) -> Meal {
  claim result.dish.id == dish_id and result.is_as_asked(choices, menu)

  rank = choices.find_where(it => it.dish_id == dish_id) else panic("only picks are given out")
  dish = menu.dish(dish_id) else panic("a picked dish stays on the menu")
  Meal { dish, note: unicode.trim(choices[rank].note), rank }
}

// What their dish cost when they last sent their picks, if that's known and has changed since.
pub fn Serving.earlier_price(self) -> Money? {
  claim if @meal is some(given) and @picks.prices.get(given.rank) is some(sent) {
    (result else given.dish.price) == sent and result != given.dish.price
  } else {
    result is none
  }

  meal = try @meal
  price = try @picks.prices.get(meal.rank)
  if price == meal.dish.price { none } else { price }
}

pub fn Outcome.serving_for(self, person_id: Str) -> Serving? {
  claim if result is some(found) {
    found.person_id == person_id and @servings.has(found)
  } else {
    every other in @servings { other.person_id != person_id }
  }

  @servings.first_where(serving => serving.person_id == person_id)
}

// What to charge each person who gets a lunch, by their id.
pub fn Outcome.charges(self, extra: Price) -> Map<Text, Money> {
  claim if @servings.all_distinct(serving => serving.person_id) {
    every serving in @servings {
      @is_fair_charge(result.get(serving.person_id) else 0, serving, extra)
    }
  }

  fed = @servings.filter(serving => serving.meal is not none)
  amounts =
    bill.charges(fed.map(serving => serving.meal?.dish.price else panic("they have a meal")), extra)
  prove if @servings.all_distinct(it => it.person_id) { fed.all_distinct(it => it.person_id) }
  var charges = Map<Text, Money>()
  for index, serving in fed {
    invariant if fed.all_distinct(it => it.person_id) {
      every earlier in 0..index { charges.get(fed[earlier].person_id) == amounts[earlier] }
    }

    charges[serving.person_id] = amounts[index]
  }

  prove if @servings.all_distinct(it => it.person_id) {
    every serving in fed {
      @is_fair_charge(charges.get(serving.person_id) else 0, serving, extra)
    }
  }

  prove if @servings.all_distinct(it => it.person_id) {
    every serving in @servings {
      serving.meal is not none or not charges.has(serving.person_id)
    }
  }

  charges
}

// Their own dish and an even share of the rest, give or take a cent, or nothing if they've no
// lunch.
pub spec fn Outcome.is_fair_charge(self, due: Money, serving: Serving, extra: Price) -> Bool {
  meal = serving.meal else return due == 0
  eating = @servings.count(other => other.meal is not none)
  eating > 0 and 0 <= due.units - meal.dish.price.units - extra.units / eating <= 1
}

pub fn is_picked(dish_id: DishId, line: [Place]) -> Bool {
  line.any(place => place.dish_ids.has(dish_id))
}

// ## The list to read aloud

// Some of a dish's portions, which have the same note.
pub data Variation { note: Text, count: Int }

// `count` includes the variations.
pub data OrderLine {
  key dish_id: DishId,
  name: Text,
  count: Int,
  variations: List<Variation>,
  cost: Money,
}

// Goes in the menu's order, so that a line doesn't move while it's being read.
pub fn Outcome.lines(self, menu: Menu) -> List<OrderLine> {
  spec served = @servings.filter_map(serving => serving.meal)

  // Each line is for a dish that someone gets, and has all of its portions and their notes.
  claim every line in result {
    any dish in menu.dishes { line.is_for(dish, notes_with(dish.id, served)) }
  }

  claim every line in result {
    line.count == @servings.count(it => it.meal?.dish.id == line.dish_id)
  } by {
    has_a_note_for_each_portion(line.dish_id, @servings)
  }

  // No lunch is left off the list, or ordered twice.
  claim every meal in served {
    if menu.has(meal.dish.id) {
      any line in result { line.dish_id == meal.dish.id }
    }
  }

  claim result.all_distinct(line => line.dish_id)

  // Nobody's note goes unsaid, or is said only of another dish.
  claim every meal in served {
    if menu.has(meal.dish.id) { is_asked_for(meal.dish.id, meal.note, result) }
  } by {
    prove notes_with(meal.dish.id, served).has(meal.note)
    prove any line in result {
      line.dish_id == meal.dish.id
        and are_tallied(notes_with(meal.dish.id, served), line.variations)
    }
  }

  proof menu.lists_each_dish_once()
  meals = @servings.filter_map(serving => serving.meal)
  menu.dishes.filter_map(dish => {
    notes = meals.filter(meal => meal.dish.id == dish.id).map(meal => meal.note)
    if notes.is_empty() { return none }
    some(OrderLine {
      dish_id: dish.id,
      name: dish.name,
      count: notes.size,
      variations: variations_in(notes),
      cost: dish.price * notes.size,
    })
  })
}

pub spec fn is_asked_for(dish_id: DishId, note: Str, lines: [OrderLine]) -> Bool {
  any line in lines {
    line.dish_id == dish_id
      and (note.is_empty() or any said in line.variations { sound_alike(said.note, note) })
  }
}

// One for each portion of the dish, which may be empty.
spec fn notes_with(dish_id: DishId, meals: [Meal]) -> [Text] {
  meals.filter(meal => meal.dish.id == dish_id).map(meal => meal.note)
}

proof fn has_a_note_for_each_portion(dish_id: DishId, servings: [Serving]) {
  claim notes_with(dish_id, servings.filter_map(serving => serving.meal)).size
    == servings.count(it => it.meal?.dish.id == dish_id)

  if servings.size > 0 {
    has_a_note_for_each_portion(dish_id, servings[..servings.size - 1])
  }
}

spec fn OrderLine.is_for(self, dish: Dish, notes: [Text]) -> Bool {
  @dish_id == dish.id
    and @name == dish.name
    and @count == notes.size
    and @count > 0
    and @cost.units == dish.price.units * @count
    and are_tallied(notes, @variations)
}

spec fn sound_alike(a: Str, b: Str) -> Bool { unicode.lowered(a) == unicode.lowered(b) }

spec fn times_written(lowercase: [u8], notes: [Text]) -> Int {
  notes.count(note => not note.is_empty() and unicode.lowered(note) == lowercase)
}

// Each note is said once, with the number of people who wrote it, and nothing else is said.
spec fn are_tallied(notes: [Text], variations: [Variation]) -> Bool {
  (every note in notes {
    note.is_empty() or any said in variations { sound_alike(said.note, note) }
  })
    and (every index, said in variations {
      not said.note.is_empty()
        and notes.has(said.note)
        and said.count == times_written(unicode.lowered(said.note), notes)
        and every earlier in 0..index { not sound_alike(variations[earlier].note, said.note) }
    })
}

fn variations_in(notes: [Text]) -> List<Variation> {
  claim are_tallied(notes, result)

  var variations = Map<Text, Variation>()
  for done, note in notes {
    invariant every earlier in notes[..done] {
      earlier.is_empty() or any key, _ in variations { key == unicode.lowered(earlier) }
    }

    invariant every key: Text {
      (variations.get(key)?.count else 0) == times_written(key, notes[..done])
    }

    invariant every key, said in variations {
      key == unicode.lowered(said.note) and not said.note.is_empty() and notes.has(said.note)
    }

    if note.is_empty() { continue }
    variations.get_or_insert(unicode.lower(note), Variation { note, count: 0 }).count += 1
  }

  variations.values()
}
