// Who gets which dish. This is the rule that the app is for, and it knows nothing of the store.
import ./menu { DishId }

pub type Portions = Int where 0 <= it <= 999, "Enter a number from 0 to 999."

// How many portions the restaurant has of each scarce dish. 0 is sold out, and a dish that isn't
// listed has no limit.
pub type Limits = Map<DishId, Portions>

// `line` has each person's choices, best first, in the order that they submitted. The result has
// each one's dish, or none if they get no lunch.
pub fn share_out(line: [List<DishId>], limits: Limits) -> List<DishId?> {
  claim result.size == line.size

  // Each person gets their highest choice that those ahead of them have left.
  claim every place in 0..line.size {
    is_best_left(result[place], line[place], result[..place], limits)
  }

  // No dish is ordered more often than the restaurant has portions.
  claim every dish, limit in limits { times_given(dish, result) <= limit }

  var given = List<DishId?>()
  for choices in line {
    best = choices.first_where(dish => portions_left(dish, given, limits) != 0)
    given.push(best)
  }

  given
}

// Returns none for a dish that has no limit.
fn portions_left(dish: DishId, given: [DishId?], limits: Limits) -> Int? {
  limit = try limits.get(dish)
  limit - given.count(it => it == dish)
}

spec fn times_given(dish: DishId, given: [DishId?]) -> Int { given.count(it => it == dish) }

spec fn has_run_out(dish: DishId, given: [DishId?], limits: Limits) -> Bool {
  limits.get(dish) is some(limit) and times_given(dish, given) >= limit
}

spec fn is_best_left(got: DishId?, choices: [DishId], ahead: [DishId?], limits: Limits) -> Bool {
  if got is some(dish) {
    not has_run_out(dish, ahead, limits) and any rank in 0..choices.size {
      choices[rank] == dish
        and every higher in 0..rank { has_run_out(choices[higher], ahead, limits) }
    }
  } else {
    every choice in choices { has_run_out(choice, ahead, limits) }
  }
}

// Nobody is given a dish that they didn't ask for.
pub proof fn gives_no_surprise(line: [List<DishId>], limits: Limits, place: Int) {
  require 0 <= place < line.size
  claim if share_out(line, limits)[place] is some(dish) { line[place].has(dish) }
}

// Nobody watches someone from behind them in line eat a dish that they'd rather have had.
pub proof fn gives_no_cause_for_envy(
  line: [List<DishId>],
  limits: Limits,
  early: Int,
  late: Int,
  rank: Int,
) {
  require 0 <= early < late < line.size and 0 <= rank < line[early].size
  require share_out(line, limits)[late] == line[early][rank]
  claim any as_good in 0..=rank { share_out(line, limits)[early] == line[early][as_good] }
}
