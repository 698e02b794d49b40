// What one person has asked for from one lunch, as it's saved.
import ../share/choosing { max_choices }
import ../share/money { Price }
import ./menu { DishId, Remark }

pub data Choice { key dish_id: DishId, note: Remark = "" }

// The best comes first. It's empty for someone who hasn't picked.
pub type Choices = List<Choice>
  where it.size <= max_choices
      and it.all(choice => it.count(other => other.dish_id == choice.dish_id) == 1),
    "Pick a first choice and up to two different backups."

// The lowest ticket is first in line. The time is only for show, since two can be equal.
// `prices` has what each choice cost when they were last sent. Older releases saved none.
pub data Picks { ticket: Int, submitted_at: Moment, choices: Choices, prices: List<Price> = [] }

pub fn dish_ids(choices: [Choice]) -> List<DishId> {
  // The rules and the code both call this, so only this claim would notice a mistake in it.
  claim result.size == choices.size
    and every rank in 0..choices.size { result[rank] == choices[rank].dish_id }

  choices.map(choice => choice.dish_id)
}

expect Choices.of([1, 2, 3].map(dish_id => Choice { dish_id })) is not none
expect Choices.of([1, 2, 3, 4].map(dish_id => Choice { dish_id })) is none
expect Choices.of([1, 2, 1].map(dish_id => Choice { dish_id })) is none
