// The answer to "what am I getting?", at the top of a lunch's screen.
import icons { Icon }
import ../../src/lunches { LunchView }
import ./wording { amount, rank_name }

pub view YourLunch(lunch: LunchView) {
  if lunch.mine is some(mine) {
    place = "Number {mine.place} of {lunch.people_in_line} in line"
    if mine.meal is some(meal) {
      <div class="verdict" role="status">
        <Icon name={icons.utensils}/>
        <div>
          <p>"As things stand, you're getting"</p>
          <h2>{meal.dish.name}</h2>
          if not meal.note.is_empty() { <p><q>{meal.note}</q></p> }
          <p>"{rank_name(meal.rank)} · {place}"</p>
        </div>
        <div class="bill"><strong>{amount(meal.dish.price)}</strong></div>
      </div>
    } else {
      <NoLunch title="No lunch for you, as things stand">"All of your picks have run out."</NoLunch>
    }
  } else if lunch.phase is not :picking {
    <NoLunch title="You're not in this order">
      "The cutoff has passed, and you had no picks in."
    </NoLunch>
  }
}

view NoLunch(title: Str, children: view()) {
  <div class="verdict nothing" role="status">
    <Icon name={icons.utensils_crossed}/>
    <div><h2>{title}</h2><p>children()</p></div>
  </div>
}
