// The list to read aloud. The coordinator ticks each line as they say it. If a dish then runs out,
// the lines that it changes lose their ticks, so they know just what to say again.
import ../../src/menu { Dish }
import ../../src/order { OrderLine }
import ./wording { amount }

// Each line as it was when it was ticked, by lunch and dish. It's outside the view so that it lasts
// through a visit to the menu editor.
var said = Map<(Text, Int), OrderLine>()

pub view Script(lunch_id: Text, dishes: [Dish], lines: [OrderLine]) {
  <ul class="script" aria-label="The order">
    for dish in dishes {
      was = copy @said.get((lunch_id, dish.id))
      line = lines.first_where(it => it.dish_id == dish.id) else none_of(dish)

      // A dish that has been asked for stays on the list, so that it can be called off.
      if line.count == 0 and was is none { continue }
      <ScriptLine line={line} was={was} on.tick={tick(lunch_id, line, value)}/>
    }
  </ul>
}

fn none_of(dish: Dish) -> OrderLine {
  OrderLine { dish_id: dish.id, name: dish.name, count: 0, variations: [], cost: 0 }
}

fn tick(lunch_id: Str, line: OrderLine, is_said: Bool) {
  key = (Text(lunch_id), line.dish_id)
  if is_said { @said[key] = line } else { _ = @said.swap_remove(key) }
}

pub fn tick_all(lunch_id: Str, lines: [OrderLine]) {
  @said.retain((key, _) => key.0 != lunch_id)
  for line in lines { tick(lunch_id, line, true) }
}

view ScriptLine(line: OrderLine, was: OrderLine?, on.tick: Bool) {
  live is_said = was?.count == line.count and was?.variations == line.variations

  <li class.said={@is_said}>
    <label>
      <input
        type="checkbox"
        aria-label="Said {line.name}"
        checked={@is_said}
        on.change={on.tick(checked)}
      />
      <strong>"{line.count} × {line.name}"</strong>
      <span class="cost">{amount(line.cost)}</span>
    </label>
    for variation in line.variations key variation.note {
      <p class="variation">"{how_many(variation.count, line.count)}“{variation.note}”"</p>
    }
    if was is some(earlier) and not @is_said {
      <p class="badge warning">
        if earlier.count == line.count {
          "Say again: the notes have changed"
        } else {
          "Say again: you asked for {earlier.count}"
        }
      </p>
    }
  </li>
}

// Makes it plain that a note is about some of the line's portions, and doesn't add more.
fn how_many(count: Int, out_of: Int) -> Text {
  if count < out_of { return "{count} of them: " }
  if count > 1 { "All of them: " } else { "" }
}

expect [how_many(1, 1), how_many(1, 2), how_many(2, 2)] == ["", "1 of them: ", "All of them: "]
