// The list to read aloud. The coordinator ticks each line as they say it. If a dish then runs out,
// the lines that it changes lose their ticks, so they know just what to say again.
import json { Json }
import storage
import ../../share/money { Money }
import ../../src/lunches { LunchView }
import ../../src/order { OrderLine, Variation }
import ./stock { SoldOutButton }
import ./wording { amount }

// A line as it was when it was ticked. The restaurant knows a dish by its name, and not its id.
data Said { lunch_id: Text, name: Text, count: Int, variations: List<Variation> }

Said is Json

// A phone may reload the tab while it's in the background for the call.
live said = storage.slot("said", List<Said>(), area: :session)

pub view Script(lunch: LunchView, lines: [OrderLine]) {
  live dishes = lunch.menu.dishes
  live heard = @said.value.filter(it => it.lunch_id == lunch.id)
  live off_the_menu = @heard.map(it => it.name).filter(name => @dishes.all(it => it.name != name))

  <ul class="script" aria-label="The order">
    for name in @dishes.map(dish => Text(dish.name)) + @off_the_menu {
      was: read Said? = @heard.first_where(it => it.name == name)
      line: read OrderLine? = lines.first_where(it => it.name == name)

      // A dish that has been asked for stays on the list, so that it can be called off.
      if line is none and was is none { continue }
      to_say = saying(lunch.id, name, line)
      <ScriptLine line={to_say} cost={line?.cost else 0} was={was} on.tick={tick(to_say, value)}>
        if lunch.phase is not :ordered
            and @dishes.first_where(it => it.name == name) is some(dish) {
          <SoldOutButton lunch={lunch} dish={dish}/>
        }
      </ScriptLine>
    }
  </ul>
}

fn saying(lunch_id: Str, name: Str, line: read OrderLine?) -> Said {
  Said { lunch_id, name, count: line?.count else 0, variations: line?.variations else [] }
}

fn tick(line: Said, is_said: Bool) {
  @said.change(all => {
    all.retain(it => it.lunch_id != line.lunch_id or it.name != line.name)
    if is_said { all.push(line) }
  })
}

pub fn tick_all(lunch_id: Str, lines: [OrderLine]) {
  @said.change(all => {
    all.retain(it => it.lunch_id != lunch_id)
    for line in lines { all.push(saying(lunch_id, line.name, line)) }
  })
}

view ScriptLine(line: Said, cost: Money, was: read Said?, on.tick: Bool, children: view()) {
  live is_said = was?.count == line.count and was?.variations == line.variations

  <li class.said={@is_said}>
    <div class="line">
      <label>
        <input
          type="checkbox"
          aria-label="Said {line.name}"
          checked={@is_said}
          on.change={on.tick(checked)}
        />
        <strong>"{line.count} × {line.name}"</strong>
        <span class="cost">{amount(cost)}</span>
      </label>
      children()
    </div>
    for variation in line.variations key variation.note {
      <p class="variation">"{how_many(variation.count, line.count)}“{variation.note}”"</p>
    }
    if was is some(earlier) and not @is_said {
      <p class="badge warning">
        if earlier.count == line.count {
          "Say again: the notes have changed"
        } else {
          "Say again: you asked for {earlier.count}"
        }
      </p>
    }
  </li>
}

// Makes it plain that a note is about some of the line's portions, and doesn't add more.
fn how_many(count: Int, out_of: Int) -> Text {
  if count < out_of { return "{count} of them: " }
  if count > 1 { "All of them: " } else { "" }
}

expect [how_many(1, 1), how_many(1, 2), how_many(2, 2)] == ["", "1 of them: ", "All of them: "]
