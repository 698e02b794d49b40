// The fields of a menu that's being posted or corrected.
import editing { Draft }
import icons { Icon }
import widgets/dialog
import ../../src/menu { Dish }
import ../../src/menus { Menu }
import ./layout { Field }
import ./pasted_menu

pub view MenuFields(edit menu: Draft<Menu>, is_open: Bool) {
  var is_pasting = false

  fn add_pasted(text: Str) {
    @menu.dishes.retain(dish => is_begun(dish))
    for pasted in pasted_menu.dishes_in(text) {
      edit dish = @menu.dishes.add()
      dish.id.set(new_dish_id())
      editing.enter(edit dish.name, pasted.name)
      editing.enter(edit dish.price, pasted.price?.text() else "")
    }

    @is_pasting = false
  }

  <div class="columns">
    <Field label="Restaurant" value={edit @menu.restaurant} required/>
    <Field label="Their phone" type="tel" value={edit @menu.phone}/>
    <Field
      label="Cutoff"
      type="datetime-local"
      value={edit @menu.cutoff}
      required
      disabled={not is_open}
    />
    <Field label="Lunchtime (optional)" type="datetime-local" value={edit @menu.lunchtime}/>
  </div>
  <Field label="How to pay" placeholder="Cash at my desk, or Venmo" value={edit @menu.how_to_pay}/>

  <h2>"Dishes"</h2>
  for index, dish in @menu.dishes {
    number = index + 1
    <div class="dish-fields">
      <div>
        <input
          aria-label="Dish {number}"
          placeholder="Name"
          value={edit @menu.dishes[index].name}
          required
        />
      </div>
      <div class="description">
        <input
          aria-label="Description {number}"
          placeholder="Description (optional)"
          value={edit @menu.dishes[index].description}
        />
      </div>
      <div>
        <input
          aria-label="Price {number}"
          placeholder="Price"
          inputmode="decimal"
          value={edit @menu.dishes[index].price}
          required
        />
      </div>
      <button
        type="button"
        class="ghost icon"
        aria-label="Remove dish {number}"
        on.click={_ = @menu.dishes.remove(index)}
      >
        <Icon name={icons.x}/>
      </button>
    </div>
  }
  <div class="row">
    <button type="button" on.click={@menu.dishes.add().id.set(new_dish_id())}>
      <Icon name={icons.plus}/>"Add a dish"
    </button>
    <button type="button" class="ghost" on.click={@is_pasting = true}>
      <Icon name={icons.clipboard_paste}/>"Paste a list"
    </button>
  </div>
  if @is_pasting {
    <PasteDialog on.add={add_pasted(value)} on.close={@is_pasting = false}/>
  }
}

pub fn is_begun(dish: Draft<Dish>) -> Bool {
  [dish.name.text(), dish.description.text(), dish.price.text()].any(typed => not typed.is_blank())
}

// It's random so that two coordinators who add dishes at once don't choose the same one.
fn new_dish_id() -> Int { Random.below(1 << 50) }

view PasteDialog(on.add: Text, on.close) {
  var text = ""

  <dialog.Dialog aria-label="Paste dishes" on.close={on.close()}>
    <div class="stack">
      <h2>"Paste dishes"</h2>
      <label>
        "One on each line, with its price at the end"
        <textarea rows="8" placeholder="Pad thai 12.50" value={edit @text}></textarea>
      </label>
      <div class="row">
        <button type="button" class="end" on.click={on.close()}>"Close"</button>
        <button type="button" class="primary" on.click={on.add(@text)}>"Add these dishes"</button>
      </div>
    </div>
  </dialog.Dialog>
}
