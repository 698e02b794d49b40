// What a coordinator posts. A form shows the message that follows each `where`.
import calls
import unicode
import ../share/money { Price }

pub type Name = Text
  where not it.is_blank() and it.char_count() <= 80, "Enter a name of up to 80 characters."

pub type Remark = Text where it.char_count() <= 200, "Keep this to 200 characters."
pub type Phone = Text where it.char_count() <= 30, "Keep the number to 30 characters."

// Tells a dish from the others on its menu.
pub type DishId = Int

pub data Dish { key id: DishId, name: Name, description: Remark = "", price: Price }

pub type Dishes = List<Dish>
  where 1 <= it.size <= 100 and it.all(dish => it.count(other => other.id == dish.id) == 1),
    "List from 1 to 100 dishes."

pub data Menu {
  restaurant: Name,
  phone: Phone = "",
  cutoff: Moment,
  lunchtime: Moment? = none,
  how_to_pay: Remark = "",  // the lunch's collector
  dishes: Dishes,
}

// What a lunch is dated and sorted by. It has no say in when picks close.
pub fn Menu.day(self) -> Moment { @lunchtime else @cutoff }

pub fn Menu.check_lunchtime(self) {
  claim fails == (@lunchtime is some(lunchtime) and lunchtime < @cutoff)

  if @day() < @cutoff {
    fail calls.invalid("Lunchtime can't be before the cutoff.", field: "lunchtime")
  }
}

pub fn Menu.has(self, id: DishId) -> Bool {
  // The rules and the code both call this, so only this claim would notice a mistake in it.
  claim result == any listed in @dishes { listed.id == id }

  @dishes.any(dish => dish.id == id)
}

pub fn Menu.dish(self, id: DishId) -> Dish? {
  // The same goes for this.
  claim if result is some(found) { found.id == id and @dishes.has(found) } else { not @has(id) }

  @dishes.first_where(dish => dish.id == id)
}

pub proof fn Menu.lists_each_dish_once(self) { claim @dishes.all_distinct(dish => dish.id) }

// Two dishes with one name couldn't be told apart on the phone.
pub fn Menu.check_names(self) {
  var names = Set<Text>()
  for index, dish in @dishes {
    name = unicode.name_key(dish.name)
    if names.has(name) {
      fail calls.invalid("That dish is already on the menu.", field: "dishes[{index}].name")
    }

    names.add(name)
  }
}
