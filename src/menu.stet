// What a coordinator posts. A form shows the message that follows each `where`.
import ../share/money { Price }

pub type Name = Text
  where not it.is_blank() and it.char_count() <= 80, "Enter a name of up to 80 characters."

pub type Remark = Text where it.char_count() <= 200, "Keep this to 200 characters."
pub type Phone = Text where it.char_count() <= 30, "Keep the number to 30 characters."

// Tells a dish from the others on its menu.
pub type DishId = Int

pub data Dish { key id: DishId, name: Name, description: Remark = "", price: Price }

pub data Menu {
  restaurant: Name,
  phone: Phone = "",
  cutoff: Moment,
  how_to_pay: Remark = "",
  dishes: List<Dish>,
}
