// One dish on the menu, which is pressed to pick it.
import ../../src/menu { Dish }
import ../../src/order { Stock }
import ./wording { amount, rank_name }

// `rank` is none unless it's one of the person's picks, and `stock` unless it's scarce.
pub view DishCard(dish: Dish, rank: Int?, stock: Stock?, ...button) {
  <button
    type="button"
    class="plain dish"
    class.sold-out={stock?.limit == 0}
    aria-label={dish.name}
    aria-describedby="about-{dish.id}"
    aria-pressed={rank is not none}
    ...
  >
    <strong>{dish.name}</strong>
    <span class="about" id="about-{dish.id}">
      <span class="price">{amount(dish.price)}</span>
      <span class="description">{dish.description}</span>
      <span class="tags">
        if rank is some(picked) { <span class="badge rank">{rank_name(picked)}</span> }
        if stock is some(scarce) { <StockBadge stock={scarce}/> }
      </span>
    </span>
  </button>
}

view StockBadge(stock: Stock) {
  if stock.limit == 0 {
    <span class="badge danger">"Sold out"</span>
  } else {
    <span class="badge warning">"{stock.left} of {stock.limit} left"</span>
  }
}
