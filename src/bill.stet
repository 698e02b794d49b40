// What one person is charged for one lunch, and how that's worked out.
import server/store
import ../share/money { Money, Price }

// Payments are on tabs. Only carry_over.stet reads what earlier releases saved here.
pub data Bill { due: Money = 0, paid_before_tabs: Money = 0 }

pub Bill is store.Row { paid_before_tabs as "paid" }

// Returns what each person pays, given the price of their dish. `extra` is for delivery and tip,
// and its odd cents go to the front of the line.
pub fn charges(prices: [Price], extra: Price) -> List<Money> {
  claim result.size == prices.size

  // The coordinator neither loses a cent nor gains one.
  claim if not prices.is_empty() {
    result.sum(charge => charge.units) == prices.sum(price => price.units) + extra.units
  }

  // Everyone pays for their own dish, and an even share of the rest, give or take a cent.
  claim every place in 0..prices.size {
    0 <= result[place].units - prices[place].units - extra.units / prices.size <= 1
  }

  // The odd cents go to the front of the line.
  claim every place in 1..prices.size {
    result[place].units - prices[place].units <= result[place - 1].units - prices[place - 1].units
  }

  var charged = List<Money>()
  if prices.is_empty() { return charged }
  (share, odd_cents) = (extra.units / prices.size, extra.units % prices.size)
  for place, price in prices {
    invariant charged.sum(charge => charge.units)
      == prices[..place].sum(earlier => earlier.units) + share * place + min(place, odd_cents)

    odd_cent = if place < odd_cents { 1 } else { 0 }
    charged.push(Money.units(price.units + share + odd_cent))
  }

  charged
}

expect charges([14.25, 12.50, 12.50], 5.00) == [15.92, 14.17, 14.16]
expect charges([0, 9_999], 0.01) == [0.01, 9_999]
expect charges([], 5.00).is_empty()
