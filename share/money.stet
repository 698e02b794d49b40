// Sums of money, which are exact to the cent.

pub type Money = Decimal(2)
pub type Price = Money where 0 <= it <= 9_999, "Enter an amount from 0 to 9,999."

// What one payment or refund can be.
pub type Amount = Money where 0.01 <= it <= 99_999, "Enter an amount from 0.01 to 99,999."

// Any currency that has hundredths will do. Changing it doesn't convert what's saved.
pub const currency = "USD"
