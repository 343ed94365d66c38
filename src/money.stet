// Money is exact to the cent, and is all in one currency.

pub type Money = Decimal(2)

// What an invoice, a payment or a dispute is for.
pub type Amount = Money where it > 0, "must be more than 0"

// A sum of amounts, or what's left of one.
pub type Total = Money where it >= 0

// As in 1,200.50. A letter's wording gives any currency sign.
pub fn format(amount: Money) -> Text { amount.text().with_commas() }
