// Sums of money. A form shows the message that follows each `where`.
pub type Usd = Decimal(2)

// Finding exact change takes time and memory in proportion to this amount, hence its limit.
pub type ChangeAmount = Usd where 0 <= it <= 2_000, "Enter an amount from $0 to $2,000."

pub type DrawerTotal = Usd where 0 <= it <= 1_000_000, "Enter an amount from $0 to $1,000,000."
