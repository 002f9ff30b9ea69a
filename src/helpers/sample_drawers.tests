// The two drawers that the tests count. The usual one has round sums, and the busy one odd cents.
import ../../share/cash { Denomination, Pieces, Tally, tally }

// With 42 twenties, this comes to $1,040.00.
pub fn usual_drawer(twenties: Pieces = 42) -> Tally {
  tally([(:twenty, twenties), (:ten, 10), (:five, 12), (:one, 35), (:quarter, 20)])
}

// The $150.00 that's left of the usual drawer, as the page lists it.
pub const usual_change: List<Text> = [
  "$10 bills × 5 $50.00",
  "$5 bills × 12 $60.00",
  "$1 bills × 35 $35.00",
  "Quarters × 20 $5.00",
]

// A lane at the end of an ordinary day, which comes to $1,146.92.
pub fn busy_drawer() -> Tally {
  tally([
    (:hundred, 2), (:fifty, 1), (:twenty, 31), (:ten, 12), (:five, 17), (:one, 45),
    (:quarter_roll, 1), (:dime_roll, 1), (:quarter, 30), (:dime, 29), (:nickel, 22), (:penny, 42),
  ])
}

// The busy drawer with one pile entered wrongly.
pub fn miscounted(denomination: Denomination, entered: Pieces) -> Tally {
  var counted = busy_drawer()
  counted.set(denomination, entered)
  counted
}
