// How far a closing has come.
pub table Stage | label: Str {
  counting      | "Counting"
  recounting    | "Recounting"
  to_review     | "To review"
  signed_off    | "Signed off"
  canceled      | "Canceled"
}

pub fn Stage.is_under_way(self) -> Bool { self is :counting | :recounting }

// Once a count is in, another cashier would answer for her numbers, or bring a second guess at the
// total.
pub table Stage.why_not_handed_over(self) -> Str? {
  :counting                 => none
  :recounting               => "A count has been sent, and only the cashier who sent it can recount it. If she can't, cancel this closing and start a new one."
  :to_review or :signed_off => "The count is final, so this drawer can't be handed over."
  :canceled                 => "This closing has been canceled, so there's nothing to hand over."
}
