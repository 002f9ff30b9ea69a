// How far a closing has come.
pub table Stage | label: Str {
  counting      | "Counting"
  recounting    | "Recounting"
  to_review     | "To review"
  signed_off    | "Signed off"
  canceled      | "Canceled"
}

pub fn Stage.is_under_way(self) -> Bool { self is :counting | :recounting }
