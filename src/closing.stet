// One closing of one drawer, as it's saved.
import ../share/cash { Denomination, Tally }
import ../share/money { ChangeAmount, DrawerTotal }
import ../share/stages { Stage }
import ./change { Split }

pub type DrawerName = Text
  where not it.is_blank() and it.char_count() <= 40, "Name the drawer, in up to 40 characters."

pub type Note = Text where it.char_count() <= 1_000, "Keep the note to 1,000 characters."

// Who did something, and when.
pub data Stamp { person_id: Text, at: Moment }

// `asked` is what she then had to recount, which is nothing if the count matched.
pub data FirstCount { tally: Tally, at: Moment, asked: List<Denomination> }

// The split is saved, so that the record stays what she was told to do.
pub data FinalCount { tally: Tally, at: Moment, split: Split }

pub type Verdict = signed_off | canceled
pub data Ending { verdict: Verdict, by: Stamp, note: Note }

// The expected total isn't in here, so that a Closing can't give it away.
pub data Closing {
  drawer: DrawerName,
  cashier_id: Text,
  started: Stamp,
  change_wanted: ChangeAmount,
  first_count: FirstCount? = none,
  final_count: FinalCount? = none,
  cashier_note: Note = "",
  ending: Ending? = none,
}

pub fn Closing.stage(self) -> Stage {
  match @ending?.verdict {
    some(:signed_off) => :signed_off
    some(:canceled) => :canceled
    none if @final_count is not none => :to_review
    none if @first_count is not none => :recounting
    none => :counting
  }
}

// `reason` says why the total was corrected to this, and is for supervisors only.
pub data Figure { amount: DrawerTotal, entered: Stamp, reason: Note = "" }

// What the drawer should hold. `earlier` has the figures that were corrected, oldest first.
pub data Expected { latest: Figure, earlier: List<Figure> = [] }
