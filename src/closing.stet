// One closing of one drawer, as it's saved.
import ../share/money { ChangeAmount }

pub type DrawerName = Text
  where not it.is_blank() and it.char_count() <= 40, "Name the drawer, in up to 40 characters."

// Who did something, and when.
pub data Stamp { person_id: Text, at: Moment }

pub data Closing {
  drawer: DrawerName,
  cashier_id: Text,
  started: Stamp,
  change_wanted: ChangeAmount,
}
