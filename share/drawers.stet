// Which drawer a name stands for.
import unicode

// Two names are one drawer's just when they have the same key.
pub fn drawer_key(name: Str) -> Text { unicode.name_key(name) }
