// Which drawer a name stands for.
import unicode

// Two names are one drawer's just when they have the same key. Case doesn't count, nor do spaces at
// the ends, and any other run of spaces counts as one.
pub fn drawer_key(name: Str) -> Text { unicode.words(unicode.name_key(name)).join(" ") }
