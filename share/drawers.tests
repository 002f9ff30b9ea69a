// Everything that Unicode calls white space.
const spaces = "\t\n\u{b}\u{c}\r \u{85}\u{a0}\u{1680}\u{2000}\u{2001}\u{2002}\u{2003}\u{2004}\u{2005}\u{2006}\u{2007}\u{2008}\u{2009}\u{200a}\u{2028}\u{2029}\u{202f}\u{205f}\u{3000}"

type Word = lane | lane2 | two | twenty

table spelling(word: Word) -> Str {
  :lane   => "Lane"
  :lane2  => "Lane2"
  :two    => "2"
  :twenty => "20"
}

// A word, and the spaces that are typed after it.
data Typed { word: Word, is_upper: Bool, first_space: u8, more_spaces: List<u8> }

fn run_of(picks: [u8]) -> Text {
  var choices = List<Char>()
  for space in spaces.chars { choices.push(space) }
  picks.map(pick => "{choices[Int(pick) % choices.size]}").join("")
}

fn name_of(typed: [Typed]) -> Text {
  typed
    .map(it => {
      word: Text = if it.is_upper { spelling(it.word).upper_ascii() } else { spelling(it.word) }
      "{word}{run_of([it.first_space] + it.more_spaces)}"
    })
    .join("")
}

test "a name is the same drawer's however it's spaced" (indent: List<u8>, typed: List<Typed>) {
  plain = typed.map(it => spelling(it.word)).join(" ")
  expect drawer_key("{run_of(indent)}{name_of(typed)}") == drawer_key(plain)
}

test "names with other words are other drawers'" (one: List<Typed>, other: List<Typed>) {
  is_same = one.map(it => it.word) == other.map(it => it.word)
  expect (drawer_key(name_of(one)) == drawer_key(name_of(other))) == is_same
}
