// Hotels' names and games' titles: which are allowed, which clash, and what order they go in.
import unicode

pub type Name = Text where is_name(it), "must be 1 to 80 printable characters, and not blank"

// A name that someone chooses. `Name` can't ask this much, or some saved games couldn't be read.
pub type NewName = Name where not visible_part(it).is_empty(), "must have a visible character"

fn is_name(text: Str) -> Bool {
  text.char_count() <= 80
    and not unicode.trim(text).is_empty()
    and not text.char_list().any(char => char.is_unsafe_to_print())
}

fn shows_nothing(char: Char) -> Bool {
  // Unicode lists these neither as spaces nor as ignorable.
  match char {
    '\u{2800}' | '\u{13441}' | '\u{13442}' => true  // the Braille and Egyptian blanks
    '\u{16fe4}' | '\u{1d159}' => true  // the Khitan filler, and music's null notehead
    '\u{fff9}'..='\u{fffb}' | '\u{13430}'..='\u{1343f}' => true  // controls for layout
    else => char.is_space() or unicode.is_default_ignorable(char)
  }
}

fn visible_part(text: Str) -> Text { unicode.split_where(text, shows_nothing).join("") }

// Whether two names differ only in case, spacing or invisible characters.
fn read_the_same(a: Str, b: Str) -> Bool {
  unicode.name_key(visible_part(a)) == unicode.name_key(visible_part(b))
}

// A game's hotels are in order of this. A hotel's position decides who likes it, so changing this
// would change what a seed gives, and would leave saved games out of order.
pub fn position_key(name: Str) -> Text { unicode.name_key(name) }

// Whether two names can't be in one game. They may tie for a position and yet not read the same,
// since dropping a space can put an accent on a different letter in each.
pub fn clash(a: Str, b: Str) -> Bool { position_key(a) == position_key(b) or read_the_same(a, b) }
