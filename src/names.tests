import sim
import ./game { Seed, game_with }

// Unicode files these as symbols, letters or marks, but its charts draw nothing for them.
const blanks = [
  '\u{2800}',   // BRAILLE PATTERN BLANK
  '\u{13441}',  // EGYPTIAN HIEROGLYPH FULL BLANK
  '\u{13442}',  // EGYPTIAN HIEROGLYPH HALF BLANK
  '\u{16fe4}',  // KHITAN SMALL SCRIPT FILLER
  '\u{1d159}',  // MUSICAL SYMBOL NULL NOTEHEAD
]

fn chars_with(property: Str) -> List<Char> {
  ranges = unicode.property_ranges(property) else panic("no such property")
  var chars = List<Char>()
  for range in ranges.chunks(2) {
    for code in range[0]..=range[1] { chars.push(Char.of(u32(code)) else panic("not a character")) }
  }

  chars
}

// Each kind of character that a name may have, and that shows nothing. The only format characters
// that do show are the signs that span a number.
fn kinds_of_gap() -> List<List<Char>> {
  signs = chars_with("Prepended_Concatenation_Mark")
  kinds: List<List<Char>> = [
    chars_with("White_Space"),
    chars_with("Default_Ignorable_Code_Point"),
    chars_with("Format").filter(char => not signs.has(char)),
    copy blanks,
  ]

  kinds.map(chars => chars.filter(char => not char.is_unsafe_to_print()))
}

const gaps = kinds_of_gap()

// Draws up to two characters that show nothing.
fn draw_gap() -> Text {
  var gap = ""
  for _ in 0..Sim.below(3) { gap.push_char(sim.one_of(gaps[Sim.below(gaps.size)])) }
  gap
}

// Writes these letters in any case, with gaps anywhere.
fn draw_spelling(letters: Str) -> Text {
  var name = draw_gap()
  for letter in letters.chars {
    name.push_char(sim.one_of([letter, unicode.upper_char(letter)]))
    name.add(draw_gap())
  }

  name
}

test "two hotels' names clash just when they have the same letters" (_seed: Seed) {
  words = ["alder", "alders", "alder2", "élder", "ольха", "赤楊"]
  (first, second) = (sim.one_of(words), sim.one_of(words))
  var game = game_with([draw_spelling(first)])
  expect game.join("bo", draw_spelling(first)) fails :name_taken
  if second != first { game.join("bo", draw_spelling(second)) }
}

test "a name has to show something" (_seed: Seed) {
  expect NewName.of(draw_spelling("")) is none and NewName.of(draw_spelling("a")) is not none
}

test "no character that shows nothing is a name, or makes a name different" {
  var game = game_with(["Alder"])
  for gap in gaps.flat_map(chars => chars) {
    expect NewName.of("{gap}") is none
    expect game.join("bo", "Al{gap}der") fails :name_taken
  }
}

test "Braille dots, signs that span a number and look-alike letters do make a name different" {
  for char in chars_with("Prepended_Concatenation_Mark") + chars_with("Braille")[1..] {
    expect game_with(["Alder", "Alder{char}", "{char}"]).hotels.size == 3
  }

  expect game_with(["Birch", "\u{392}irch"]).hotels.size == 2
}

// A hotel's position decides who likes it, so a seed only repeats a game if these stay as they are.
test "a blank name can still be read from a saved game, and blanks keep their place in the order" {
  expect blanks.all(blank => Name.of("{blank}") is not none)
  expect game_with(["\u{2800}Alder", "Birch"]).hotels.map(it => it.name)
    == ["Birch", "\u{2800}Alder"]
}
