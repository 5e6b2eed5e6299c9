import random
import sim

fn game_with(names: [Text]) -> Game {
  setup = Setup { rooms: 2, rounds: 2, compensation: 200, seed: 1 }
  var game = Game { title: "May", trainer: "tess", code: "CODE", setup }
  for name in names { game.join("manager of {name}", name) }
  game
}

test "the order of joining leaves no trace" {
  expect game_with(["birch", "Alder", "Cedar"]) == game_with(["Cedar", "birch", "Alder"])
}

test "any order of joining gives the same game" (seed: Seed) {
  var names: List<Text> = ["Alder", "birch", "Birch Inn", "Cedar", "Édouard", "7 Seas"]
  var rng = random.new(seed)
  first = game_with(names)
  rng.shuffle(edit names)
  expect game_with(names) == first
}

test "a town holds 20 hotels" {
  expect game_with(List.filled_by(20, i => "Hotel {i}")).hotels.size == 20
  expect game_with(List.filled_by(21, i => "Hotel {i}")) fails :town_is_full
}

// Draws up to two characters that Unicode lists as spaces or as invisible, and that a name may
// have.
fn draw_gap() -> Text {
  var gap = ""
  for _ in 0..Sim.below(3) {
    property = sim.one_of(["White_Space", "Default_Ignorable_Code_Point"])
    ranges = unicode.property_ranges(property) else panic("no such property")
    at = 2 * Sim.below(ranges.size / 2)
    code = ranges[at] + Sim.below(ranges[at + 1] - ranges[at] + 1)
    char = Char.of(u32(code)) else panic("not a character")
    if not char.is_unsafe_to_print() { gap.push_char(char) }
  }

  gap
}

// Writes these letters in any case, with gaps anywhere.
fn draw_spelling(letters: Str) -> Text {
  var name = draw_gap()
  for letter in letters.chars {
    name.push_char(sim.one_of([letter, unicode.upper_char(letter)]))
    name.add(draw_gap())
  }

  name
}

test "two hotels' names clash just when they have the same letters" (_seed: Seed) {
  words = ["alder", "alders", "alder2", "élder", "ольха", "赤楊"]
  (first, second) = (sim.one_of(words), sim.one_of(words))
  var game = game_with([draw_spelling(first)])
  expect game.join("bo", draw_spelling(first)) fails :name_taken
  if second != first { game.join("bo", draw_spelling(second)) }
}

test "a name has to show something" (_seed: Seed) {
  expect NewName.of(draw_spelling("")) is none and NewName.of(draw_spelling("a")) is not none
}
