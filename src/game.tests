import random

pub fn game_with(names: [Text]) -> Game {
  setup = Setup { rooms: 2, rounds: 2, compensation: 200, seed: 1 }
  var game = Game { title: "May", trainer: "tess", code: "CODE", setup }
  for name in names { game.join("manager of {name}", name) }
  game
}

test "the order of joining leaves no trace" {
  expect game_with(["birch", "Alder", "Cedar"]) == game_with(["Cedar", "birch", "Alder"])
}

test "any order of joining gives the same game" (seed: Seed) {
  var names: List<Text> = ["Alder", "birch", "Birch Inn", "Cedar", "Édouard", "7 Seas"]
  var rng = random.new(seed)
  first = game_with(names)
  rng.shuffle(edit names)
  expect game_with(names) == first
}

test "a town holds 20 hotels" {
  expect game_with(List.filled_by(20, i => "Hotel {i}")).hotels.size == 20
  expect game_with(List.filled_by(21, i => "Hotel {i}")) fails :town_is_full
}
