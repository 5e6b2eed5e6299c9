import ./game { Seed }

fn setup_with(seed: Seed) -> Setup { Setup { rooms: 100, rounds: 4, compensation: 200, seed } }

test "a seed repeats its crowd, and another seed or round has a different one" {
  crowd = for_round(setup_with(1), 3, 1)
  expect crowd == for_round(setup_with(1), 3, 1)
  expect crowd != for_round(setup_with(2), 3, 1) and crowd != for_round(setup_with(1), 3, 2)
}

type Few = Int where 1 <= it <= 5

test "every round has travelers, who each know every hotel and cancel only after booking" (
  seed: Seed,
  rooms: Few,
  hotels: Few,
  a: Round,
  b: Round,
) {
  (round, rounds) = (min(a, b), max(a, b))
  crowd = for_round(Setup { rooms, rounds, compensation: 0, seed }, hotels, round)
  expect not crowd.is_empty()
  for traveler in crowd {
    expect traveler.likings.map(liking => liking.hotel).sorted() == List.filled_by(hotels, i => i)
    if traveler.cancels_in is some(cancels) { expect round <= cancels <= rounds }
  }
}

test "Saturday is busiest, long stays come late, and some travelers cancel" {
  setup = setup_with(each(1..4))
  (first, last) = (for_round(setup, 5, 1), for_round(setup, 5, 4))
  everyone = first + last

  wanted = List.filled_by(night_count, night => everyone.count(it => it.stay.covers(night)))
  expect wanted.max() == wanted[5] and wanted[5] > 2 * wanted[0]
  expect last.count(it => it.stay.nights >= 4) > 2 * first.count(it => it.stay.nights >= 4)
  expect 10 <= 100 * everyone.count(it => it.cancels_in is not none) / everyone.size <= 22
}

test "no hotel is liked more, or wins more ties, because of its position" {
  crowd = for_round(Setup { ..setup_with(each(1..4)), rooms: 200, rounds: 1 }, 4, 1)
  for hotel in 0..4 {
    favorites = crowd.count(it => it.likings.max_by(liking => liking.premium)?.hotel == hotel)
    firsts = crowd.count(it => it.likings[0].hotel == hotel)
    expect 22 <= 100 * favorites / crowd.size <= 27 and 22 <= 100 * firsts / crowd.size <= 27
  }
}
