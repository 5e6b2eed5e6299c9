const real = Plan { prices: [10, 20, 30, 40, 50, 60, 70], min_stays: [2; 7], overbook: [3; 7] }

const hotels = ["Alder", "Birch"].map(name => Hotel { name, manager: none })

test "a change sets only the values that it gives, on its nights and in its rounds" {
  change = Change { price: 99.50, overbook: 0, nights: [:sunday, :monday, :sunday], rounds: [2, 2] }
  expect applied([change], 2, real) == Plan {
    prices: [99.50, 20, 30, 40, 50, 60, 99.50],
    min_stays: real.min_stays,
    overbook: [0, 3, 3, 3, 3, 3, 0],
  }

  expect applied([change], each(1, 3), real) == real
}

test "a change that names no night or round is for all of them" {
  expect applied([Change { min_stay: 7 }], each(1, 20), real) == Plan { ..real, min_stays: [7; 7] }
}

test "the later change wins, but only where both set the same value" {
  first = Change { price: 1, min_stay: 1 }
  later = Change { price: 2, nights: [:saturday] }
  expect applied([first, later], 1, real)
    == Plan { ..real, prices: [1, 1, 1, 1, 1, 2, 1], min_stays: [1; 7] }
  expect applied([later, first], 1, real) == applied([first], 1, real)
}

test "a change is for the hotel that it names, or else the caller's own" {
  (own, alder) = (Change { price: 1 }, Change { price: 2, hotel: "Alder" })
  expect by_hotel([own, alder], hotels, 5, 2, 1) == [[alder], [own]]
  expect by_hotel([own, alder, own], hotels, 5, 2, 0) == [[own, alder, own], []]
  expect by_hotel([alder], hotels, 5, 2, none) == [[alder], []]
  expect by_hotel([own], hotels, 5, 2, none) fails error.Error { status: 400, .. }
}

test "a change can't name a hotel or a round that the game doesn't have" {
  change = each(
    Change { price: 1, hotel: "alder" },
    Change { price: 1, hotel: "Alder " },
    Change { price: 1, hotel: "" },
    Change { price: 1, rounds: [2, 3, 1] },
  )

  expect by_hotel([change], hotels, 5, 2, 0) fails error.Error { status: 400, .. }
}

test "a change can overbook by the hotel's rooms, and no more" {
  (most, too_many) = (Change { overbook: 5 }, Change { overbook: each(6, 201, Int.max_value()) })
  expect by_hotel([most], hotels, 5, 2, 0) == [[most], []]
  expect by_hotel([too_many, most], hotels, 5, 2, 0) fails error.Error { status: 400, .. }
}
