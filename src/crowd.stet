// The travelers who shop at each closing. They come from the game's seed and size alone, so nothing
// that a player does can change who comes or what they want.
import random { Rng }
import ./game { Round, Setup }
import ./money { Money }
import ./week { Day, Length, Stay, night_count }

// How much extra a traveler would pay to stay at one hotel.
pub data Liking { hotel: Size, premium: Money }

pub data Traveler {
  stay: Stay,
  budget: Money,          // for the whole stay
  likings: List<Liking>,  // one for each hotel, in a random order that settles ties
  cancels_in: Round?,     // the round at whose end they cancel, if they do
}

// A budget is for an ordinary night. `early` and `late` are the kind's percentage of the crowd at
// the start and the end of the game, so the guests who are worth most tend to come last.
table Kind | shortest: Length | longest: Length | low_budget: Int | high_budget: Int | early: Int
    | late: Int {
  day_tripper   | 1 | 1 | 80  | 240 | 65 | 15
  weekender     | 2 | 3 | 100 | 210 | 30 | 40
  festival_goer | 4 | 6 | 120 | 240 | 5  | 45
}

const travelers_per_room = 5  // over the whole game
const size_spread_percent = 15
const max_premium_percent = 35  // of the budget
const cancel_percent = 16

pub spec fn has_each_hotel_once(likings: [Liking], hotel_count: Int) -> Bool {
  every hotel: Size {
    likings.count(it => it.hotel == hotel) == Int(hotel < hotel_count)
  }
}

pub fn for_round(setup: Setup, hotel_count: Size, round: Round) -> List<Traveler> {
  claim if hotel_count > 0 { not result.is_empty() }
  claim every traveler in result { has_each_hotel_once(traveler.likings, hotel_count) }

  // Nobody cancels before they book, or after the game.
  claim every traveler in result {
    if round <= setup.rounds and traveler.cancels_in is some(last) { round <= last <= setup.rounds }
  }

  var rng = random.stream(setup.seed, round), crowd = List<Traveler>()
  for _ in 0..draw_size(edit rng, setup, hotel_count) {
    kind = draw_kind(edit rng, round, setup.rounds)
    stay = draw_stay(edit rng, kind)
    budget = draw_budget(edit rng, kind, stay)
    likings = draw_likings(edit rng, hotel_count, budget)
    cancels_in = draw_cancellation(edit rng, round, setup.rounds)
    crowd.push(Traveler { stay, budget, likings, cancels_in })
  }

  crowd
}

fn draw_size(edit rng: Rng, setup: Setup, hotel_count: Size) -> Int {
  percent = rng.between(100 - size_spread_percent, 100 + size_spread_percent)
  (travelers_per_room * setup.rooms * hotel_count * percent).ceil_div(100 * setup.rounds)
}

fn draw_kind(edit rng: Rng, round: Round, rounds: Round) -> Kind {
  progress = (F64(round) - 0.5) / F64(rounds)
  weights = Kind.all.map(kind => F64(kind.early) + F64(kind.late - kind.early) * progress)
  Kind.all[rng.weighted(weights) else panic("every kind has a weight")]
}

// A traveler comes for one night's event, and stays some nights around it.
fn draw_stay(edit rng: Rng, kind: Kind) -> Stay {
  event = rng.weighted(Day.all.map(day => F64(day.draw))) else panic("every day has a draw")
  nights = rng.between(kind.shortest, kind.longest)
  arrival = rng.between(max(0, event - nights + 1), min(event, night_count - nights))
  Stay { arrival, nights }
}

fn draw_budget(edit rng: Rng, kind: Kind, stay: Stay) -> Money {
  nightly = rng.between(kind.low_budget, kind.high_budget)
  percent = Day.all[stay.arrival..stay.departure()].sum(day => day.appeal)
  Money.units(nightly * percent)  // A percentage of whole units is a number of cents.
}

fn draw_likings(edit rng: Rng, hotel_count: Size, budget: Money) -> List<Liking> {
  claim has_each_hotel_once(result, hotel_count)

  var likings = List<Liking>()
  for hotel in 0..hotel_count {
    invariant has_each_hotel_once(likings, hotel)

    premium = Money.units(rng.between(0, budget.units * max_premium_percent / 100))
    likings.push(Liking { hotel, premium })
  }

  rng.shuffle(edit likings)
  likings
}

// At least half of those who cancel do it at the last closing, when the room can't be sold again.
// That's what makes overbooking worth its risk.
fn draw_cancellation(edit rng: Rng, round: Round, rounds: Round) -> Round? {
  if rng.below(100) >= cancel_percent { return none }
  if rng.below(2) == 0 { rounds } else { rng.between(round, rounds) }
}
