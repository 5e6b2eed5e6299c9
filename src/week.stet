// The festival week, whose nights are all that the hotels sell.

pub const night_count = 7

// `draw` is the percentage of travelers who come for that night's event, and `appeal` is what
// they'll pay for the night, as a percentage of an ordinary one.
pub table Day | event: Str         | draw: Int | appeal: Int {
  monday      | "Opening parade"   | 10        | 90
  tuesday     | "Workshops"        | 7         | 80
  wednesday   | "Film night"       | 8         | 90
  thursday    | "Food market"      | 10        | 100
  friday      | "Fireworks"        | 17        | 125
  saturday    | "Headline concert" | 38        | 170
  sunday      | "Farewell picnic"  | 10        | 90
}

// A position in `Day.all`.
pub type Night = Int where 0 <= it < night_count

pub type Length = Int where 1 <= it <= night_count

pub data Stay { arrival: Night, nights: Length } where arrival + nights <= night_count

pub fn Stay.departure(self) -> Int { @arrival + @nights }

pub fn Stay.covers(self, night: Int) -> Bool { @arrival <= night < @departure() }
