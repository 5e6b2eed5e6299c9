// The festival week, whose nights are all that the hotels sell.

pub const night_count = 7

// Monday is 0.
pub type Night = Int where 0 <= it < night_count

pub type Length = Int where 1 <= it <= night_count

pub data Stay { arrival: Night, nights: Length } where arrival + nights <= night_count

pub fn Stay.departure(self) -> Int { @arrival + @nights }

pub fn Stay.covers(self, night: Int) -> Bool { @arrival <= night < @departure() }
