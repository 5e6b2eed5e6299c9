// Amounts of the game's money, which are exact to the cent.

pub type Money = Decimal(2)

// What a hotel may ask for one night.
pub type Rate = Money where 0.01 <= it <= 100_000

// What a hotel pays a guest whom it turns away, for each night that they had booked.
pub type Compensation = Money where 0 <= it <= 100_000
