// A game: who runs it, who plays in it, and how far it has got.
import error
import unicode
import ./money { Compensation }
import ./names { Name, NewName, position_key }

pub type Rooms = Int where 1 <= it <= 200

// A round's number, or a game's count of rounds.
pub type Round = Int where 1 <= it <= 20

// A seed has at most 15 digits, so that any JSON reader keeps it exact.
pub const seed_count = 1_000_000_000_000_000
pub type Seed = Int where 0 <= it < seed_count

// What the trainer chooses when they make a game. Every hotel has the same number of rooms.
pub data Setup { rooms: Rooms, rounds: Round, compensation: Compensation, seed: Seed }

// A hotel has no manager once its player has deleted their account.
pub data Hotel { name: Name, manager: Text? }

pub type Stage = lobby | open(Round) | finished

pub data Game {
  title: Name,
  trainer: Text,
  code: Text,  // Whoever knows this can open a hotel, until the game starts.
  setup: Setup,
  stage: Stage = :lobby,
  // These are in order of name, so that it doesn't matter who joined first. Once the game has
  // started, a hotel's position here identifies it.
  hotels: List<Hotel> = [],
}

const min_hotels = 2
pub const max_hotels = 20

// Why the game doesn't allow something just now. A client gets the case's name as a code.
pub table Refusal | message: Literal {
  already_started | "the game has already started"
  round_not_open  | "that round isn't open"
  not_finished    | "the game hasn't finished"
  too_few_hotels  | "a game needs at least two hotels"
  town_is_full    | "a game has at most 20 hotels"
  name_taken      | "another hotel has that name"
  already_playing | "you already have a hotel in this game"
  is_trainer      | "a trainer can't play in their own game"
}

pub fn Refusal.to_error(self) -> error.Error { error.conflict("{@message}", code: "{self}") }

// Returns the position of the member's hotel.
pub fn Game.hotel_of(self, member: Str) -> Size? {
  @hotels.find_where(hotel => hotel.is_managed_by(member))
}

pub fn Hotel.is_managed_by(self, member: Str) -> Bool { @manager is some(id) and id == member }

pub fn Game.has_member(self, member: Str) -> Bool {
  claim result
    == (member == @trainer or any hotel in @hotels { hotel.manager is some(id) and id == member })

  member == @trainer or @hotel_of(member) is not none
}

// This is the order that saved games are in. It doesn't call `position_key`, so that a change to
// that would break the proof.
spec fn is_in_order(hotels: [Hotel]) -> Bool {
  every later, hotel in hotels {
    every earlier in 0..later {
      unicode.name_key(hotels[earlier].name) < unicode.name_key(hotel.name)
    }
  }
}

// The hotels whose names come before `key` are the first ones.
proof fn earlier_names_are_first(hotels: [Hotel], key: Text) {
  spec count = hotels.count(hotel => unicode.name_key(hotel.name) < key)

  claim if is_in_order(hotels) {
    every at, hotel in hotels { (unicode.name_key(hotel.name) < key) == (at < count) }
  }

  if not hotels.is_empty() { earlier_names_are_first(hotels[..hotels.size - 1], key) }
}

pub fn Game.join(edit self, member: Str, take name: NewName) {
  claim self == Game { ..old self, hotels: @hotels }
  claim if succeeds { member != @trainer and @stage is :lobby }
  claim @hotels.filter(it => not it.is_managed_by(member))
    == (old @hotels).filter(it => not it.is_managed_by(member))

  // No two hotels tie for a position, so their names alone decide the order.
  claim if is_in_order(old @hotels) { is_in_order(@hotels) }

  if member == @trainer { fail Refusal.is_trainer }  // They know the seed.
  if @hotel_of(member) is not none { fail Refusal.already_playing }
  if @stage is not :lobby { fail Refusal.already_started }
  if @hotels.size >= max_hotels { fail Refusal.town_is_full }
  if @hotels.any(hotel => names.clash(hotel.name, name)) { fail Refusal.name_taken }

  key = position_key(name)
  at = @hotels.count(hotel => position_key(hotel.name) < key)
  proof earlier_names_are_first(@hotels, key)
  @hotels.insert(at, Hotel { name, manager: member })
}

// Proves that any two players make the same game whichever joins first, or else the second is
// refused either way. Nothing calls it.
pub fn order_of_joining_changes_nothing(
  empty: Game,
  ann: Str,
  anns: NewName,
  bo: Str,
  bos: NewName,
) -> Bool {
  claim result

  not empty.hotels.is_empty()
    or empty.joined_by(ann, anns)?.joined_by(bo, bos)
      == empty.joined_by(bo, bos)?.joined_by(ann, anns)
}

fn Game.joined_by(self, member: Str, name: NewName) -> Game? {
  var game = self
  game.join(member, name) catch _ { return none }
  game
}

// After the start, the member's hotel stays in town, so that its guests keep their bookings.
pub fn Game.leave(edit self, member: Str) {
  claim if member != @trainer { @is_left_by(old self, member) }

  @hotels = if @stage is :lobby {
    @hotels.filter(hotel => not hotel.is_managed_by(member))
  } else {
    @hotels.map(hotel => if hotel.is_managed_by(member) {
      Hotel { ..hotel, manager: none }
    } else {
      hotel
    })
  }
}

// This is the game `was`, with the member's hotel closed or, after the start, left with no manager.
pub spec fn Game.is_left_by(self, was: Game, member: Str) -> Bool {
  self == Game { ..was, hotels: @hotels }
    and not @has_member(member)
    and @hotels
      == if was.stage is :lobby {
        was.hotels.filter(hotel => not hotel.is_managed_by(member))
      } else {
        was.hotels.map(hotel => if hotel.is_managed_by(member) {
          Hotel { ..hotel, manager: none }
        } else {
          hotel
        })
      }
}

pub fn Game.start(edit self) {
  if @stage is not :lobby { fail Refusal.already_started }
  if @hotels.size < min_hotels { fail Refusal.too_few_hotels }
  @stage = :open(1)
}

pub fn Game.require_open(self, round: Round) {
  if @stage != :open(round) { fail Refusal.round_not_open }
}

pub fn Game.closed_rounds(self) -> Size {
  match @stage {
    :lobby => 0
    :open(round) => round - 1
    :finished => @setup.rounds
  }
}

// Returns none once the game has finished.
pub fn Game.next_stage(self) -> Stage? {
  // A game starts with no round closed, gains one at each closing, and finishes after its last.
  claim (result is none) == (@stage is :finished)
  claim if @closed_rounds() < @setup.rounds and result is some(stage) {
    closed = Game { ..self, stage }.closed_rounds()
    closed == (if @stage is :open(round) { round } else { 0 })
      and (stage is :finished) == (closed == @setup.rounds)
  }

  match @stage {
    :lobby => :open(1)
    :open(round) => if round < @setup.rounds { :open(round + 1) } else { :finished }
    :finished => none
  }
}
