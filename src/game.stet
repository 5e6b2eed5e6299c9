// A game: who runs it, and what they chose for it.
import unicode
import ./money { Compensation }

pub type Rooms = Int where 1 <= it <= 200

// A round's number, or a game's count of rounds.
pub type Round = Int where 1 <= it <= 20

// A seed has at most 15 digits, so that any JSON reader keeps it exact.
pub const seed_count = 1_000_000_000_000_000
pub type Seed = Int where 0 <= it < seed_count

pub type Name = Text where is_name(it), "must be 1 to 80 printable characters, and not blank"

fn is_name(text: Str) -> Bool {
  text.char_count() <= 80
    and not unicode.trim(text).is_empty()
    and not text.char_list().any(char => char.is_unsafe_to_print())
}

// What the trainer chooses when they make a game. Every hotel has the same number of rooms.
pub data Setup { rooms: Rooms, rounds: Round, compensation: Compensation, seed: Seed }

pub data Game { title: Name, trainer: Text, setup: Setup }

pub fn Game.has_member(self, member: Str) -> Bool { member == @trainer }
