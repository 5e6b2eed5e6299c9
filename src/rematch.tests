// These start from saved rows that a scene can't easily reach.
import server/members
import ./game { Hotel }
import ./state { database }

// Returns the hotels in a rematch of a finished game that has these.
fn hotels_in_rematch(tx: Tx, hotels: [Hotel]) -> List<Hotel> {
  setup = Setup { rooms: 2, rounds: 2, compensation: 200, seed: 1 }
  var state = State {}
  state.put_game("g", Game {
    title: "May",
    trainer: tx.user_id,
    code: "CODE",
    setup,
    stage: :finished,
    hotels,
  })

  add(edit state, tx, "g", "h", "OTHER", 2)
  access.writer_for(state, tx, "h").game.hotels
}

fn open_hotel(edit tx: Tx, player: Str, name: Str) -> Hotel {
  Hotel { name, manager: members.add_account(edit tx, player, members.no_password(), database).id }
}

test "a rematch leaves out a deleted player's hotel, even before they've been taken out of the game" {
  var tx = saved_state.fake_tx("admin", Moment.epoch(), admin_role)
  birch = open_hotel(edit tx, "bo", "Birch")
  expect hotels_in_rematch(tx, [Hotel { name: "Alder", manager: "deleted" }, birch]) == [birch]
}

test "a rematch keeps old names that a new hotel would be refused" {
  var tx = saved_state.fake_tx("admin", Moment.epoch(), admin_role)
  hotels = [
    open_hotel(edit tx, "ann", "Cedar Inn"),
    open_hotel(edit tx, "bo", "CedarInn"),
    open_hotel(edit tx, "cy", "\u{2800}"),
  ]

  expect hotels_in_rematch(tx, hotels) == hotels
}
