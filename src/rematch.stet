// A rematch, as an edit of the saved data. It's an ordinary game, with no link to the finished one.
import server/private_rows { Private }
import server/saved_state { Tx }
import ./access
import ./game { Game, Refusal, Seed, Setup }
import ./state { State, admin_role }

// Saves a rematch of the game `id` under `new_id`.
pub fn add(edit state: State, tx: Tx, id: Str, new_id: Str, code: Str, seed: Seed) {
  claim succeeds
    == ((old state).saved_game(id) is some(was)
      and was.trainer == tx.user_id
      and was.stage is :finished
      and (tx.role >= admin_role or (old state).appointments.row(tx.user_id) is not none))

  // It's in the lobby, with the same setup but for the seed, and the remaining hotels in order.
  claim if succeeds {
    (old state).saved_game(id) is some(was)
      and state.saved_game(new_id) is some(now)
      and now == Game {
        ..was,
        code,
        setup: Setup { ..was.setup, seed },
        stage: :lobby,
        hotels: now.hotels,
      }
      and now.hotels == was.hotels.filter(
        it => it.manager is some(player) and tx.members.get(player) is not none
      )
  }

  // It adds one game, and touches no other game, and no plan or closing.
  claim if succeeds { (old state).games.row(new_id) is none }
  claim state.games.differs_only_at((old state).games, new_id)
  claim identical(state, State { ..old state, games: state.games })

  viewer = access.writer_for(state, tx, id)
  viewer.require_trainer()
  Game { title, trainer, setup, stage, .. } = viewer.game
  if stage is not :finished { fail Refusal.not_finished.to_error() }
  access.require_appointed(state, tx)

  // The store's rule looks for the finished game in this index, which a proof can't see into.
  if not state.games_run_by(trainer).has(id) { panic("a game is indexed under its trainer") }

  // For a moment after an account is deleted, its oldest hotels may still name it as their manager.
  hotels = viewer.game.hotels.filter(
    hotel => hotel.manager is some(player) and tx.members.get(player) is not none
  )

  game = Game { title, trainer, code, setup: Setup { ..setup, seed }, hotels }
  state.games.insert(new_id, Private(new_id, game))
}
