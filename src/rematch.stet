// A rematch, as an edit of the saved data. It's an ordinary game, with no link to the finished one.
import server/private_rows { Private }
import server/saved_state { Tx }
import ./access
import ./game { Game, Refusal, Seed, Setup }
import ./state { State }

// Saves a rematch of the game `id` under `new_id`.
pub fn add(edit state: State, tx: Tx, id: Str, new_id: Str, code: Str, seed: Seed) {
  viewer = access.writer_for(state, tx, id)
  viewer.require_trainer()
  Game { title, trainer, setup, stage, .. } = viewer.game
  if stage is not :finished { fail Refusal.not_finished.to_error() }
  access.require_appointed(state, tx)

  // For a moment after an account is deleted, its oldest hotels may still name it as their manager.
  hotels = viewer.game.hotels.filter(
    hotel => hotel.manager is some(player) and tx.members.get(player) is not none
  )

  game = Game { title, trainer, code, setup: Setup { ..setup, seed }, hotels }
  state.games.insert(new_id, Private(new_id, game))
}
