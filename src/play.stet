// The two moves of a round, as edits of the saved data: a player seals a plan, and the trainer
// closes the round.
import server/private_rows { Private }
import server/saved_state { Tx }
import ./access
import ./closing { Closing }
import ./game { Game, Round }
import ./plan { Plan, house_plan, require_within_rooms }
import ./state { State }

pub fn seal(edit state: State, tx: Tx, id: Str, round: Round, plan: Plan) {
  // Any player may seal for as long as the round is open, whatever anyone has sealed before, so
  // long as they overbook by no more than their rooms.
  claim succeeds
    == ((old state).saved_game(id) is some(game)
      and game.stage == :open(round)
      and any hotel in game.hotels { hotel.manager is some(player) and player == tx.user_id }
      and every count in plan.overbook { count <= game.setup.rooms })

  // It replaces that player's plan for that round, and leaves no other trace.
  claim if succeeds { state.saved_plan(id, round, tx.user_id) == plan }
  claim state.plans.differs_only_at((old state).plans, (id, round, tx.user_id))
  claim identical(state, State { ..old state, plans: state.plans })

  viewer = access.writer_for(state, tx, id)
  viewer.require_player()
  viewer.game.require_open(round) catch refusal { fail refusal.to_error() }
  for count in plan.overbook { require_within_rooms(count, viewer.game.setup.rooms) }
  state.plans.put((id, round, tx.user_id), Private(tx.user_id, plan))
}

pub fn close(edit state: State, tx: Tx, id: Str, round: Round) {
  claim succeeds
    == ((old state).saved_game(id) is some(game)
      and game.stage == :open(round)
      and game.trainer == tx.user_id)

  claim if succeeds {
    (old state).saved_game(id) is some(game)
      and game.next_stage() is some(stage)
      and state.saved_game(id) == Game { ..game, stage }
  }

  claim identical(state.plans, (old state).plans)
  claim state.closings.differs_only_at((old state).closings, (id, round))
  claim state.games.differs_only_at((old state).games, id)

  claim if succeeds {
    (old state).saved_game(id) is some(game)
      and state.saved_closing(id, round) is some(saved)
      and saved.plans.size == game.hotels.size
      and every at, hotel in game.hotels {
        if hotel.manager is some(player)
            and (old state).plans.row((id, round, player)) is not none {
          (old state).saved_plan(id, round, player) == saved.plans[at]
        } else if round == 1 {
          saved.plans[at] == house_plan
        } else {
          (old state).saved_closing(id, round - 1) is some(previous)
            and at < previous.plans.size
            and saved.plans[at] == previous.plans[at]
        }
      }
  }

  // What's saved is the closing of this game's earlier rounds, with each hotel's last plan.
  claim if succeeds {
    (old state).saved_game(id) is some(game)
      and state.saved_closing(id, round) is some(saved)
      and any earlier: List<Closing> {
        any sealed: List<Plan?> {
          (old state).are_closings(earlier, id, round - 1)
            and (old state).are_sealed(sealed, id, game, round)
            and closing.close(game.setup, round, earlier, sealed) == saved
        }
      }
  }

  viewer = access.writer_for(state, tx, id)
  viewer.require_trainer()
  game = viewer.game
  game.require_open(round) catch refusal { fail refusal.to_error() }

  sealed = access.open_plans(state, viewer, round)
  earlier = access.closings(state, viewer)
  prove if round > 1 { state.saved_closing(id, round - 1) == earlier[round - 2] }
  closed = closing.close(game.setup, round, earlier, sealed)
  state.closings.insert((id, round), Private(id, closed))
  stage = game.next_stage() else panic("an open round has a stage after it")
  state.put_game(id, Game { ..game, stage })
}
