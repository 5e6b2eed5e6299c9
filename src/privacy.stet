// Proves that replies don't depend on what their caller mustn't know. Each proof makes a reply,
// changes one secret in the saved data, and makes the reply again. Nothing calls this code.
import error
import server/http { SignedIn }
import server/private_rows { Private }
import ./game { Game, Round, Seed }
import ./plan { Plan }
import ./replies { GameList, GameView, PageSize }
import ./report { Report }
import ./results { Results }
import ./state { State }

// Every GET route that reads the saved data, with its inputs. Add a case for each new one.
pub type Get =
  | games(from: Text, limit: PageSize)
  | one_game(id: Text)
  | own_plan(id: Text, round: Round)
  | round_results(id: Text, round: Round)
  | final_report(id: Text)

type Reply =
  | games(GameList)
  | game(GameView)
  | plan(Plan)
  | results(Results)
  | report(Report)
  | refused(error.Error)

fn reply_to(state: State, caller: SignedIn<Text>, get: Get) -> Reply {
  {
    match get {
      :games(from, limit) => :games(replies.games(state, caller, from, limit))
      :one_game(id) => :game(replies.one_game(state, caller, id))
      :own_plan(id, round) => :plan(replies.own_plan(state, caller, id, round))
      :round_results(id, round) => :results(replies.round_results(state, caller, id, round))
      :final_report(id) => :report(replies.final_report(state, caller, id))
    }
  } catch refusal {
    :refused(refusal)
  }
}

// Sealing, revising or withdrawing a plan changes no reply to anyone else. The one exception is
// that the trainer sees whether there is a plan, though not what's in it.
pub fn plan_changes_no_reply(
  edit state: State,
  caller: SignedIn<Text>,
  get: Get,
  id: Str,
  round: Round,
  rival: Str,
  other: Plan?,
) -> ProofOnly<Bool> fails nothing {
  claim result

  if caller.id == rival { return proof_only(true) }
  spec is_trainer = state.saved_game(id) is some(game) and game.trainer == caller.id
  is_revision = state.plans.has((id, round, rival)) and other is not none

  before = reply_to(state, caller, get)
  if other is some(plan) {
    state.plans.put((id, round, rival), Private(rival, plan))
  } else {
    state.plans.remove((id, round, rival))
  }

  after = reply_to(state, caller, get)
  proof_only(identical(before, after) or (is_trainer and not is_revision))
}

// A game's seed and its code change no reply to anyone but its trainer. The closings stay as they
// are here, since players are meant to see what the crowds have done so far.
//
// A proof can't follow an index into a table that has changed, so this leaves out the list of
// games. That's made of `one_game`'s replies, as `replies.games` claims.
pub fn seed_changes_no_reply(
  edit state: State,
  caller: SignedIn<Text>,
  get: Get,
  id: Str,
  take game: Game,
  other_seed: Seed,
  other_code: Str,
) -> ProofOnly<Bool> fails nothing {
  claim result

  if caller.id == game.trainer or get is :games(_, _) { return proof_only(true) }

  var other = copy game
  other.setup.seed = other_seed
  other.code = other_code
  state.put_game(id, game)
  before = reply_to(state, caller, get)
  state.put_game(id, other)
  after = reply_to(state, caller, get)
  prove identical(before, after) by { cases get }
  proof_only(identical(before, after))
}
