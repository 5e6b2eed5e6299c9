// Proves that replies don't depend on what their caller mustn't know. Each proof makes a reply,
// changes one secret in the saved data, and makes the reply again. Nothing calls this code.
import error
import server/http { Later, SignedIn }
import server/private_rows { Private }
import ./changes { Changes }
import ./closing { Closing }
import ./game { Game, Refusal, Round, Seed }
import ./lost { Loss }
import ./plan { Plan }
import ./replay { Replay }
import ./replies { GameList, GameView, PageSize }
import ./report { Report }
import ./results { Results }
import ./state { Appointment, State }

// Every GET route that reads the saved data, with its inputs. Add a case for each new one. A replay
// has its own proofs, at the end of this file.
pub type Get =
  | games(from: Text, limit: PageSize)
  | one_game(id: Text)
  | own_plan(id: Text, round: Round)
  | round_results(id: Text, round: Round)
  | final_report(id: Text)

type Reply =
  | games(GameList)
  | game(GameView)
  | plan(Plan)
  | results(Results)
  | report(Report)
  | refused(error.Error)

fn reply_to(state: State, caller: SignedIn<Text>, get: Get) -> Reply {
  {
    match get {
      :games(from, limit) => :games(replies.games(state, caller, from, limit))
      :one_game(id) => :game(replies.one_game(state, caller, id))
      :own_plan(id, round) => :plan(replies.own_plan(state, caller, id, round))
      :round_results(id, round) => :results(replies.round_results(state, caller, id, round))
      :final_report(id) => :report(replies.final_report(state, caller, id))
    }
  } catch refusal {
    :refused(refusal)
  }
}

// Whoever doesn't take part in a game is refused all of it, even if they're the admin.
pub fn outsider_is_refused(state: State, caller: SignedIn<Text>, get: Get) -> ProofOnly<Bool>
    fails nothing {
  claim result

  id = match get {
    // `replies.games` claims to show only `one_game`'s replies.
    :games(_, _) => return proof_only(true)
    :one_game(id) | :own_plan(id, _) | :round_results(id, _) | :final_report(id) => id
  }

  spec takes_part = state.saved_game(id) is some(game) and game.has_member(caller.id)
  reply = reply_to(state, caller, get)
  proof_only(takes_part or reply is :refused(_))
}

// A member gets the same replies whatever their role, and whoever is appointed.
pub fn rights_change_no_reply(
  edit state: State,
  caller: SignedIn<Text>,
  with_other_role: SignedIn<Text>,
  get: Get,
  member: Str,
  is_appointed: Bool,
) -> ProofOnly<Bool> fails nothing {
  claim result

  if caller.id != with_other_role.id { return proof_only(true) }

  before = reply_to(state, caller, get)
  if is_appointed {
    state.appointments.put(member, Appointment {})
  } else {
    state.appointments.remove(member)
  }

  after = reply_to(state, with_other_role, get)
  proof_only(identical(before, after))
}

// Sealing, revising or withdrawing a plan changes no reply to anyone else. The one exception is
// that the trainer sees whether there is a plan, though not what's in it.
pub fn plan_changes_no_reply(
  edit state: State,
  caller: SignedIn<Text>,
  get: Get,
  id: Str,
  round: Round,
  rival: Str,
  other: Plan?,
) -> ProofOnly<Bool> fails nothing {
  claim result

  if caller.id == rival { return proof_only(true) }
  spec is_trainer = state.saved_game(id) is some(game) and game.trainer == caller.id
  is_revision = state.plans.has((id, round, rival)) and other is not none

  before = reply_to(state, caller, get)
  if other is some(plan) {
    state.plans.put((id, round, rival), Private(rival, plan))
  } else {
    state.plans.remove((id, round, rival))
  }

  after = reply_to(state, caller, get)
  proof_only(identical(before, after) or (is_trainer and not is_revision))
}

// A game's seed and its code change no reply to anyone but its trainer. The closings stay as they
// are here, since players are meant to see what the crowds have done so far.
//
// A proof can't follow an index into a table that has changed, so this leaves out the list of
// games. That's made of `one_game`'s replies, as `replies.games` claims.
pub fn seed_changes_no_reply(
  edit state: State,
  caller: SignedIn<Text>,
  get: Get,
  id: Str,
  game: Game,
  other_seed: Seed,
  other_code: Str,
) -> ProofOnly<Bool> fails nothing {
  claim result

  if caller.id == game.trainer or get is :games(_, _) { return proof_only(true) }

  var other = copy game
  other.setup.seed = other_seed
  other.code = other_code
  state.put_game(id, game)
  before = reply_to(state, caller, get)
  state.put_game(id, other)
  after = reply_to(state, caller, get)

  // These two routes read the most, so the proof is steadier if it takes them apart.
  prove if get is :round_results(_, _) { identical(before, after) }
  prove if get is :final_report(_) { identical(before, after) }

  // The others then follow one at a time.
  prove identical(before, after) by { cases get }
  proof_only(identical(before, after))
}

// While a game goes on, whether and when a guest will cancel changes no reply to anyone. Nor do
// the lost bookings, which depend on that.
pub fn coming_cancellation_changes_no_reply(
  edit state: State,
  caller: SignedIn<Text>,
  get: Get,
  id: Str,
  round: Round,
  game: Game,
  take closed: Closing,
  at: Size,
  other_round: Round?,
  take other_losses: List<Loss>,
) -> ProofOnly<Bool> fails nothing {
  claim result

  if get is :final_report(_) { return proof_only(true) }  // The next proof covers that.
  :open(now) = game.stage else return proof_only(true)
  booking = closed.bookings.get(at) else return proof_only(true)
  if booking.cancels_in is some(last) and last < now { return proof_only(true) }
  if other_round is some(last) and last < now { return proof_only(true) }

  var other = copy closed
  other.bookings[at].cancels_in = other_round
  other.lost = other_losses
  prove closed.as_known_after(now - 1) == other.as_known_after(now - 1)

  state.put_game(id, game)
  state.closings.put((id, round), Private(id, closed))
  before = reply_to(state, caller, get)
  state.closings.put((id, round), Private(id, other))
  after = reply_to(state, caller, get)
  prove if get is :round_results(_, _) { identical(before, after) }
  proof_only(identical(before, after))
}

// Nothing in a game's closings changes any report until that game has finished.
pub fn unfinished_game_changes_no_report(
  edit state: State,
  caller: SignedIn<Text>,
  asked_id: Str,
  id: Str,
  round: Round,
  game: Game,
  take other: Closing,
) -> ProofOnly<Bool> fails nothing {
  claim result

  if game.stage is :finished { return proof_only(true) }

  state.put_game(id, game)
  before = report_reply(state, caller, asked_id)
  state.closings.put((id, round), Private(id, other))
  after = report_reply(state, caller, asked_id)
  prove state.saved_game(id) == game
  prove if asked_id == id { before is :refused(_) and after is :refused(_) }
  proof_only(identical(before, after))
}

// This is `reply_to` for the report alone. The proof above gets stuck if it calls that instead, and
// so has every other route to look through.
fn report_reply(state: State, caller: SignedIn<Text>, id: Str) -> Reply {
  :report(replies.final_report(state, caller, id) catch refusal { return :refused(refusal) })
}

type ReplayReply = shown(Replay) | refused(error.Error)

fn replay_reply(
  state: State,
  caller: SignedIn<Text>,
  id: Str,
  body: Later<Changes>,
) -> ReplayReply {
  :shown(replies.replayed_report(state, caller, id, body) catch refusal {
    return :refused(refusal)
  })
}

// Whatever is saved and whatever they send, an outsider gets 404, even if they're the admin. Until
// a game has finished, those in it always get the same refusal.
pub fn replay_is_refused(
  state: State,
  caller: SignedIn<Text>,
  id: Str,
  body: Later<Changes>,
) -> ProofOnly<Bool> fails nothing {
  claim result

  reply = replay_reply(state, caller, id, body)
  not_finished = Refusal.not_finished.to_error()
  proof_only(
    if state.saved_game(id) is some(game) and game.has_member(caller.id) {
      game.stage is :finished or identical(reply, :refused(not_finished))
    } else {
      reply is :refused(refusal) and refusal.status == 404
    }
  )
}

// A replay depends on nothing but its own game and that game's closings. So it shows nothing of
// any other game or any sealed plan, or of the code, the caller's role or who's appointed. It has
// to use the seed, and `replay.seed_only_gives_the_crowds` proves how far.
pub fn replay_shows_only_its_game(
  state: State,
  other: State,
  caller: SignedIn<Text>,
  with_other_role: SignedIn<Text>,
  id: Str,
  body: Later<Changes>,
) -> ProofOnly<Bool> fails nothing {
  claim result

  spec are_alike = caller.id == with_other_role.id
    and state.saved_game(id) is some(game)
    and other.saved_game(id) is some(twin)
    and twin == Game { ..game, code: twin.code }
    and every round in 1..=game.setup.rounds {
      state.saved_closing(id, round) == other.saved_closing(id, round)
    }

  before = replay_reply(state, caller, id, body)
  after = replay_reply(other, with_other_role, id, body)
  proof_only(not are_alike or identical(before, after))
}
