// What goes with a deleted account, as edits of the saved data. That could be too much for one
// change, so it's done in two stages:
// - At once, in the change that deletes the account, `begin` takes the member out of the newest
//   games that they play in. For nearly everyone, that's all of them.
// - Afterward, in as many small changes as it needs, `clean_up` deletes the games that they ran,
//   takes them out of any older ones, and removes their appointment.
import server/saved_state { Tx }
import ./access
import ./state { State }

// Taking a member out of a game edits up to 21 rows: the game's, and their plan for each of its 20
// rounds. Other writers wait for a change, so one should edit at most 10,000.
const games_left_at_once = 400

// The cleanup also has to work when memory is full, which it doesn't at 400 games a time. This many
// is about as many rows as deleting the largest game edits.
const games_left_per_cleanup = 20

// This can't wait for the cleanup, or a game could start or a round close with the member's hotel
// still in play.
pub fn begin(edit state: State, tx: Tx) {
  remove_from_newest_games(edit state, tx, games_left_at_once)
}

// Deletes a part of what a removed member has left behind, and returns whether there may be more.
// The library calls it as that member, soon after the account has gone, and again until it's done.
pub fn clean_up(edit state: State, edit tx: Tx, _member_id: Str) -> Bool {
  claim if succeeds { has_only_lost(old state, state, tx.user_id) }

  // It only stops when they run no game, play in none and have no appointment.
  claim if succeeds and not result {
    state.appointments.row(tx.user_id) is none and every id: Text {
      not (state.saved_game(id) is some(game) and game.has_member(tx.user_id))
    }
  }

  if tx.members.get(tx.user_id) is not none { panic("the library has removed this member") }

  // Their own games go first, since that's what frees memory.
  if state.games_run_by(tx.user_id).first() is some(id) {
    access.writer_for(state, tx, id).require_trainer()
    state.remove_game(id)
    return true
  }

  if state.games.count_by(it => it.player, tx.user_id) > 0 {
    remove_from_newest_games(edit state, tx, games_left_per_cleanup)
    return true
  }

  state.appointments.remove(tx.user_id)
  false
}

fn remove_from_newest_games(edit state: State, tx: Tx, limit: Size) {
  claim if succeeds { has_only_lost(old state, state, tx.user_id) }
  claim if succeeds { has_left_at_most(limit, old state, state, tx.user_id) }

  played = state.games.all_with_key(it => it.player, tx.user_id)
  for done, id in played.reversed().limit(limit).keys() {
    invariant has_left_at_most(done, old state, state, tx.user_id)

    remove_from_game(edit state, tx, id)
  }
}

// Takes the member's hotel from them, and deletes their plans for it.
fn remove_from_game(edit state: State, tx: Tx, id: Str) {
  claim if succeeds { has_only_lost(old state, state, tx.user_id) }
  claim if succeeds { has_left_at_most(1, old state, state, tx.user_id) }

  viewer = access.writer_for(state, tx, id)
  if viewer.is_trainer() { panic("a trainer doesn't play in their own game") }

  var game = viewer.game
  game.leave(tx.user_id)
  for round in 1..game.setup.rounds + 1 {
    invariant every key: (Text, Int, Text) {
      state.plans.row(key) == (old state).plans.row(key)
        or (state.plans.row(key) is none and key.0 == id and key.2 == tx.user_id)
    }

    state.plans.remove((id, round, tx.user_id))
  }

  state.put_game(id, game)
}

spec fn has_left_at_most(count: Int, before: State, after: State, member: Str) -> Bool {
  after.games.size() == before.games.size()
    and after.games.rows_with(it => it.player, member).size()
      >= before.games.rows_with(it => it.player, member).size() - count
}

// All that has gone is games that the member ran, and their hotel and plans in those they've left.
spec fn has_only_lost(before: State, after: State, member: Str) -> Bool {
  every id: Text {
    after.games.row(id) == before.games.row(id)
      or (before.saved_game(id) is some(was)
        and was.has_member(member)
        and if was.trainer == member {
          after.games.row(id) is none
        } else {
          after.saved_game(id) is some(now) and now.is_left_by(was, member)
        })
  }
    and every key: (Text, Int, Text) {
      after.plans.row(key) == before.plans.row(key)
        or (after.plans.row(key) is none
          and (after.games.row(key.0) is none
            or (key.2 == member
              and after.saved_game(key.0) is some(game)
              and not game.has_member(member))))
    }
    and every key: (Text, Int) {
      after.closings.row(key) == before.closings.row(key)
        or (after.closings.row(key) is none and after.games.row(key.0) is none)
    }
}
