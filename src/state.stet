// The stored data, and the rules that it follows. Rows are kept in memory, and each change is
// synced to a log on disk before its response is sent.
import server/private_rows { Private }
import server/saved_state { Tx }
import server/store
import ./game { Game }

pub data GameIndexes { trainer: store.Index<Text>, member: store.Index<Text> }

pub GameIndexes is store.Indexes<Text, Private<Game>> {
  fn add_keys(edit self, _id: Text, stored: Private<Game>) {
    trainer = stored.read_for_index(@trainer).trainer
    @trainer.add(trainer)
    @member.add(trainer)
  }
}

pub type State {
  // By id, which is also the row's owner.
  pub games: store.Table<Text, Private<Game>, store.InMemory, GameIndexes> = store.Table(),
}

pub State is store.Tables

pub const database = saved_state.Database<State>.new()

const max_games_per_trainer = 200

pub fn State.remove_game(edit self, id: Str) {
  State { games: _ } = self  // A new table won't compile until it's listed here.
  @games.remove(id)
}

// Deletes the games that a removed member ran. The library calls it as that member.
pub fn State.remove_member(edit self, edit tx: Tx, _member_id: Str) {
  State { games: _ } = self  // A new table won't compile until it's listed here.
  for id in @games.all_with_key(it => it.trainer, tx.user_id).keys() { @remove_game(id) }
}

// A game may only be changed by its trainer, and keeps its setup.
fn may_change_game(user: Str, was: Game?, now: Game?) -> Bool {
  match (was, now) {
    (some(before), some(after)) => before == after
    (some(game), none) | (none, some(game)) => game.trainer == user
    (none, none) => true
  }
}

pub State is saved_state.Stored {
  keeps_members = true

  // This runs after every change, whichever route made it. If a rule is broken, nothing is saved.
  fn rules(before: State, after: State, edit tx: Tx) {
    State { games } = after  // A new table won't compile until it's listed here.

    games_follow_rules = games.all_changes(before.games, (id, was, now) => {
      reader = private_rows.read_as(id)
      (now is none or now?.owner == id)
        and may_change_game(tx.user_id, was?.read(reader), now?.read(reader))
    })

    tx.guard_rule("a game changes only as its rules allow", games_follow_rules)

    tx.guard_rule(
      "a trainer has at most 200 games",
      games.count_by(it => it.trainer, tx.user_id) <= max_games_per_trainer,
      message: "You have too many games. Delete one first.",
    )
  }
}
