// The stored data. Rows are kept in memory, and each change is synced to a log on disk before its
// response is sent. rules.stet has the rules that every change has to keep.
part rules

import server/private_rows { Private }
import server/saved_state { Tx }
import server/store
import ./closing { Closing }
import ./game { Game, Hotel, Round }
import ./plan { Plan, house_plan }

pub data GameIndexes {
  code: store.Index<Text>,
  trainer: store.Index<Text>,
  player: store.Index<Text>,
  member: store.Index<Text>,  // the trainer and each player
}

pub GameIndexes is store.Indexes<Text, Private<Game>> {
  fn add_keys(edit self, _id: Text, stored: Private<Game>) {
    claim every key: Text {
      game = stored.read_for_index(@member)
      @trainer.has(key) == ((old @trainer).has(key) or key == game.trainer)
        and @player.has(key)
          == ((old @player).has(key) or game.hotels.any(it => it.is_managed_by(key)))
    }

    game = stored.read_for_index(@member)
    @code.add_unique(game.code)
    @trainer.add(game.trainer)
    @member.add(game.trainer)
    for hotel in game.hotels {
      manager = hotel.manager else continue
      @player.add(manager)
      @member.add(manager)
    }
  }
}

// The admin's leave for one member to make games.
pub data Appointment {}

pub type State {
  // By id, which is also the row's owner.
  pub games: store.Table<Text, Private<Game>, store.InMemory, GameIndexes> = store.Table(),
  // By game, round and player, who is also the row's owner.
  pub plans: store.Table<(Text, Int, Text), Private<Plan>> = store.Table(),
  // By game, which is also the row's owner, and round.
  pub closings: store.Table<(Text, Int), Private<Closing>> = store.Table(),
  // By member. There's nothing in a row to keep private.
  pub appointments: store.Table<Text, Appointment> = store.Table(),
}

pub State is store.Tables

pub const database = saved_state.Database<State>.new()

// The admin's role in server/members. Every other member's is 0.
pub const admin_role = 1

pub fn State.put_game(edit self, id: Str, take game: Game) { @games.put(id, Private(id, game)) }

pub fn State.games_run_by(self, trainer: Str) -> List<Text> {
  @games.all_with_key(it => it.trainer, trainer).keys()
}

pub fn State.remove_game(edit self, id: Str) {
  // A new table won't compile until it's listed here.
  State { games: _, plans: _, closings: _, appointments: _ } = self
  @games.remove(id)
  _ = @plans.remove_range(:under(id))
  _ = @closings.remove_range(:under(id))
}

// Claims read the tables through these, and not through the code in access.stet that they judge.
pub spec fn State.saved_game(self, id: Str) -> Game? {
  @games.row(id)?.read(private_rows.read_as(id))
}

pub spec fn State.saved_plan(self, id: Str, round: Round, player: Str) -> Plan? {
  @plans.row((id, round, player))?.read(private_rows.read_as(player))
}

pub spec fn State.saved_closing(self, id: Str, round: Int) -> Closing? {
  if 1 <= round <= 20 { @closings.row((id, round))?.read(private_rows.read_as(id)) } else { none }
}

// `sealed` has what each hotel's own player has sealed for this round of this game.
pub spec fn State.are_sealed(self, sealed: [Plan?], id: Str, game: Game, round: Round) -> Bool {
  sealed.size == game.hotels.size and every at, hotel in game.hotels {
    sealed[at] == if hotel.manager is some(player) { @saved_plan(id, round, player) } else { none }
  }
}

// `closings` has this game's first rounds, in order.
pub spec fn State.are_closings(self, closings: [Closing], id: Str, count: Int) -> Bool {
  closings.size == count and every at, closed in closings { @saved_closing(id, at + 1) == closed }
}
