// The stored data, and the rules that it follows. Rows are kept in memory, and each change is
// synced to a log on disk before its response is sent.
import server/private_rows { Private }
import server/saved_state { Tx }
import server/store
import ./closing { Closing }
import ./game { Game, Hotel, Round }
import ./plan { Plan, house_plan }

pub data GameIndexes {
  code: store.Index<Text>,
  trainer: store.Index<Text>,
  player: store.Index<Text>,
  member: store.Index<Text>,  // the trainer and each player
}

pub GameIndexes is store.Indexes<Text, Private<Game>> {
  fn add_keys(edit self, _id: Text, stored: Private<Game>) {
    claim every key: Text {
      game = stored.read_for_index(@member)
      @trainer.has(key) == ((old @trainer).has(key) or key == game.trainer)
        and @player.has(key)
          == ((old @player).has(key) or game.hotels.any(it => it.is_managed_by(key)))
    }

    game = stored.read_for_index(@member)
    @code.add_unique(game.code)
    @trainer.add(game.trainer)
    @member.add(game.trainer)
    for hotel in game.hotels {
      manager = hotel.manager else continue
      @player.add(manager)
      @member.add(manager)
    }
  }
}

// The admin's leave for one member to make games.
pub data Appointment {}

pub type State {
  // By id, which is also the row's owner.
  pub games: store.Table<Text, Private<Game>, store.InMemory, GameIndexes> = store.Table(),
  // By game, round and player, who is also the row's owner.
  pub plans: store.Table<(Text, Int, Text), Private<Plan>> = store.Table(),
  // By game, which is also the row's owner, and round.
  pub closings: store.Table<(Text, Int), Private<Closing>> = store.Table(),
  // By member. There's nothing in a row to keep private.
  pub appointments: store.Table<Text, Appointment> = store.Table(),
}

pub State is store.Tables

pub const database = saved_state.Database<State>.new()

// The admin's role in server/members. Every other member's is 0.
pub const admin_role = 1

const max_games_per_trainer = 200

// removal.stet has to keep within this, and says where the number comes from.
const max_games_left_at_once = 400

pub fn State.put_game(edit self, id: Str, take game: Game) { @games.put(id, Private(id, game)) }

pub fn State.games_run_by(self, trainer: Str) -> List<Text> {
  @games.all_with_key(it => it.trainer, trainer).keys()
}

pub fn State.remove_game(edit self, id: Str) {
  // A new table won't compile until it's listed here.
  State { games: _, plans: _, closings: _, appointments: _ } = self
  @games.remove(id)
  _ = @plans.remove_range(:under(id))
  _ = @closings.remove_range(:under(id))
}

// Claims read the tables through these, and not through the code in access.stet that they judge.
pub spec fn State.saved_game(self, id: Str) -> Game? {
  @games.row(id)?.read(private_rows.read_as(id))
}

pub spec fn State.saved_plan(self, id: Str, round: Round, player: Str) -> Plan? {
  @plans.row((id, round, player))?.read(private_rows.read_as(player))
}

pub spec fn State.saved_closing(self, id: Str, round: Int) -> Closing? {
  if 1 <= round <= 20 { @closings.row((id, round))?.read(private_rows.read_as(id)) } else { none }
}

// `sealed` has what each hotel's own player has sealed for this round of this game.
pub spec fn State.are_sealed(self, sealed: [Plan?], id: Str, game: Game, round: Round) -> Bool {
  sealed.size == game.hotels.size and every at, hotel in game.hotels {
    sealed[at] == if hotel.manager is some(player) { @saved_plan(id, round, player) } else { none }
  }
}

// `closings` has this game's first rounds, in order.
pub spec fn State.are_closings(self, closings: [Closing], id: Str, count: Int) -> Bool {
  closings.size == count and every at, closed in closings { @saved_closing(id, at + 1) == closed }
}

pub fn may_change_game(user: Str, was: Game?, now: Game?) -> Bool {
  match (was, now) {
    (none, some(game)) => game.trainer == user and game.stage is :lobby
    (some(game), none) => game.trainer == user
    (some(before), some(after)) => may_edit_game(user, before, after)
    (none, none) => true
  }
}

// The trainer can only move the game on by one stage. A player can only open or close their own
// hotel in the lobby, or give it up later.
fn may_edit_game(user: Str, before: Game, after: Game) -> Bool {
  if user == before.trainer {
    return before.next_stage() is some(stage) and after == Game { ..before, stage }
  }

  after == Game { ..before, hotels: after.hotels }
    and if before.stage is :lobby {
      after.hotels.filter(hotel => not hotel.is_managed_by(user))
        == before.hotels.filter(hotel => not hotel.is_managed_by(user))
    } else {
      after.hotels == before.hotels.map(hotel => {
        if hotel.is_managed_by(user) { Hotel { ..hotel, manager: none } } else { hotel }
      })
    }
}

// Whether these are just the hotels of one of the user's finished games whose players still have
// accounts.
fn State.are_rematch_hotels(self, tx: Tx, hotels: [Hotel]) -> Bool {
  @games_run_by(tx.user_id).any(id => {
    game = @games.get(id)?.read(private_rows.read_as(id)) else return false
    remaining =
      game.hotels.filter(it => it.manager is some(player) and tx.members.get(player) is not none)
    game.stage is :finished and hotels == remaining
  })
}

// Returns what the hotel's player sealed for this round, or else the plan that it had before.
fn State.last_plan(self, id: Str, round: Int, at: Size, hotel: Hotel) -> Plan? {
  if hotel.manager is some(player) and @plans.get((id, round, player)) is some(row) {
    return row.read(private_rows.read_as(player))
  }

  if round <= 1 { return house_plan }
  previous = try @closings.get((id, round - 1))
  (try previous.read(private_rows.read_as(id))).plans.get(at)
}

pub State is saved_state.Stored {
  keeps_members = true

  // This runs after every change, whichever route made it. If a rule is broken, nothing is saved.
  fn rules(before: State, after: State, edit tx: Tx) {
    // A new table won't compile until it's listed here.
    State { games, plans, closings, appointments } = after

    admin_appoints = appointments.all_changes(before.appointments, (member, _, now) => {
      tx.role >= admin_role
        or (now is none and member == tx.user_id and tx.members.get(member) is none)
    })

    kept_admin_appoints =
      tx.keeps_rule("only the admin changes a member's appointment", admin_appoints)
    proved require kept_admin_appoints

    games_follow_rules = games.all_changes(before.games, (id, was, now) => {
      reader = private_rows.read_as(id)
      (now is none or now?.owner == id)
        and may_change_game(tx.user_id, was?.read(reader), now?.read(reader))
    })

    kept_games_follow_rules =
      tx.keeps_rule("a game changes only as its rules allow", games_follow_rules)
    proved require kept_games_follow_rules

    starts_with_own_class = games.all_changes(before.games, (id, was, now) => {
      if was is not none { return true }
      game = now?.read(private_rows.read_as(id)) else return true
      game.hotels.is_empty() or before.are_rematch_hotels(tx, game.hotels)
    })

    kept_starts_with_own_class =
      tx.keeps_rule("a new game has no hotels, or those of a rematch", starts_with_own_class)
    proved require kept_starts_with_own_class

    made_by_appointed = games.all_changes(before.games, (_, was, _) => {
      was is not none or tx.role >= admin_role or before.appointments.has(tx.user_id)
    })

    kept_made_by_appointed =
      tx.keeps_rule("only the admin or an appointed member makes a game", made_by_appointed)
    proved require kept_made_by_appointed

    plans_follow_rules = plans.all_changes(before.plans, ((id, round, player), _, now) => {
      stored = games.get(id) else return now is none
      game = stored.read(private_rows.read_as(id)) else return false
      player == tx.user_id and match now {
        some(row) => row.owner == player
          and game.stage is :open(open)
          and open == round
          and game.has_member(player)
        none => not game.has_member(player)
      }
    })

    kept_plans_follow_rules =
      tx.keeps_rule("only its player changes a plan, while its round is open", plans_follow_rules)
    proved require kept_plans_follow_rules

    // Plans that were saved before this rule may be over the limit, and stay in force.
    overbooks_within_rooms = plans.all_changes(before.plans, ((id, _, player), _, now) => {
      plan = now?.read(private_rows.read_as(player)) else return true
      game = games.get(id)?.read(private_rows.read_as(id)) else return false
      plan.overbook.all(count => count <= game.setup.rooms)
    })

    kept_within_rooms =
      tx.keeps_rule("a new plan overbooks by at most the hotel's rooms", overbooks_within_rooms)
    proved require kept_within_rooms

    // Bookings are only saved in closings, so this also keeps each guest's stay and price.
    closings_are_final = closings.all_changes(before.closings, ((id, _), was, _) => {
      was is none or not games.has(id)
    })

    kept_closings =
      tx.keeps_rule("a closing never changes while its game exists", closings_are_final)
    proved require kept_closings

    closed_in_turn = closings.all_changes(before.closings, ((id, round), _, now) => {
      row = now else return true
      reader = private_rows.read_as(id)
      was = before.games.get(id)?.read(reader)?.stage
      row.owner == id
        and was is some(:open(open))
        and open == round
        and games.get(id)?.read(reader)?.stage != was
    })

    kept_closed_in_turn = tx.keeps_rule("a closing is saved only as its round ends", closed_in_turn)
    proved require kept_closed_in_turn

    none_skipped = games.all_changes(before.games, (id, was, now) => {
      reader = private_rows.read_as(id)
      stage = was?.read(reader)?.stage
      if stage is some(:open(round)) and now is some(row) and row.read(reader)?.stage != stage {
        closings.has((id, round))
      } else {
        true
      }
    })

    kept_none_skipped = tx.keeps_rule("a round ends only with its closing", none_skipped)
    proved require kept_none_skipped

    has_last_plans = closings.all_changes(before.closings, ((id, round), _, now) => {
      row = now else return true
      reader = private_rows.read_as(id)
      closed = row.read(reader) else return false
      game = before.games.get(id) else return false
      hotels = game.read(reader)?.hotels else return false
      closed.plans.size == hotels.size
        and every at, hotel in hotels { before.last_plan(id, round, at, hotel) == closed.plans[at] }
    })

    kept_has_last_plans = tx.keeps_rule("a closing has each hotel's last plan", has_last_plans)
    proved require kept_has_last_plans

    // A change that grew with a member's games would one day be too large to save, however often it
    // was tried.
    is_small = before.games.size() - games.size() <= 1
      and before.games.count_by(it => it.player, tx.user_id)
          - games.count_by(it => it.player, tx.user_id)
        <= max_games_left_at_once

    kept_is_small =
      tx.keeps_rule("a change deletes at most one game, and leaves at most 400", is_small)
    proved require kept_is_small

    tx.guard_rule(
      "a trainer has at most 200 games",
      games.count_by(it => it.trainer, tx.user_id) <= max_games_per_trainer,
      message: "You have too many games. Delete one first.",
    )
  }
}
