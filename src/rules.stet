// The rules that every change to the stored data has to keep. `State.rules` lists them, and the
// functions below it test them, in the same order. Keep each apart from the edit that it judges,
// even where the two look alike.
part of state

const max_games_per_trainer = 200

// removal.stet has to keep within this, and says where the number comes from.
const max_games_left_at_once = 400

pub State is saved_state.Stored {
  keeps_members = true

  // This runs after every change, whichever route made it. If a rule is broken, nothing is saved.
  fn rules(before: State, after: State, edit tx: Tx) {
    // A new table won't compile until it's listed here.
    State { games: _, plans: _, closings: _, appointments: _ } = after

    // Appointments
    kept_appointments = tx.keeps_rule(
      "only the admin changes a member's appointment",
      only_admin_appoints(before, after, tx),
    )
    proved require kept_appointments

    // Games
    kept_games = tx.keeps_rule(
      "a game changes only as its rules allow",
      games_change_as_allowed(before, after, tx),
    )
    proved require kept_games

    kept_own_class = tx.keeps_rule(
      "a new game has no hotels, or those of a rematch",
      new_games_have_own_class(before, after, tx),
    )
    proved require kept_own_class

    kept_appointed = tx.keeps_rule(
      "only the admin or an appointed member makes a game",
      only_appointed_make_games(before, after, tx),
    )
    proved require kept_appointed

    // Plans
    kept_plans = tx.keeps_rule(
      "only its player changes a plan, while its round is open",
      only_players_change_plans(before, after, tx),
    )
    proved require kept_plans

    kept_within_rooms = tx.keeps_rule(
      "a new plan overbooks by at most the hotel's rooms",
      new_plans_are_within_rooms(before, after),
    )
    proved require kept_within_rooms

    // Closings
    kept_final = tx.keeps_rule(
      "a closing never changes while its game exists",
      closings_are_final(before, after),
    )
    proved require kept_final

    kept_in_turn = tx.keeps_rule(
      "a closing is saved only as its round ends",
      closings_end_their_rounds(before, after),
    )
    proved require kept_in_turn

    kept_none_skipped =
      tx.keeps_rule("a round ends only with its closing", ended_rounds_have_closings(before, after))
    proved require kept_none_skipped

    kept_last_plans =
      tx.keeps_rule("a closing has each hotel's last plan", closings_have_last_plans(before, after))
    proved require kept_last_plans

    // Limits
    kept_small = tx.keeps_rule(
      "a change deletes at most one game, and leaves at most 400",
      change_is_small(before, after, tx),
    )
    proved require kept_small

    tx.guard_rule(
      "a trainer has at most 200 games",
      after.games.count_by(it => it.trainer, tx.user_id) <= max_games_per_trainer,
      message: "You have too many games. Delete one first.",
    )
  }
}

// Returns what's in a row, or none if there's no row or it isn't that owner's. main.stet only lets
// the rules use this.
fn contents<T>(row: Private<T>?, owner: Str) -> read T? { row?.read(private_rows.read_as(owner)) }

// Appointments

// The one exception is that an appointment goes with its account.
fn only_admin_appoints(before: State, after: State, tx: Tx) -> Bool {
  after.appointments.all_changes(before.appointments, (member, _, now) => {
    tx.role >= admin_role
      or (now is none and member == tx.user_id and tx.members.get(member) is none)
  })
}

// Games

fn games_change_as_allowed(before: State, after: State, tx: Tx) -> Bool {
  after.games.all_changes(before.games, (id, was, now) => {
    (now is none or now?.owner == id)
      and may_change_game(tx.user_id, contents(was, id), contents(now, id))
  })
}

// This is only `pub` for a step in the proof of `lobby.join`. No other code should call it.
pub fn may_change_game(user: Str, was: Game?, now: Game?) -> Bool {
  match (was, now) {
    (none, some(game)) => game.trainer == user and game.stage is :lobby
    (some(game), none) => game.trainer == user
    (some(before), some(after)) => may_edit_game(user, before, after)
    (none, none) => true
  }
}

// The trainer can only move the game on by one stage. A player can only open or close their own
// hotel in the lobby, or give it up later.
fn may_edit_game(user: Str, before: Game, after: Game) -> Bool {
  if user == before.trainer {
    return before.next_stage() is some(stage) and after == Game { ..before, stage }
  }

  after == Game { ..before, hotels: after.hotels }
    and if before.stage is :lobby {
      after.hotels.filter(hotel => not hotel.is_managed_by(user))
        == before.hotels.filter(hotel => not hotel.is_managed_by(user))
    } else {
      after.hotels == before.hotels.map(hotel => {
        if hotel.is_managed_by(user) { Hotel { ..hotel, manager: none } } else { hotel }
      })
    }
}

fn new_games_have_own_class(before: State, after: State, tx: Tx) -> Bool {
  after.games.all_changes(before.games, (id, was, now) => {
    if was is not none { return true }
    game = contents(now, id) else return true
    game.hotels.is_empty() or before.are_rematch_hotels(tx, game.hotels)
  })
}

// Whether these are just the hotels of one of the user's finished games whose players still have
// accounts.
fn State.are_rematch_hotels(self, tx: Tx, hotels: [Hotel]) -> Bool {
  @games_run_by(tx.user_id).any(id => {
    game = contents(@games.get(id), id) else return false
    remaining =
      game.hotels.filter(it => it.manager is some(player) and tx.members.get(player) is not none)
    game.stage is :finished and hotels == remaining
  })
}

fn only_appointed_make_games(before: State, after: State, tx: Tx) -> Bool {
  after.games.all_changes(before.games, (_, was, _) => {
    was is not none or tx.role >= admin_role or before.appointments.has(tx.user_id)
  })
}

// Plans

// A plan also goes with its game, or when its player leaves that game.
fn only_players_change_plans(before: State, after: State, tx: Tx) -> Bool {
  after.plans.all_changes(before.plans, ((id, round, player), _, now) => {
    stored = after.games.get(id)
    if stored is none { return now is none }
    game = contents(stored, id) else return false
    player == tx.user_id and match now {
      some(row) => row.owner == player
        and game.stage is :open(open)
        and open == round
        and game.has_member(player)
      none => not game.has_member(player)
    }
  })
}

// Plans that were saved before this rule may be over the limit, and stay in force.
fn new_plans_are_within_rooms(before: State, after: State) -> Bool {
  after.plans.all_changes(before.plans, ((id, _, player), _, now) => {
    plan = contents(now, player) else return true
    game = contents(after.games.get(id), id) else return false
    plan.overbook.all(count => count <= game.setup.rooms)
  })
}

// Closings

// Bookings are only saved in closings, so this also keeps each guest's stay and price.
fn closings_are_final(before: State, after: State) -> Bool {
  after.closings.all_changes(before.closings, ((id, _), was, _) => {
    was is none or not after.games.has(id)
  })
}

fn closings_end_their_rounds(before: State, after: State) -> Bool {
  after.closings.all_changes(before.closings, ((id, round), _, now) => {
    row = now else return true
    stage = contents(before.games.get(id), id)?.stage
    row.owner == id
      and stage is some(:open(open))
      and open == round
      and contents(after.games.get(id), id)?.stage != stage
  })
}

fn ended_rounds_have_closings(before: State, after: State) -> Bool {
  after.games.all_changes(before.games, (id, was, now) => {
    stage = contents(was, id)?.stage
    if stage is some(:open(round)) and now is not none and contents(now, id)?.stage != stage {
      after.closings.has((id, round))
    } else {
      true
    }
  })
}

fn closings_have_last_plans(before: State, after: State) -> Bool {
  after.closings.all_changes(before.closings, ((id, round), _, now) => {
    if now is none { return true }
    closed = contents(now, id) else return false
    game = contents(before.games.get(id), id) else return false
    closed.plans.size == game.hotels.size and every at, hotel in game.hotels {
      before.last_plan(id, round, at, hotel) == closed.plans[at]
    }
  })
}

// Returns what the hotel's player sealed for this round, or else the plan that it had before.
fn State.last_plan(self, id: Str, round: Int, at: Size, hotel: Hotel) -> Plan? {
  if hotel.manager is some(player) and @plans.get((id, round, player)) is some(row) {
    return contents(row, player)
  }

  if round <= 1 { return house_plan }
  previous = try contents(@closings.get((id, round - 1)), id)
  previous.plans.get(at)
}

// Limits

// A change that grew with a member's games would one day be too large to save, however often it was
// tried.
fn change_is_small(before: State, after: State, tx: Tx) -> Bool {
  played_before = before.games.count_by(it => it.player, tx.user_id)
  played_after = after.games.count_by(it => it.player, tx.user_id)
  before.games.size() - after.games.size() <= 1
    and played_before - played_after <= max_games_left_at_once
}
