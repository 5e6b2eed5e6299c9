// Who may do what. Handlers look inside rows only through these functions, and don't test the
// caller themselves.
import error
import server/http
import server/private_rows { Private, Reader }
import server/saved_state { Tx }
import server/store
import ./closing { Closing }
import ./game { Game, Round }
import ./plan { Plan }
import ./state { GameIndexes, State, admin_role }

pub type Games = store.Table<Text, Private<Game>, store.InMemory, GameIndexes>

// Being appointed only matters for making a game.
pub fn require_appointed(state: State, tx: Tx) {
  claim succeeds == (tx.role >= admin_role or state.appointments.row(tx.user_id) is not none)

  if tx.role < admin_role and not state.appointments.has(tx.user_id) {
    fail error.forbidden("only an appointed trainer can make a game", code: "not_appointed")
  }
}

// Returns the id of the member whom the admin wants to appoint or withdraw. Nobody else learns
// whether the name exists.
pub fn appointee(tx: Tx, name: Str) -> Text {
  if tx.role < admin_role {
    fail error.forbidden("only the admin can do that", code: "not_admin")
  }

  // `by_name` would miss a name that looks like an email address, though it works at login.
  member = error.found(tx.members.any_by_name(name))
  if member.role >= admin_role {
    fail error.conflict("the admin can always make games", code: "is_admin")
  }

  member.id
}

// Someone who takes part in a game, along with that game as it's saved.
pub check Viewer { pub readonly game: Game, reader: Reader, member: Text }

// Someone else's game gets 404, as if it didn't exist.
fn admit(games: Games, member: Str, id: Str) -> Viewer {
  claim if succeeds { result.member == member and result.game.has_member(member) }

  reader = private_rows.read_as(id)
  game = error.found(error.found(games.get(id)).read(reader))
  if not game.has_member(member) { fail error.not_found() }
  Viewer { game, reader, member }
}

pub fn viewer_for(state: State, caller: http.SignedIn<Text>, id: Str) -> Viewer {
  admit(state.games, caller.id, id)
}

// Use this inside a change. A handler can't set whom that change is for.
pub fn writer_for(state: State, tx: Tx, id: Str) -> Viewer { admit(state.games, tx.user_id, id) }

// Returns a page of the caller's games, newest first, and the cursor for the next one.
pub fn page_of_games(
  games: Games,
  caller: http.SignedIn<Text>,
  from: Str,
  limit: Size,
) -> (List<Viewer>, Text?) {
  page = games.all_with_key(it => it.member, caller.id).reversed().page(from, limit, (id, _) => id)
  (page.items.map(id => admit(games, caller.id, id)), page.next)
}

// Returns the id of the game that has this code, and the game, for someone who wants to join it.
pub fn game_with_code(state: State, code: Str) -> (Text, Game) {
  claim if succeeds {
    state.saved_game(result.0) is some(saved) and identical(saved, result.1)
  }

  (id, stored) = error.found(state.games.find(it => it.code, code))
  (id, error.found(stored.read(private_rows.read_as(id))))
}

pub fn Viewer.id(self) -> Str { @reader.owner }

pub fn Viewer.is_trainer(self) -> Bool { @member == @game.trainer }

// The position of the viewer's own hotel. The trainer has none.
pub fn Viewer.hotel(self) -> Size? { @game.hotel_of(@member) }

// Returns the value only to the trainer.
pub fn Viewer.if_trainer<T: Copy>(self, value: T) -> T? {
  if @is_trainer() { value } else { none }
}

// A hotel's sales and overbooking are kept from its rivals until the game has finished.
pub fn Viewer.may_see_books(self, hotel: Size) -> Bool {
  claim if result and @game.stage is not :finished and @member != @game.trainer {
    hotel < @game.hotels.size and @game.hotels[hotel].manager is some(player) and player == @member
  }

  @is_trainer() or @hotel() == hotel or @game.stage is :finished
}

pub fn Viewer.require_trainer(self) {
  if not @is_trainer() {
    fail error.forbidden("only the trainer can do that", code: "not_trainer")
  }
}

pub fn Viewer.require_player(self) {
  if @hotel() is none {
    fail error.forbidden("only a player can do that", code: "not_player")
  }
}

// Returns the plan that the viewer sealed for a round, if they sealed one.
pub fn own_plan(state: State, viewer: Viewer, round: Round) -> Plan? {
  claim if result is not none {
    state.plans.get((viewer.id(), round, viewer.member)) is some(row) and row.owner == viewer.member
  }

  stored = try state.plans.get((viewer.id(), round, viewer.member))
  stored.read(private_rows.read_as(viewer.member))
}

// Returns whether the hotel at this position has sealed a plan for the open round. Only its player
// and the trainer may know, so that waiting tells a player nothing about their rivals.
pub fn has_sealed(state: State, viewer: Viewer, at: Size) -> Bool? {
  :open(round) = viewer.game.stage else return none
  if not viewer.is_trainer() and viewer.hotel() != at { return none }
  viewer.game.hotels[at].manager is some(manager) and state.plans.has((viewer.id(), round, manager))
}

// Opens every hotel's plan, for the trainer's closing of the round. main.stet allows no other use.
pub fn open_plans(state: State, viewer: Viewer, round: Round) -> List<Plan?> {
  claim succeeds == (viewer.member == viewer.game.trainer)
  claim if succeeds { state.are_sealed(result, viewer.id(), viewer.game, round) }

  viewer.require_trainer()
  viewer.game.hotels.map(hotel => {
    manager = try hotel.manager
    stored = try state.plans.get((viewer.id(), round, manager))
    stored.read(private_rows.read_as(manager)) else panic("a plan belongs to its player")
  })
}

// Returns the rounds that have closed, in order. They say who will cancel, so main.stet limits who
// gets them.
pub fn closings(state: State, viewer: Viewer) -> List<Closing> {
  claim state.are_closings(result, viewer.id(), viewer.game.closed_rounds())

  List.filled_by(viewer.game.closed_rounds(), at => {
    stored =
      state.closings.get((viewer.id(), at + 1)) else panic("a round that ended has a closing")
    stored.read(viewer.reader) else panic("a closing belongs to its game")
  })
}

// Returns the closings without the cancellations that are still to come, which nobody may know.
pub fn known_closings(state: State, viewer: Viewer) -> List<Closing> {
  claim result.size == viewer.game.closed_rounds()
  claim every at, known in result {
    state.saved_closing(viewer.id(), at + 1) is some(closed)
      and known == closed.as_known_after(result.size)
  }

  saved = closings(state, viewer)
  saved.map(closing => closing.as_known_after(saved.size))
}
