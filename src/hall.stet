// The state that all connections share: the rooms, and an outbox for each client. A change runs on
// a draft, so if it's refused or panics, the state stays as it was.
import shared_state { KeyQueue, Queue, SharedState, Table, Tx, Visitor }
import tasks
import ./command { Name, Request }
import ./room { ClientId, GameResult, Refused, Room }

const max_outbox_size = 64 << 10  // A client that falls further behind than this is disconnected.
const max_kept_games = 1000       // with nobody connected
const max_results = 1000

pub const join_prompt = "> Type join NAME to take a seat, or help for the rules."
pub const server_is_full = "! The server is full. Try again later."

// Derive it by a client's id, to wait for that client's outbox.
pub const output_added = tasks.Notify.new()

pub shared port Shared = SharedState<Hall>

// What a client has yet to be sent. If `is_last` is set, its connection ends after that.
pub data Outbox { text: Text = "", is_last: Bool = false }

type Client { outbox: Outbox = Outbox {}, room: Name? = none }

// The listener's limit on connections bounds the clients, and the rooms that aren't in `kept`.
pub type Hall {
  places: Int,  // the listener's limit
  clients: Table<ClientId, Client> = Table(),
  rooms: Table<Name, Room> = Table(),
  kept: KeyQueue<Name> = KeyQueue(),  // the rooms that have a held seat, and nobody connected
  results: Queue<GameResult> = Queue(),  // oldest first
  checked_at: MonotonicTime,  // A result's holds, like a room's, last until a check of the time.
  next_client: ClientId = 0,
}

fn Hall.visit_tables(edit self, edit visitor: Visitor) {
  @clients.visit(edit visitor)
  @rooms.visit(edit visitor)
  @kept.visit(edit visitor)
  @results.visit(edit visitor)
}

pub fn new(places: Int) -> SharedState<Hall> {
  shared_state.new(Hall { places, checked_at: Clock.monotonic() }, Hall.visit_tables)
}

pub fn Hall.connect(edit self) -> ClientId {
  client = @next_client
  @next_client += 1
  @clients.put(client, Client {})
  client
}

pub fn Hall.disconnect(edit self, edit tx: Tx, client: ClientId) {
  if @clients.at(client).room is some(name) {
    @rooms.at_to_edit(name).cut_off(client)
    @follow_up(edit tx, name)
  }

  @clients.remove(client)
}

// The player leaves now, however long their connection then takes to end.
pub fn Hall.quit(edit self, edit tx: Tx, client: ClientId) {
  name = @clients.at(client).room else return @hang_up(edit tx, client, room.goodbye)
  @rooms.at_to_edit(name).leave(client)
  @follow_up(edit tx, name)
}

pub fn Hall.is_seated(self, client: ClientId) -> Bool { @clients.at(client).room is not none }

// When a game last started in the client's room.
pub fn Hall.latest_start(self, client: ClientId) -> MonotonicTime? {
  @rooms.at(try @clients.at(client).room).latest_start
}

// A tenth of the places are kept for those who return.
fn Hall.is_full_for_newcomers(self) -> Bool { @clients.size() * 10 > @places * 9 }

pub fn Hall.join(edit self, edit tx: Tx, client: ClientId, name: Name, room_name: Name) {
  if @is_seated(client) { fail Refused { reason: "You already have a seat." } }
  if @is_full_for_newcomers() { return @hang_up(edit tx, client, server_is_full) }
  @rooms.get_or_insert(room_name, room.new(room_name)).join(client, name)
  @clients.at_to_edit(client).room = room_name
  @follow_up(edit tx, room_name)
}

// A key gets its seat, or else its game's result. One that gets neither ends the connection.
pub fn Hall.come_back(edit self, edit tx: Tx, client: ClientId, room_name: Name, key: Str) {
  if @is_seated(client) { fail Refused { reason: "You already have a seat." } }
  if edit @rooms.get_to_edit(room_name) is some(found) and found.come_back(client, key) {
    @clients.at_to_edit(client).room = room_name
    @follow_up(edit tx, room_name)
  } else if @result_owed_to(room_name, key) is some(text) {
    @tell(edit tx, client, "{text}\n{join_prompt}")
  } else {
    @hang_up(edit tx, client, "! No seat has that key. The game may have ended.")
  }
}

// The result of a game that ended while this key's seat was held, if that hold hasn't run out.
fn Hall.result_owed_to(self, room_name: Name, key: Str) -> Text? {
  for at in 0..@results.size() {
    if @results.get(at) is some(owed) and owed.is_owed_to(room_name, key, @checked_at) {
      return owed.text
    }
  }

  none
}

pub fn Hall.ask(edit self, edit tx: Tx, client: ClientId, request: Request) {
  name = @clients.at(client).room else fail Refused { reason: "Take a seat first: join NAME" }
  @rooms.at_to_edit(name).ask(client, request)
  @follow_up(edit tx, name)
}

// Runs until the server stops, and keeps every game moving.
pub fn enforce_deadlines() {
  while wait_for_next_check() is some(now) {
    shared_state.change(Shared, (state, _) => { state.checked_at = now })
    overdue = shared_state.read(
      Shared,
      state => state.rooms.keys_where((_, found) => found.has_work_due(now)),
    )
    for name in overdue {
      // A panic in one room mustn't end the other games.
      tasks.isolated(
        () => shared_state.change(Shared, (state, tx) => state.keep_time(edit tx, name, now))
      ) catch why {
        Log.line("couldn't move the game on in room {name}: {why}")
      }
    }
  }
}

// Returns the time to check, once the lines that were sent before it have had their turn. Returns
// none if the server is stopping.
fn wait_for_next_check() -> MonotonicTime? {
  due = Clock.monotonic() + 1s
  if tasks.sleep(1s) is not :woke { return none }
  now = Clock.monotonic()

  // The later this woke, as after a pause, the more may be unread. The wait for that is in parts,
  // so that another pause can't use it all up.
  for _ in 0..3 {
    if tasks.sleep(min(now - due, 1s)) is not :woke { return none }
  }

  now
}

fn Hall.keep_time(edit self, edit tx: Tx, name: Name, now: MonotonicTime) {
  edit found = @rooms.get_to_edit(name) else return  // Its players may have just left.
  found.keep_time(now)
  @follow_up(edit tx, name)
}

pub fn Hall.has_output(self, client: ClientId) -> Bool { @clients.at(client).outbox.text != "" }

// Whether the client's connection will end as soon as its outbox is sent.
pub fn Hall.is_closing(self, client: ClientId) -> Bool { @clients.at(client).outbox.is_last }

pub fn Hall.take_outbox(edit self, client: ClientId) -> Outbox {
  replace(edit @clients.at_to_edit(client).outbox, Outbox {})
}

// Adds `text` and a line ending to a client's outbox.
pub fn Hall.tell(edit self, edit tx: Tx, client: ClientId, text: Str) {
  edit outbox = @clients.at_to_edit(client).outbox
  if outbox.is_last { return }
  outbox.is_last = outbox.text.size + text.size > max_outbox_size
  outbox.text.add(if outbox.is_last { "! You fell too far behind.\n" } else { "{text}\n" })
  tx.wake_all(output_added.derive(client))
}

// Tells a client one last thing, after which its connection ends.
pub fn Hall.hang_up(edit self, edit tx: Tx, client: ClientId, text: Str) {
  @tell(edit tx, client, text)
  @clients.at_to_edit(client).outbox.is_last = true
}

// Has to follow every change to a room.
fn Hall.follow_up(edit self, edit tx: Tx, name: Name) {
  @post_letters(edit tx, name)
  @file_result(name)
  @keep_or_drop(name)
}

fn Hall.post_letters(edit self, edit tx: Tx, name: Name) {
  letters = @rooms.at_to_edit(name).take_letters()
  for letter in letters {
    if letter.is_last {
      @clients.at_to_edit(letter.to).room = none
      @hang_up(edit tx, letter.to, letter.text)
    } else {
      @tell(edit tx, letter.to, letter.text)
    }
  }
}

// A result is kept apart from its room, which may be dropped before the result is asked for.
fn Hall.file_result(edit self, name: Name) {
  owed = @rooms.at_to_edit(name).take_result() else return
  if @results.size() >= max_results { @results.pop_front() }
  @results.push_back(owed)
}

// A room with nobody connected is kept only while it has a held seat, and only up to a limit.
fn Hall.keep_or_drop(edit self, name: Name) {
  @kept.remove(name)
  if @rooms.at(name).has_connections() { return }
  if @rooms.at(name).is_deserted() or @kept.size() >= max_kept_games {
    @rooms.remove(name)
  } else {
    @kept.push_back(name)
  }
}
