// Handles one connection: it sends what's in the client's outbox, and runs each line that it types.
import net
import shared_state
import tasks
import server/listener
import ./command { Command }
import ./hall { Shared }
import ./room { ClientId }
import ./words

const max_line_size = 256
const max_silence = 30m  // Players wait for friends, and for each other's turns.

pub const options: listener.Options = listener.Options {
  idle_timeout: forever,  // It can't count from the start of a game, so `next_line` has its own.
  shutdown_timeout: 4s,
  queues_new_callers: false,  // That's too slow for a crowd who came back during a pause.
  files_per_connection: 0,
  memory_per_connection: 128 << 10,  // a full outbox, and a share of a game
  limits: tasks.Limits { cpu: :per_slice(10s), memory: 4 << 20 },
}

const welcome = "Welcome to Shaking the China Pig!\n{hall.join_prompt}"

// However a connection ends, even in a panic, its Visit is dropped, and that runs the cleanup.
unique type Visit { client: ClientId } cleanup disconnect(client)

fn disconnect(client: ClientId) {
  shared_state.change(Shared, (state, tx) => state.disconnect(edit tx, client))
}

pub fn handle_connection(edit connection: listener.Connection) {
  visit = Visit { client: shared_state.change(Shared, (state, _) => state.connect()) }
  client = visit.client
  tell(client, welcome)
  var last_line_at = Clock.monotonic()
  loop {
    outbox = shared_state.change(Shared, (state, _) => state.take_outbox(visit.client))
    connection.send(outbox.text)
    if outbox.is_last { return }

    connection.mark_idle()
    line = next_line(edit connection, client, last_line_at) else continue
    last_line_at = Clock.monotonic()
    run_line(client, line)
  }
}

// Returns none if there's output to send first, and fails with `:idle` after too long a silence.
// A game's start always brings output, so the next call counts from then.
fn next_line(
  edit connection: listener.Connection,
  client: ClientId,
  last_line_at: MonotonicTime,
) -> List<u8>? {
  latest_start = shared_state.read(Shared, state => state.latest_start(client))
  silent_since = max(last_line_at, latest_start else last_line_at)
  time_left = silent_since + max_silence - Clock.monotonic()
  read_line_within(edit connection, client, time_left) catch :idle {
    // After a pause, the time can be found to be up while a line that came in time is still unread.
    read_line_within(edit connection, client, 100ms)
  }
}

fn read_line_within(
  edit connection: listener.Connection,
  client: ClientId,
  time: Duration,
) -> List<u8>? {
  tasks.limit_waits(
    time,
    () => connection.read_line_or(
      max_line_size,
      hall.output_added.derive(client),
      () => shared_state.read(Shared, state => state.has_output(client)),
    ),
  )
}

fn run_line(client: ClientId, line: [u8]) {
  // Another task may have hung up on the client while this line was being read.
  if shared_state.read(Shared, state => state.is_closing(client)) { return }

  parsed = command.parse(line) catch bad {
    return match bad {
      :usage(hint) => tell(client, "! {hint}")
      :unknown => refuse_unknown(client)
    }
  }

  run_command(client, parsed else return) catch refused { tell(client, "! {refused.reason}") }
}

// A player's typo is forgiven, but a stranger may be speaking some other protocol.
fn refuse_unknown(client: ClientId) {
  if shared_state.read(Shared, state => state.is_seated(client)) {
    tell(client, "! That isn't a command. Type help to list them.")
  } else {
    hang_up(client, "! That isn't a command. Connect again, and type: join NAME")
  }
}

fn run_command(client: ClientId, typed: Command) {
  match typed {
    :join(name, room_name) => {
      shared_state.change(Shared, (state, tx) => state.join(edit tx, client, name, room_name))
    }
    :back(room_name, key) => {
      shared_state.change(Shared, (state, tx) => state.come_back(edit tx, client, room_name, key))
    }
    :ask(request) => shared_state.change(Shared, (state, tx) => state.ask(edit tx, client, request))
    :help => tell(client, words.help)
    :quit => shared_state.change(Shared, (state, tx) => state.quit(edit tx, client))
  }
}

fn tell(client: ClientId, text: Str) {
  shared_state.change(Shared, (state, tx) => state.tell(edit tx, client, text))
}

fn hang_up(client: ClientId, text: Str) {
  shared_state.change(Shared, (state, tx) => state.hang_up(edit tx, client, text))
}

// The listener calls this whenever a connection ends, unless handle_connection returned normally.
pub fn send_goodbye(socket: net.Conn, reason: listener.EndReason) {
  goodbye = match reason {
    :full => "{hall.server_is_full}\n"
    :draining => "! The server is shutting down.\n"
    :idle => "! You were silent for too long.\n"
    :too_long => "! That line is too long.\n"
    :stopped(_) | :closed | :aborted => return
  }

  _ = Net.write(socket, goodbye)
}
