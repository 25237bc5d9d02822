// These tests run the real main on a simulated network and clock. Each connection is named after
// the player who uses it.
import tasks
import server/scenarios { checkpoint, close, send_sigterm, write_bytes }

fn with_server(scenario: fn()) {
  scenarios.run(main, settings: ["--listen", "127.0.0.1:8090"], scenario)
}

// Sends text on the named connection, which stays open, and returns what arrives next.
fn send(connection: Str, text: Str) -> Text {
  write_bytes(connection, text, 200ms).bytes().utf8_lossy()
}

fn receive(connection: Str) -> Text { send(connection, "") }

fn join(name: Str, room: Str = "parlor") -> Text { send(name, "join {name} {room}\n") }

test "players hear who comes and goes in their own room" with scenarios {
  with_server(() => {
    expect receive("ann").starts_with("Welcome to Shaking the China Pig!\n")
    expect send("ann", "join Ann\r\n").starts_with("ann sits down. Seated: ann.\n")
    _ = join("zed", "attic")
    _ = join("bo")
    expect receive("ann") == "bo sits down. Seated: ann, bo.\n"
    expect send("ann", "join again\n") == "! You already have a seat.\n"
    expect send("twin", "join bo\n").ends_with("! That name is taken here.\n")

    close("bo")
    expect receive("ann") == "bo has left.\n"
    expect receive("zed") == ""
    expect write_bytes("ann", "quit\n", 1s).is_closed()
  })
}

test "eight players who join at once get six seats" with scenarios {
  with_server(() => {
    replies = simulate(only: [], () => tasks.map_index(8, i => join("p{i}") + receive("p{i}")))
    expect replies.count(reply => reply.contains("sits down")) == 6
    expect replies.count(reply => reply.contains("! That room is full.")) == 2
  })
}

test "a player's typo is forgiven, and a stranger's ends the connection" with scenarios {
  with_server(() => {
    _ = join("ann")
    expect send("ann", "dance\n\n").starts_with("! That isn't a command.")
    expect not write_bytes("ann", "", 1s).is_closed()

    reply = write_bytes("stranger", "EHLO there\njoin sly\n", 1s)
    expect reply.is_closed()
    expect receive("ann") == ""
    expect send("ann", "x".repeat(300)) == "! That line is too long.\n"
  })
}

test "a shutdown tells the players, and doesn't wait for them" with scenarios {
  with_server(() => {
    _ = join("ann")
    since = checkpoint()
    send_sigterm()
    expect since.exit_codes() == [0]
    expect checkpoint().at - since.at < 3000
    expect receive("ann") == "! The server is shutting down.\n"
  })
}
