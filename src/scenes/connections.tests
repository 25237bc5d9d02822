// What ends a connection and what doesn't: typos, long lines, silence and a shutdown.
import server/scenarios { checkpoint, close, send_sigterm, wait }
import ./helpers { Stopwatch, join, last_words, receive, send, split_join, stays_open, with_server }

with scenarios

const too_silent = "! You were silent for too long.\n"

type Happening = nothing | line | blank_line | half_a_line | own_game | game_elsewhere

// Has friends start a game and quit.
fn start_and_quit(room: Str, friends: [Text]) {
  for name in friends { _ = join(name, room) }
  expect send(friends[0], "start\n").contains("starts the game.")
  for name in friends {
    _ = send(name, "quit\n")
    close(name)
  }
}

test "a player's typo is forgiven, and a stranger's ends the connection" {
  with_server(() => {
    _ = join("ann")
    expect send("ann", "dance\n\n").starts_with("! That isn't a command.")
    expect stays_open("ann", 1s)

    expect last_words("stranger", "EHLO there\njoin sly\n").contains("! That isn't a command.")
    expect receive("ann") == ""
    expect send("ann", "x".repeat(300)) == "! That line is too long.\n"
  })
}

test "a newcomer who asks for help in their own words stays connected" {
  with_server(() => {
    expect send("ann", "help join\n").ends_with("! Type help by itself.\n")
    expect split_join(join("ann")).1.starts_with("ann sits down.")
  })
}

test "someone without a seat can quit" {
  with_server(() => {
    _ = receive("ann")
    expect last_words("ann", "quit\n") == "Goodbye.\n"
  })
}

test "a line can have 256 bytes, and no more" {
  with_server(() => {
    _ = receive("ann")
    help = send("ann", "help\n")
    expect help.starts_with("Everyone slips 4 coins")
    expect send("ann", "help".pad_end(256) + "\n") == help
    expect last_words("ann", "help".pad_end(257) + "\n") == "! That line is too long.\n"
  })
}

test "a silent client is told why it's disconnected" {
  with_server(() => {
    _ = join("ann")
    wait(29m)
    expect receive("ann") == ""
    wait(2m)
    expect receive("ann") == too_silent
  })
}

test "waiting for friends doesn't disconnect a player in their first move" {
  with_server(() => {
    joined = Stopwatch()
    _ = join("ann")
    _ = join("zed", "attic")
    joined.wait_until(29m + 30s)
    for name in ["bo", "cy"] { _ = join(name) }
    _ = send("bo", "start\n")
    joined.wait_until(29m + 59s)
    expect not receive("zed").contains(too_silent)
    joined.wait_until(30m + 1.5s)
    expect receive("zed") == too_silent

    joined.wait_until(30m + 30s)
    expect not receive("ann").contains(too_silent)
    expect send("ann", "stuff 1 1 1 3\n") == "ann slips some coins into the pig.\n"
  })
}

test "30 silent minutes count from a player's last line or the start of their latest game" {
  happenings = [(9m, each(Happening.all)), (29m, each(Happening.all))]
  with_server(() => {
    joined = Stopwatch()
    _ = join("ann")
    var counts_from = 0s
    for (time, happening) in happenings {
      joined.wait_until(time)
      match happening {
        :nothing => {}
        :line => _ = send("ann", "look\n")
        :blank_line => _ = send("ann", "\n")
        :half_a_line => _ = send("ann", "lo")
        :own_game => start_and_quit("parlor", ["bo", "cy"])
        :game_elsewhere => start_and_quit("attic", ["bo", "cy", "di"])
      }

      if happening is :line | :blank_line { counts_from = time }
      if happening is :own_game {
        // She has all the time for two moves, even if she was silent for 29 minutes before.
        joined.wait_until(time + 149s)
        expect not receive("ann").contains("\n! ")
        joined.wait_until(time + 153s)
        expect receive("ann").contains("\n! You ran out of time twice in a row.")
        return
      }
    }

    joined.wait_until(counts_from + 30m - 1s)
    expect not receive("ann").contains(too_silent)
    joined.wait_until(counts_from + 30m + 1.5s)
    expect receive("ann") == too_silent
  })
}

test "a shutdown tells the players, and doesn't wait for them" {
  with_server(() => {
    _ = join("ann")
    since = checkpoint()
    send_sigterm()
    expect since.exit_codes() == [0]
    expect checkpoint().at - since.at < 3000
    expect receive("ann") == "! The server is shutting down.\n"
  })
}
