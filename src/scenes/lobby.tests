// Joining a room, leaving it and starting its game.
import tasks
import server/scenarios { close }
import ./helpers {
  invite_prompt, join, last_words, receive, send, split_join, start_game, trio, with_server,
}

with scenarios

test "players hear who comes and goes in their own room" {
  with_server(() => {
    expect receive("ann").starts_with("Welcome to Shaking the China Pig!\n")
    expect split_join(send("ann", "join Ann\r\n")).1.starts_with("ann sits down. Seated: ann.\n")
    _ = join("zed", "attic")
    _ = join("bo")
    expect receive("ann")
      == "bo sits down. Seated: ann, bo.\nWaiting for 1 more player.\n{invite_prompt}"
    expect send("ann", "join again\n") == "! You already have a seat.\n"
    expect send("twin", "join bo\n").ends_with("! That name is taken here.\n")

    close("bo")
    expect receive("ann") == "bo has left.\nWaiting for 2 more players.\n{invite_prompt}"
    expect receive("zed") == ""
    expect last_words("ann", "quit\n") == "Goodbye.\n"
  })
}

test "a game needs three players, and takes no more once it's on" {
  with_server(() => {
    expect send("ann", "help\nstart\n").ends_with("leave\n! Take a seat first: join NAME\n")
    _ = join("ann")
    expect send("ann", "start\n")
      == "! It takes 3 to play. Waiting for 2 more players.\n{invite_prompt}"
    expect send("ann", "shake\n") == "! The game hasn't started.\n"
    _ = start_game()
    expect send("bo", "start\n") == "! The game has already started.\n"
    expect join("di").contains("! A game is on in that room.")
  })
}

test "eight players who join at once get six seats" {
  with_server(() => {
    replies = simulate(only: [], () => tasks.map_index(8, i => join("p{i}") + receive("p{i}")))
    expect replies.count(reply => reply.contains("sits down")) == 6
    expect replies.count(reply => reply.contains("! That room is full.")) == 2
  })
}

test "a room is free again once all of its players have left" {
  with_server(() => {
    _ = start_game()
    _ = simulate(only: [], () => tasks.map(trio, name => send(name, "quit\n")))
    expect join("di").contains("Seated: di.\n")
  })
}
