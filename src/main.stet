// china-pig --listen HOST:PORT
//
// Serves Shaking the China Pig to players with a line-by-line client, such as nc.

import cli
import net
import tasks
import server/listener
import ./computer
import ./game
import ./hall { Shared }
import ./room
import ./talk

// The shopkeeper makes no move that gets around `move_for`'s rules.
claim never uses game.Game.default_move except [room.Room.move_for]

// Nor does a computer get around `move_computer`'s.
claim never uses computer.move except [room.Room.move_computer]

data Options is cli.Cli {
  listen: net.Address,  // where players connect
}

// The exit code is 2 for a bad option, and 1 for any other failure.
fn main() {
  Options { listen: address } = cli.read<Options>("china-pig")
  with Shared = hall.new(talk.options.effective_max_connections()) {
    has_listened = listener.serve(
      address.host,
      address.port,
      talk.options,
      port => Console.line("listening on {address.line_with_port(port)}"),
      connection => talk.handle_connection(edit connection),
      talk.send_goodbye,
      background: hall.enforce_deadlines,
    )
    if not has_listened { tasks.quit(1) }
  }
}
