const ann = 0
const bo = 1
const stranger = 4

// Connects five clients: three who start a game, one who waits in another room, and a stranger.
// Returns bo's line for coming back.
fn start_game() -> Text {
  for _ in ann..=stranger {
    _ = shared_state.change(Shared, (state, _) => state.connect())
  }

  for client, line in ["join ann", "join bo", "join cy", "join di attic"] { run_line(client, line) }
  run_line(ann, "start")
  take_outboxes()[bo].text.cut_text("and type: ").1?.cut('\n').0 else panic("bo got no key")
}

fn take_outboxes() -> List<hall.Outbox> {
  List.filled_by(
    stranger + 1,
    client => shared_state.change(Shared, (state, _) => state.take_outbox(client)),
  )
}

type Dismissal = replaced | quit | fell_behind | wrong_key | unknown_command

// Gets one client dismissed for this reason, and returns it.
fn cause(dismissal: Dismissal, back: Str) -> ClientId {
  match dismissal {
    :replaced => run_line(stranger, back)
    :quit => run_line(bo, "quit")
    :fell_behind => for _ in 0..100 { run_line(bo, "help") }
    :wrong_key => run_line(stranger, "back parlor 0")
    :unknown_command => run_line(stranger, "dance")
  }

  if dismissal is :wrong_key | :unknown_command { stranger } else { bo }
}

// Every change to a room is announced, so if nobody hears more, nothing has happened.
test "once a client is dismissed, nothing that it sends has any effect" with Shared = hall.new() {
  back = start_game()
  client = cause(each(Dismissal.all), back)
  unread = shared_state.read(Shared, state => {
    var draft = copy state
    List.filled_by(stranger + 1, other => draft.take_outbox(other))
  })

  expect unread[client].is_last

  run_line(
    client,
    each(back[..], "join eve attic", "stuff 1 3 5 7", "start", "look", "help", "quit"),
  )
  expect take_outboxes() == unread
}
