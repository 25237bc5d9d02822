test "a client that stops reading is disconnected, and the others miss nothing" {
  var hall = Hall { places: 100, checked_at: Clock.monotonic() }, tx = Tx.for_test()
  stalled = hall.connect()
  hall.join(edit tx, stalled, "ann", "parlor")
  for _ in 0..1000 {
    visitor = hall.connect()
    hall.join(edit tx, visitor, "bo", "parlor")
    expect hall.take_outbox(visitor).text.lines()[1] == "bo sits down. Seated: ann, bo."
    hall.disconnect(edit tx, visitor)
  }

  outbox = hall.take_outbox(stalled)
  expect outbox.is_last and outbox.text.ends_with("\n! You fell too far behind.\n")
  expect outbox.text.size < max_outbox_size + 100

  hall.disconnect(edit tx, stalled)
  expect hall.clients.is_empty() and hall.rooms.is_empty()
}
