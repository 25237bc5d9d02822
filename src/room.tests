import ./game { Stuffing }
import ./payment
import ./shop { Wager }

const ann = 0
const bo = 1
const cy = 2

// A stuffing that any starting purse can supply.
type FirstStuffing = List<payment.Coin> where it.size == 4 and it.any(coin => coin != it[0])

fn started() -> Room {
  var room = new("parlor")
  room.join(ann, "ann")
  room.join(bo, "bo")
  room.join(cy, "cy")
  room.ask(ann, :start)
  _ = room.take_letters()  // They have the keys, which differ each time.
  room
}

// Makes the moves, with bo looking after each, and returns all that bo is told.
fn Room.heard_by_bo(edit self, moves: [(ClientId, Move)]) -> List<Letter> {
  for (client, move) in moves {
    @ask(client, :play(move))
    @ask(bo, :look)
  }

  @take_letters().filter(letter => letter.to == bo)
}

fn before_wagers_close(anns: Stuffing, cys: Stuffing, cys_wager: Wager) -> List<Letter> {
  var room = started()
  room.heard_by_bo([
    (ann, :stuff(anns)),
    (bo, :stuff([1, 3, 5, 7])),
    (cy, :stuff(cys)),
    (ann, :choose(:kite)),
    (cy, :wager(cys_wager)),
  ])
}

test "what a player hears doesn't depend on others' coins or sealed wagers" (
  anns: FirstStuffing,
  cys: FirstStuffing,
  wager: Wager,
) {
  expect before_wagers_close(anns, cys, wager)
    == before_wagers_close([1, 1, 1, 3], [7, 9, 9, 9], :pass)
}

fn whole_turn(anns: Stuffing, cys: Stuffing) -> List<Letter> {
  var room = started()
  for _ in 0..4 { Random.below.answer_next(0) }  // bo's coins fall, since they went in first.
  moves: List<(ClientId, Move)> = [
    (bo, :stuff([5, 7, 9, 9])),
    (ann, :stuff(anns)),
    (cy, :stuff(cys)),
    (ann, :choose(:kite)),
    (bo, :wager(:pass)),
    (cy, :wager(:pass)),
  ]
  room.heard_by_bo(moves + List.filled(4, (ann, Move.shake)))
}

test "a turn doesn't give away who put in which coins" (anns: FirstStuffing, cys: FirstStuffing) {
  heard = whole_turn(anns, cys)
  expect heard.any(letter => letter.text.contains("The true odds"))
  expect heard == whole_turn(cys, anns)
}
