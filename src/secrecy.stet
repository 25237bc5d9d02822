// Proves that the words for a game don't depend on secrets that their reader mustn't know. Nothing
// calls this code.
part of words

// What the whole room is told of an event depends on nobody's secrets.
pub proof fn narration_keeps_secrets(a: Game, b: Game, event: Event, names: [Text]) {
  require game.look_alike(a, b), names.size == a.players.size
  claim if narrate(event, a, names) returns text { narrate(event, b, names) == text }
}

// Nor do the words for a refusal.
pub proof fn explanation_keeps_secrets(a: Game, b: Game, refusal: Refusal, names: [Text]) {
  require game.look_alike(a, b), names.size == a.players.size, a.phase is not :over
  claim explain(refusal, a, names) == explain(refusal, b, names)

  // A refusal says who the game is waiting for.
  game.waiting_keeps_secrets(a, b)
}

// A player's prompt depends on no secrets but their own.
pub proof fn prompt_keeps_secrets(a: Game, b: Game, seat: Size) {
  require game.look_alike(a, b), game.agree_on_seat(a, b, seat)
  require seat < a.players.size, a.phase is not :over
  claim prompt(a, seat) == prompt(b, seat)
}

// Nor does their look. It shows what the others began the round with, which is no secret.
pub proof fn look_keeps_secrets(a: Game, b: Game, seat: Size, names: [Text]) {
  require game.look_alike(a, b), game.agree_on_seat(a, b, seat), a.public_purses == b.public_purses
  require seat < names.size == a.players.size, a.phase is not :over
  claim look(a, seat, names) == look(b, seat, names)

  game.waiting_keeps_secrets(a, b)
  prove a.secrets(seat) == b.secrets(seat)
  prove a.shaker() == b.shaker()
  prove waiting_for(a, names) == waiting_for(b, names)
  prove scores(a, names) == scores(b, names)
  prove others_purses(a, seat, names) == others_purses(b, seat, names)
  prove shelf(a) == shelf(b)
  prove prompt(a, seat) == prompt(b, seat)
  if a.phase is :wagering(toy) | :shaking(toy) {
    narration_keeps_secrets(a, b, :toy_named(a.shaker(), toy), names)
  }
}
