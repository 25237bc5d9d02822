// What `Game.play` is proved to do with each move. These restate README.md's rules, with its
// numbers, and are kept apart from the code so that one slip can't change both.
part of game

// A move is accepted exactly when this is true.
pub spec fn is_allowed(game: Game, seat: Size, move: Move) -> Bool {
  if seat >= game.players.size { return false }
  match (move, game.phase) {
    (:stuff(coins), :stuffing) =>
      game.stuffings[seat].is_empty() and money.holds(game.money.purses[seat], coins)
    (:choose(toy), :choosing) => seat == game.shaker() and game.shelf.has(toy)
    (:wager(wager), :wagering(toy)) => seat != game.shaker()
      and game.wagers[seat] is none
      and wager.cost(toy) <= game.players[seat].marbles
    (:shake, :shaking(_)) => seat == game.shaker()
    else => false
  }
}

// Why a move that isn't allowed is refused.
spec fn reason_against(game: Game, seat: Size, move: Move) -> Refusal {
  if not has_to_move(game, seat) { return :not_now }
  match (move, game.phase) {
    (:stuff(_), :stuffing) => :coins_not_in_purse
    (:choose(_), :choosing) => :toy_is_sold
    (:wager(_), :wagering(_)) => :too_few_marbles
    else => :not_now
  }
}

// The coins go from the player's own purse into the pig, and are noted as theirs.
spec fn stuffs_own_coins(before: Game, after: Game, seat: Size, coins: [Coin]) -> Bool {
  after.money.pig == before.money.pig + coins
    and after.money.till == before.money.till
    and every other in 0..before.money.purses.size {
      if other == seat {
        money.is_remainder(after.money.purses[seat], before.money.purses[seat], coins)
          and is_permutation(after.stuffings[seat], coins)
      } else {
        after.money.purses[other] == before.money.purses[other]
          and after.stuffings[other] == before.stuffings[other]
      }
    }
}

type Outcome = undecided | bought | cracked

// How an attempt stands once these coins have fallen.
spec fn outcome_of(fallen: [Coin], toy: Toy) -> Outcome {
  if payment.can_pay(fallen, toy.price) { return :bought }
  if fallen.size == 4 { :cracked } else { :undecided }
}

// The room hears of the coin, and of the sale or the crack if there is one. Coins that pay go to
// the till, and all the others go back in the pig when the attempt ends.
spec fn shakes_out(before: Game, after: Game, toy: Toy, coin: Coin, events: [Event]) -> Bool {
  fallen = before.money.shaken + [coin]
  events.first() is some(:coin_fell(told, on_table))
    and told == coin
    and on_table == fallen
    and match outcome_of(fallen, toy) {
      :undecided => events.size == 1
        and after.phase == before.phase
        and after.money.shaken == fallen
        and is_permutation(after.money.pig + [coin], before.money.pig)
        and after.money.till == before.money.till
      :bought => events.get(1) is some(:bought(buyer, sold, made))
        and buyer == before.shaker()
        and sold == toy
        and made.paid.sum() == toy.price
        and is_permutation(made.paid + made.spare, fallen)
        and ends_attempt(before, after, made.paid)
      :cracked => events.get(1) == Event.cracked(toy) and ends_attempt(before, after, [])
    }
}

// The pig has all that it had before the attempt, except what was paid. If that was the round's
// last turn, the shop keeps the rest too.
spec fn ends_attempt(before: Game, after: Game, paid: [Coin]) -> Bool {
  whole_pig = before.money.pig + before.money.shaken
  after.phase is not :shaking(_)
    and after.money.shaken.is_empty()
    and if after.phase is :choosing {
      after.money.till == before.money.till + paid
        and is_permutation(after.money.pig + paid, whole_pig)
    } else {
      after.money.pig.is_empty() and is_permutation(after.money.till, before.money.till + whole_pig)
    }
}

// `paid` has just the coins that the room has been told were paid since the round began.
spec fn notes_payments(before: Game, after: Game, events: [Event]) -> Bool {
  if after.round != before.round { return after.paid.is_empty() }
  if events.get(1) is some(:bought(_, _, made)) {
    after.paid == before.paid + made.paid
  } else {
    after.paid == before.paid
  }
}

// The game moves on as soon as everyone has stuffed or wagered, and not before. Only the end of an
// attempt changes whose turn it is, or what's on the shelf.
spec fn moves_on(before: Game, after: Game, move: Move) -> Bool {
  if before.phase is :shaking(_) and after.phase is not :shaking(_) {
    return passes_turn(before, after)
  }

  after.round == before.round
    and after.shaker() == before.shaker()
    and after.shelf == before.shelf
    and match move {
      :stuff(_) => if after.stuffings.all(coins => not coins.is_empty()) {
        after.phase is :choosing
      } else {
        after.phase is :stuffing
      }
      :choose(toy) => after.phase == :wagering(toy)
      :wager(_) => before.phase is :wagering(toy)
        and after.phase == if has_all_wagers(after) { Phase.shaking(toy) } else { before.phase }
      :shake => after.phase == before.phase
    }
}

spec fn has_all_wagers(game: Game) -> Bool {
  every seat, wager in game.wagers { seat == game.shaker() or wager is not none }
}

// Round 1 begins with seat 0, round 2 with seat 1 and round 3 with seat 2. The turn goes to the
// next seat, until it would be back where the round began.
spec fn passes_turn(before: Game, after: Game) -> Bool {
  next = if before.shaker() + 1 == before.players.size { 0 } else { before.shaker() + 1 }
  if next != before.round - 1 {
    after.phase is :choosing and after.round == before.round and after.shaker() == next
  } else if before.round < 3 {
    after.phase is :stuffing
      and after.round == before.round + 1
      and after.shaker() == before.round
      and after.shelf == Toy.all
      and after.stuffings.all(coins => coins.is_empty())
  } else {
    after.phase is :over
  }
}

// What an attempt is worth to one seat. A slip pays 10 if it's right, and costs the shopkeeper's
// guess, in tenths, that it will be.
spec fn winnings(game: Game, seat: Int, toy: Toy, was_bought: Bool) -> Int {
  if seat == game.shaker() {
    return if was_bought { toy.prize } else { 0 }
  }

  some(some(:bet(side, slips))) = game.wagers.get(seat) else return 0
  match (side, was_bought) {
    (:yes, true) => slips * (10 - toy.guess)
    (:yes, false) => -slips * toy.guess
    (:no, true) => -slips * (10 - toy.guess)
    (:no, false) => slips * toy.guess
  }
}

// When an attempt ends, every player gets just their winnings, and a toy that was bought goes from
// the shelf to the shaker. Until then, nobody's marbles or toys change.
spec fn pays_out(before: Game, after: Game, toy: Toy, coin: Coin) -> Bool {
  outcome = outcome_of(before.money.shaken + [coin], toy)
  if outcome is :undecided { return after.players == before.players }
  was_bought = outcome is :bought
  after.players.size == before.players.size
    and every seat, player in after.players {
      player.marbles == before.players[seat].marbles + winnings(before, seat, toy, was_bought)
        and player.toys
          == before.players[seat].toys
            + if was_bought and seat == before.shaker() { [toy] } else { [] }
    }
    and if after.phase is :choosing {
      after.shelf == before.shelf.filter(other => other != toy or not was_bought)
    }
}

// Whether there are coins and marbles enough for all that may still happen.
spec fn is_funded(game: Game) -> Bool {
  pig_will_last(game) and purses_will_last(game) and wagers_are_covered(game)
}

spec fn stays_funded(before: Game, after: Game) -> Bool {
  (not pig_will_last(before) or pig_will_last(after))
    and (not purses_will_last(before) or purses_will_last(after))
    and (not wagers_are_covered(before) or wagers_are_covered(after))
}

// The pig has four coins for each turn that's left in the round, or will once it's stuffed.
spec fn pig_will_last(game: Game) -> Bool {
  coins = game.money.pig.size + game.money.shaken.size
  match game.phase {
    :stuffing =>
      game.turns_taken == 0 and coins >= 4 * game.stuffings.count(stuffing => stuffing.size > 0)
    :over => true
    else => coins >= 4 * (game.players.size - game.turns_taken)
  }
}

// Each purse has four coins for each stuffing that its player has yet to make.
spec fn purses_will_last(game: Game) -> Bool {
  every seat, purse in game.money.purses {
    is_due = game.phase is :stuffing and game.stuffings[seat].size == 0
    purse.size >= 4 * (3 - game.round + Int(is_due))
  }
}

// However the attempt ends, nobody loses more marbles than they have.
spec fn wagers_are_covered(game: Game) -> Bool {
  :wagering(toy) | :shaking(toy) = game.phase else return true
  every seat, player in game.players {
    player.marbles + winnings(game, seat, toy, true) >= 0
      and player.marbles + winnings(game, seat, toy, false) >= 0
  }
}

// Whoever has to shake has a coin to shake out, and whoever has to stuff has four to put in.
pub proof fn nothing_runs_dry(game: Game, seat: Size) {
  require is_funded(game), has_to_move(game, seat)
  claim if game.phase is :shaking(_) { game.money.pig.size >= 4 - game.money.shaken.size >= 1 }
  claim if game.phase is :stuffing { game.money.purses[seat].size >= 4 }
}

// An attempt ends with the odds that it had before its first shake, when all of its coins were in
// the pig.
spec fn shows_true_odds(before: Game, after: Game, toy: Toy, events: [Event]) -> Bool {
  whole_pig = before.money.pig + before.money.shaken
  if after.phase is :shaking(_) { return true }
  events.get(2) is some(:settled(named, chance, _))
    and named == toy
    and odds.is_true(chance, whole_pig, 4, toy.price)
}

// A stuffing is heard of without its coins, and a wager without its terms. The wagers are told only
// once they're closed, and who put in what only once the round is over.
spec fn keeps_secrets(before: Game, after: Game, seat: Size, move: Move, events: [Event]) -> Bool {
  turn: List<Event> = if after.phase is :choosing { [:turn_began(after.shaker())] } else { [] }
  match move {
    :stuff(_) => events == [Event.stuffed(seat)] + turn
    :choose(toy) => events == [Event.toy_named(seat, toy)]
    :wager(_) => if after.phase is :shaking(_) {
      events is [:wager_sealed(who), :wagers_closed(told)]
        and who == seat
        and tells_wagers(after, told)
    } else {
      events == [Event.wager_sealed(seat)]
    }
    :shake => match after.phase {
      :shaking(_) => events is [:coin_fell(_, _)]
      :choosing => events.size == 4 and events[3..] == turn
      else => events.size == 5
        and events[3] == :pig_opened(before.stuffings)
        and events[4]
          == if after.phase is :over { Event.game_ended } else { :round_began(after.round) }
    }
  }
}

// The room is told of each wager that will be settled, and of no other.
spec fn tells_wagers(game: Game, told: [(Size, Wager)]) -> Bool {
  told.all(((seat, wager)) => game.wagers.get(seat) is some(some(made)) and made == wager)
    and every seat, wager in game.wagers { wager is none or told.any(it => it.0 == seat) }
}

// The public purses are no secret. No move changes them until the pig is opened, and then each
// loses just the coins that the room is told its player put in.
spec fn shows_only_revealed_coins_gone(before: Game, after: Game) -> Bool {
  if after.round == before.round and after.phase is not :over {
    return after.public_purses == before.public_purses
  }

  after.public_purses.size == before.public_purses.size
    and every seat, shown in after.public_purses {
      money.is_remainder(shown, before.public_purses[seat], before.stuffings[seat])
    }
}

// A purse that others are shown never leaves out a coin that its player still has.
pub proof fn no_coin_is_left_out(game: Game, seat: Size) {
  require seat < game.players.size
  claim money.holds(game.public_purses[seat], game.money.purses[seat])
}

// Whether two games differ only in their secrets: which coins are in the pig, the till and each
// purse, which ones each player put in, and the terms of each wager.
pub spec fn look_alike(a: Game, b: Game) -> Bool {
  a.players == b.players
    and a.phase == b.phase
    and a.round == b.round
    and a.turns_taken == b.turns_taken
    and a.shelf == b.shelf
    and a.money.shaken == b.money.shaken
    and a.money.pig.size == b.money.pig.size
    and every seat in 0..a.players.size {
      a.stuffings[seat].size == b.stuffings[seat].size
        and (a.wagers[seat] is none) == (b.wagers[seat] is none)
    }
}

// Whether one player's own secrets are the same in both.
pub spec fn agree_on_seat(a: Game, b: Game, seat: Size) -> Bool {
  a.money.purses.get(seat) == b.money.purses.get(seat)
    and a.stuffings.get(seat) == b.stuffings.get(seat)
    and a.wagers.get(seat) == b.wagers.get(seat)
}

// Nobody can learn another's secret by trying a move to see if it's refused, or why.
pub proof fn refusals_keep_secrets(a: Game, b: Game, seat: Size, move: Move) {
  require look_alike(a, b), agree_on_seat(a, b, seat)
  claim is_allowed(a, seat, move) == is_allowed(b, seat, move)
  claim reason_against(a, seat, move) == reason_against(b, seat, move)
}

// Who the game is waiting for is no secret.
pub proof fn waiting_keeps_secrets(a: Game, b: Game) {
  require look_alike(a, b)
  claim every seat in 0..a.players.size { a.is_waiting_for(seat) == b.is_waiting_for(seat) }
  claim a.awaited_seats() == b.awaited_seats()
}

pub spec fn has_to_move(game: Game, seat: Int) -> Bool {
  0 <= seat < game.players.size and match game.phase {
    :stuffing => game.stuffings[seat].size == 0
    :choosing | :shaking(_) => seat == game.shaker()
    :wagering(_) => seat != game.shaker() and game.wagers[seat] is none
    :over => false
  }
}

// Each coin comes from a random draw of its own, over all that was left in the purse.
pub spec fn is_drawn_from(purse: [Coin], coins: [Coin], draws: [CallOf<Random.below>]) -> Bool {
  draw = draws.last() else return coins.is_empty()
  earlier = draws[..draws.size - 1]
  left = left_after(purse, earlier)
  coins.size == draws.size
    and draw.args.n == left.size
    and draw.result is some(at)
    and left.get(at) == coins[coins.size - 1]
    and is_drawn_from(purse, coins[..coins.size - 1], earlier)
}

spec fn left_after(purse: [Coin], draws: [CallOf<Random.below>]) -> [Coin] {
  draw = draws.last() else return purse
  left = left_after(purse, draws[..draws.size - 1])
  if draw.result is some(at) and 0 <= at < left.size { left.without(at) } else { left }
}
