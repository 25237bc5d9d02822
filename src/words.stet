// The words for a game's own rules, events, prompts, refusals and looks. The room words its seats,
// time-outs and holds, and `hall` and `talk` word what concerns a connection.
//
// Only the functions that take a seat may use its secrets, and their text goes to that seat alone.
part secrecy

import ./game { Event, Game, Refusal }
import ./payment { Coin }
import ./shop { Toy, Wager }

pub const help = """
  Everyone slips {game.coins_to_stuff} coins into the pig in secret. On your turn, name a toy and shake coins out
  one at a time. As soon as some of them make its price exactly, you win the toy and its prize.
  If {game.max_shakes} coins fall and none do, the pig cracks. The others bet on you first, so remember what you
  put in: the shopkeeper is only guessing. The most marbles after {game.rounds} rounds wins.
    join NAME [ROOM]     take a seat
    back ROOM KEY        return to your game after being cut off
    invite NAME          seat a computer player, between games
    dismiss NAME         remove a computer player, between games
    start                begin, once {game.min_players} to {game.max_players} players are seated
    stuff 1 3 3 9        put those coins in the pig
    buy TOY              name the toy that you'll shake for
    bet yes N, bet no N  take 1 to {shop.max_slips} slips on whether the price gets paid
    pass                 make no bet
    shake                shake out one coin
    look                 see how things stand
    quit                 leave
  """

// One for each shake that the pig survives.
const cracks: [Str; game.max_shakes - 1] = [
  "A hairline crack.",
  "The crack spreads.",
  "The pig is about to go!",
]

// Tells the whole room of an event. `now` is the game after the move that caused it.
pub fn narrate(event: Event, now: Game, names: [Text]) -> Text {
  match event {
    :round_began(round) => "\n=== Round {round} of {game.rounds} ===\n{shelf(now)}"
    :stuffed(seat) => "{names[seat]} slips some coins into the pig."
    :turn_began(shaker) =>
      "\n--- {names[shaker]} picks up the pig, with {now.coins_in_pig()} coins in it ---"
    :toy_named(shaker, toy) => "{names[shaker]} wants the {toy.name}, which costs {toy.price}."
    :wager_sealed(seat) => "{names[seat]} has a word with the shopkeeper."
    :wagers_closed(wagers) => {
      described = wagers.map(((seat, wager)) => "{names[seat]} {describe_wager(wager)}")
      "Wagers are closed: {described.join(", ")}."
    }
    :coin_fell(coin, shaken) => {
      fall = "Clink! Out falls a {coin}. On the table: {list_coins(shaken)}."
      :shaking(toy) = now.phase else return fall
      "{fall}\n  {cracks[shaken.size - 1]} {hint(shaken, toy)}"
    }
    :bought(shaker, toy, made) => {
      spare = if made.spare.is_empty() { "" } else { " Back in the pig: {list_coins(made.spare)}." }
      paid = list_coins(made.paid, " + ")
      "SOLD! {names[shaker]} pays {paid} for the {toy.name}, and wins {toy.prize} marbles.{spare}"
    }
    :cracked(toy) =>
      "CRACK! Nothing there makes {toy.price}. The coins go back, and the pig is glued."
    :settled(toy, chance, gains) => {
      var lines: List<Text> = [
        "The true odds were {chance.describe()}. The shopkeeper guessed {toy.guess * 10}%.",
      ]
      for (seat, gain) in gains {
        lines.push("  {names[seat]} {if gain > 0 { "wins" } else { "loses" }} {gain.abs()}.")
      }

      (lines + [scores(now, names)]).join("\n")
    }
    :pig_opened(stuffings) => {
      var text = "\nThe shopkeeper opens the pig and keeps what's left. Now it can be told:"
      for seat, coins in stuffings { text.add("\n  {names[seat]} put in {list_coins(coins)}") }
      text
    }
    :game_ended => "\n{game_result(now, names)}"
  }
}

// Asks the player in this seat for the move that the game is waiting for.
pub fn prompt(now: Game, seat: Size) -> Text {
  secrets = now.secrets(seat)
  reminder = "You put in {list_coins(secrets.stuffing)}."
  match now.phase {
    :stuffing => {
      request = "> Pick your secret coins: stuff{" COIN".repeat(game.coins_to_stuff)}"
      "Your purse: {list_coins(secrets.purse)}\n{request}"
    }
    :choosing => "{shelf(now)}\n{reminder}\n> Name a toy: buy TOY"
    :wagering(toy) => {
      costs = "{toy.slip_cost(:yes)} for yes or {toy.slip_cost(:no)} for no"
      """
        {reminder} You have {marbles(now.players[seat].marbles)}.
        A slip costs {costs}, and pays {shop.slip_payout} if it's right.
        > Will it be paid? Take up to {shop.max_slips} slips: bet yes N, bet no N, or pass
        """
    }
    :shaking(_) => "> Type: shake"
    :over => panic("a game that's over waits for nobody")
  }
}

// Says which coins would complete the payment.
fn hint(shaken: [Coin], toy: Toy) -> Text {
  winners =
    payment.denominations.filter(coin => payment.find(shaken + [coin], toy.price) is not none)
  if winners.is_empty() { return "No one coin will make {toy.price}." }
  "A {winners.map(coin => "{coin}").join(" or a ")} would do it."
}

// Answers `look` for the player in this seat. It leaves out what their prompt will show anyway.
pub fn look(now: Game, seat: Size, names: [Text]) -> Text {
  secrets = now.secrets(seat)
  var lines: List<Text> = ["Round {now.round} of {game.rounds}. {scores(now, names)}"]
  lines += others_purses(now, seat, names)
  if now.phase is not :choosing or not now.is_waiting_for(seat) { lines.push(shelf(now)) }
  if now.phase is :wagering(toy) | :shaking(toy) {
    lines.push(narrate(:toy_named(now.shaker(), toy), now, names))
  }

  if not now.shaken().is_empty() { lines.push("On the table: {list_coins(now.shaken())}.") }
  if secrets.wager is some(wager) {
    lines.push("Your wager: {names[seat]} {describe_wager(wager)}.")
  }

  if now.phase is not :stuffing or not now.is_waiting_for(seat) {
    lines.push("Your purse: {list_coins(secrets.purse)}")
  }

  if now.is_waiting_for(seat) {
    lines.push(prompt(now, seat))
  } else {
    lines.push("You put in {list_coins(secrets.stuffing)}. {waiting_for(now, names)}")
  }

  lines.join("\n")
}

fn others_purses(now: Game, seat: Size, names: [Text]) -> List<Text> {
  others = List.filled_by(names.size, other => other).filter(other => other != seat)
  others.map(other => "{names[other]}'s purse: {list_coins(now.public_purses[other])}")
}

pub fn explain(refusal: Refusal, now: Game, names: [Text]) -> Text {
  match refusal {
    :not_now => "You can't do that now. {waiting_for(now, names)}"
    :coins_not_in_purse => "Your purse doesn't hold those coins."
    :toy_is_sold => "That toy is sold until the next round."
    :too_few_marbles => "You don't have the marbles for that."
  }
}

fn waiting_for(now: Game, names: [Text]) -> Text {
  awaited = now.awaited_seats().map(seat => names[seat])
  action = match now.phase {
    :stuffing => "stuff the pig"
    :choosing => "name a toy"
    :wagering(_) => "bet or pass"
    :shaking(_) => "shake. Wagers are closed"
    :over => panic("a game that's over waits for nobody")
  }

  "Waiting for {awaited.join(", ")} to {action}."
}

fn shelf(now: Game) -> Text {
  var text = "  toy      price  prize  shopkeeper's guess"
  for toy in now.shelf {
    price = "{toy.price}".pad_start(5)
    prize = "{toy.prize}".pad_start(5)
    text.add("\n  {toy.name.pad_end(9)}{price}  {prize}  {toy.guess * 10}%")
  }

  text
}

fn scores(now: Game, names: [Text]) -> Text {
  counts = List.filled_by(names.size, seat => "{names[seat]} {now.players[seat].marbles}")
  "Marbles: {counts.join(", ")}."
}

pub fn game_result(now: Game, names: [Text]) -> Text {
  seats = List.filled_by(names.size, seat => seat).sorted_by(seat => -now.players[seat].marbles)
  var text = "=== The game is over ==="
  for seat in seats {
    player = now.players[seat]
    toys = if player.toys.is_empty() {
      "no toys"
    } else {
      player.toys.map(toy => toy.name).join(", ")
    }

    text.add("\n  {names[seat]}: {marbles(player.marbles)} ({toys})")
  }

  winners = now.winners()
  verb = if winners.size == 1 { "wins" } else { "share the win" }
  "{text}\n{winners.map(seat => names[seat]).join(" and ")} {verb}!"
}

fn describe_wager(wager: Wager) -> Text {
  match wager {
    :pass => "passes"
    :bet(side, slips) => "bets {side.name} x{slips}"
  }
}

fn marbles(count: Size) -> Text { count.with_noun("marble", "marbles") }

fn list_coins(coins: [Coin], separator: Str = " ") -> Text {
  coins.map(coin => "{coin}").join(separator)
}
