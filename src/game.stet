// The rules of one game. A move goes in, and out come the events that the whole room may hear.
part promises

import ./money { Money }
import ./odds { Chance }
import ./payment { Coin, Payment }
import ./shop { Toy, Wager }

pub const min_players = 3
pub const max_players = 6
pub const rounds = 3
pub const starting_marbles = 50
pub const max_shakes = 4

// Each player puts in as many coins as a turn can take out, so the pig never runs dry.
pub const coins_to_stuff = max_shakes

pub type PlayerCount = Int where min_players <= it <= max_players
pub type Stuffing = List<Coin> where it.size == coins_to_stuff

pub type Phase = stuffing | choosing | wagering(Toy) | shaking(Toy) | over
pub type Move = stuff(Stuffing) | choose(Toy) | wager(Wager) | shake
pub type Refusal = not_now | coins_not_in_purse | toy_is_sold | too_few_marbles

pub type Event =
  | stuffed(seat: Size)
  | turn_began(shaker: Size)
  | toy_named(shaker: Size, toy: Toy)
  | wager_sealed(seat: Size)
  | wagers_closed(wagers: List<(Size, Wager)>)
  | coin_fell(coin: Coin, shaken: List<Coin>)
  | bought(shaker: Size, toy: Toy, payment: Payment)
  | cracked(toy: Toy)
  | settled(toy: Toy, chance: Chance, gains: List<(Size, Int)>)
  | pig_opened(stuffings: List<List<Coin>>)
  | round_began(round: Int)
  | game_ended

pub data Player { marbles: Size = starting_marbles, toys: List<Toy> = [] }

pub type Game {
  pub readonly players: List<Player>,
  pub readonly phase: Phase = :stuffing,
  pub readonly round: Size = 1,
  pub readonly shelf: List<Toy> = Toy.all,
  pub readonly paid: List<Coin> = [],  // for toys, in this round
  turns_taken: Size = 0,               // in this round
  money: Money,
  stuffings: List<List<Coin>>,  // what each seat put in this round
  wagers: List<Wager?>,         // each seat's, on this attempt

  // Each seat's purse as it was when the round began, which anyone can count from the rounds
  // before. Leaving out this round's coins any sooner would tell which they were.
  pub readonly public_purses: List<List<Coin>>,
}
  claim min_players <= @players.size <= max_players and 1 <= @round <= rounds
  claim @money.purses.size == @stuffings.size == @wagers.size == @players.size
  claim @turns_taken < @players.size or @phase is :over

  // A public purse has the coins that its player still has, and those that they put in this round.
  claim @public_purses.size == @players.size
  claim every seat, shown in @public_purses {
    money.is_remainder(@money.purses[seat], shown, @stuffings[seat])
  }

  // Wagers are only held during an attempt, and never for the shaker.
  claim every seat, wager in @wagers {
    wager is none or (@phase is :wagering(_) | :shaking(_) and seat != @shaker())
  }

  // The pig never survives a fourth coin.
  claim @money.shaken.size < 4

  // Coins are only out of the pig once the wagers have closed.
  claim @money.shaken.is_empty() or @phase is :shaking(_)

  // From then on the wagers stay as they are, until the attempt ends and they're cleared.
  claim every method {
    if old @phase is :shaking(_) {
      if @phase is :shaking(_) {
        @wagers == old @wagers
      } else {
        @wagers.all(wager => wager is none)
      }
    }
  }

pub fn new(players: PlayerCount) -> Game {
  claim result.phase is :stuffing and result.round == 1 and result.shaker() == 0
  claim result.players.size == players and result.paid.is_empty()
  claim every player in result.players { player.marbles == 50 and player.toys.is_empty() }
  claim is_funded(result)
  claim every purse in result.public_purses {
    purse == [1, 1, 1, 3, 3, 3, 5, 5, 5, 7, 7, 7, 9, 9, 9]
  }

  dealt = money.deal(players)
  Game {
    players: List.filled(players, Player {}),
    public_purses: dealt.purses,
    money: dealt,
    stuffings: List.filled(players, []),
    wagers: List.filled(players, none),
  }
}

// Whose turn it is. Each round starts one seat further on, since later turns have seen more.
pub fn Game.shaker(self) -> Size { (@round - 1 + @turns_taken) % @players.size }

pub fn Game.shaken(self) -> [Coin] { @money.shaken }
pub fn Game.coins_in_pig(self) -> Size { @money.pig.size }

// The seats that win if the game ends now. Players who tie for the most marbles share the win.
pub fn Game.winners(self) -> List<Size> {
  claim not result.is_empty()
  claim every seat in 0..@players.size {
    result.has(seat) == @players.all(other => other.marbles <= @players[seat].marbles)
  }

  most = @players.map(player => player.marbles).max() else panic("a game has players")
  @seats().filter(seat => @players[seat].marbles == most)
}

// What only the player in one seat may be told.
pub data Secrets { purse: List<Coin>, stuffing: List<Coin>, wager: Wager? }

pub fn Game.secrets(self, seat: Size) -> Secrets {
  Secrets { purse: @money.purses[seat], stuffing: @stuffings[seat], wager: @wagers[seat] }
}

pub fn Game.is_waiting_for(self, seat: Size) -> Bool {
  match @phase {
    :stuffing => @stuffings[seat].is_empty()
    :choosing | :shaking(_) => seat == @shaker()
    :wagering(_) => seat != @shaker() and @wagers[seat] is none
    :over => false
  }
}

pub fn Game.awaited_seats(self) -> List<Size> {
  claim result == @seats().filter(seat => has_to_move(self, seat))

  @seats().filter(seat => @is_waiting_for(seat))
}

fn Game.seats(self) -> List<Size> { List.filled_by(@players.size, seat => Size(seat)) }

// The move that's made for a player whom the game is waiting for, if they don't make their own.
pub fn Game.default_move(self, seat: Size) -> Move {
  claim if has_to_move(self, seat) { is_allowed(self, seat, result) }
  claim if result is :wager(wager) { wager is :pass }
  claim if result is :choose(toy) { @shelf.all(other => other.guess <= toy.guess) }

  // The coins are drawn at random, or the others would know what went in.
  claim if result is :stuff(coins) {
    is_drawn_from(@money.purses[seat], coins, Random.below.calls)
  }

  match @phase {
    :stuffing => :stuff(draw_stuffing(@money.purses[seat]))
    :choosing =>
      :choose(@shelf.max_by(toy => toy.guess) else panic("there are more toys than players"))
    :wagering(_) => :wager(:pass)
    :shaking(_) => :shake
    :over => panic("a game that's over waits for nobody")
  }
}

pub fn draw_stuffing(purse: [Coin]) -> Stuffing {
  claim is_drawn_from(purse, result, Random.below.calls)
  claim money.holds(purse, result)

  var left = copy purse, coins = List<Coin>()
  for drawn in 0..coins_to_stuff {
    invariant coins.size == drawn and money.is_remainder(left, purse, coins)
    invariant left == left_after(purse, Random.below.calls)

    coins.push(left.remove(Random.below(left.size)))
  }

  coins
}

// The claims are grouped under README.md's names for the rules, and promises.stet spells them out.
pub fn Game.play(edit self, seat: Size, move: Move) -> List<Event> fails Refusal {
  // Moves: just the allowed ones are taken. A refusal gives the right reason, and changes nothing.
  claim succeeds == is_allowed(old self, seat, move)
  claim if fails { identical(self, old self) }
  claim if fails refusal { refusal == reason_against(old self, seat, move) }

  // Wagers: none is taken once a coin has fallen.
  claim if move is :wager(_) and not (old @money.shaken).is_empty() { fails }

  // Wagers: one that's in time and affordable is taken, as it was made.
  claim if move is :wager(wager)
      and old @phase is :wagering(toy)
      and (old self).is_waiting_for(seat) {
    if wager.cost(toy) <= (old @players)[seat].marbles { succeeds and @wagers[seat] == wager }
  }

  // Wagers: nobody's move changes another's, short of settling it.
  claim if @phase is :wagering(_) | :shaking(_) {
    every other, wager in @wagers { other == seat or wager == (old @wagers)[other] }
  }

  // Turns: the game moves on once everyone has made their move, and goes round the table.
  claim if succeeds { moves_on(old self, self, move) }

  // Secrets: neither the events nor the public purses tell of coins or wagers too soon.
  claim if succeeds { keeps_secrets(old self, self, seat, move, result) }
  claim if succeeds { shows_only_revealed_coins_gone(old self, self) }

  // Secrets: what each player put in stays on record until the pig is opened.
  claim if move is not :stuff(_) and @phase is not :stuffing | :over {
    @stuffings == old @stuffings
  }

  // Coins: only a stuffing takes any from a purse, and then from the player's own.
  claim if succeeds {
    match move {
      :stuff(coins) => stuffs_own_coins(old self, self, seat, coins)
      :choose(_) | :wager(_) => identical(@money, old @money)
      :shake => @money.purses == old @money.purses
    }
  }

  // Chance: a shake draws one coin from the pig, and no other move draws any.
  claim Money.shake.calls.size == Int(succeeds and move is :shake)

  // Buying: that coin and those before it decide whether the toy is sold or the pig cracks.
  claim if succeeds and old @phase is :shaking(toy) {
    every Money.shake returned coin { shakes_out(old self, self, toy, coin, result) }
  }

  // Marbles: they and the toys change hands only when an attempt ends, by just what was won or
  // lost.
  claim move is :shake or @players == old @players
  claim if succeeds and old @phase is :shaking(toy) {
    every Money.shake returned coin { pays_out(old self, self, toy, coin) }
  }

  // Odds: an attempt ends with its true ones.
  claim if succeeds and old @phase is :shaking(toy) { shows_true_odds(old self, self, toy, result) }

  // Computers: the payments that they go by are just those that everyone was told of.
  claim if succeeds { notes_payments(old self, self, result) }

  // Nothing runs out: a new game is funded, and only a move changes one, so every game always is.
  claim stays_funded(old self, self)

  if not @is_waiting_for(seat) { fail Refusal.not_now }
  match (move, @phase) {
    (:stuff(coins), :stuffing) => @stuff(seat, coins)
    (:choose(toy), :choosing) => @choose(toy)
    (:wager(wager), :wagering(toy)) => @place_wager(seat, toy, wager)
    (:shake, :shaking(toy)) => @shake(toy)
    else => fail Refusal.not_now
  }
}

fn Game.stuff(edit self, seat: Size, coins: Stuffing) -> List<Event> {
  require @phase is :stuffing and @stuffings[seat].is_empty()
  claim stays_funded(old self, self)

  if not @money.stuff(seat, coins) { fail Refusal.coins_not_in_purse }
  @stuffings[seat] = coins.sorted()
  if not @awaited_seats().is_empty() { return [:stuffed(seat)] }

  @phase = :choosing
  [:stuffed(seat), :turn_began(@shaker())]
}

fn Game.choose(edit self, toy: Toy) -> List<Event> {
  require @phase is :choosing
  claim stays_funded(old self, self)

  if not @shelf.has(toy) { fail Refusal.toy_is_sold }
  @phase = :wagering(toy)
  [:toy_named(@shaker(), toy)]
}

fn Game.place_wager(edit self, seat: Size, toy: Toy, wager: Wager) -> List<Event> {
  require @phase == :wagering(toy) and seat != @shaker()
  claim stays_funded(old self, self)

  // The marbles only move when it's settled, or the scores would give a sealed wager away.
  if wager.cost(toy) > @players[seat].marbles { fail Refusal.too_few_marbles }
  @wagers[seat] = wager
  if not @awaited_seats().is_empty() { return [:wager_sealed(seat)] }

  @phase = :shaking(toy)
  [:wager_sealed(seat), :wagers_closed(@placed_wagers())]
}

fn Game.placed_wagers(self) -> List<(Size, Wager)> {
  var placed = List<(Size, Wager)>()
  for seat, wager in @wagers {
    if wager is some(made) { placed.push((seat, made)) }
  }

  placed
}

// Game.play's claims about a shake rest on these.
fn Game.shake(edit self, toy: Toy) -> List<Event> {
  require @phase is :shaking(_)

  // Chance: just one coin is drawn.
  claim Money.shake.calls.size == 1

  // Buying and marbles: the shaker gets the toy and its prize exactly when the coins that have
  // fallen, with this one, can pay for it. The wagers are settled when the attempt ends.
  claim every Money.shake returned fallen { shakes_out(old self, self, toy, fallen, result) }
  claim every Money.shake returned fallen { pays_out(old self, self, toy, fallen) }

  // Coins: none leaves a purse, or goes back to one.
  claim @money.purses == old @money.purses

  // Turns: the end of an attempt passes the turn on.
  claim moves_on(old self, self, :shake)

  // Secrets: who put in what stays on record, and is told only once the round is over.
  claim @phase is :stuffing | :over or @stuffings == old @stuffings
  claim keeps_secrets(old self, self, (old self).shaker(), :shake, result)
  claim shows_only_revealed_coins_gone(old self, self)

  // Odds: an attempt ends with its true ones.
  claim shows_true_odds(old self, self, toy, result)

  // Computers: the payments that they go by are just those that everyone was told of.
  claim notes_payments(old self, self, result)

  // Nothing runs out: this is stays_funded, which is only proved here a part at a time.
  claim if pig_will_last(old self) { pig_will_last(self) }
  claim if purses_will_last(old self) { purses_will_last(self) }
  claim if wagers_are_covered(old self) { wagers_are_covered(self) }

  coin = @money.shake()
  var events: List<Event> = [:coin_fell(coin, @money.shaken)]
  pig_at_start = @money.pig + @money.shaken
  made = @money.pay(toy.price)
  if made is some(purchase) {
    @shelf.retain(other => other != toy)
    @paid.extend(purchase.paid)
    @players[@shaker()].toys.push(toy)
    @players[@shaker()].marbles += toy.prize
    events.push(:bought(@shaker(), toy, purchase))
  } else if @money.shaken.size == max_shakes {
    @money.put_back_shaken()
    events.push(:cracked(toy))
  } else {
    return events
  }

  gains = @settle_wagers(toy, made is not none)
  chance = odds.of_paying(pig_at_start, max_shakes, toy.price)
  proof odds.chance_ignores_order(
    chance,
    pig_at_start,
    old @money.pig + old @money.shaken,
    4,
    toy.price,
  )
  events.push(:settled(toy, chance, gains))
  events + @end_turn()
}

fn Game.settle_wagers(edit self, toy: Toy, was_bought: Bool) -> List<(Size, Int)> {
  claim identical(self, Game { ..old self, players: @players })
  claim every seat, player in @players {
    player.toys == (old @players)[seat].toys
      and player.marbles
        == (old @players)[seat].marbles
          + if seat == @shaker() { 0 } else { winnings(old self, seat, toy, was_bought) }
  }

  var gains = List<(Size, Int)>()
  for seat in 0..@players.size {
    wager = @wagers[seat] else continue
    gain = wager.gain(toy, was_bought)
    @players[seat].marbles += gain
    if wager is :bet(_, _) { gains.push((seat, gain)) }
  }

  gains
}

fn Game.end_turn(edit self) -> List<Event> {
  require @money.shaken.is_empty() and @phase is :shaking(_)
  claim passes_turn(old self, self)
  claim @players == old @players and (@phase is :stuffing or @shelf == old @shelf)
  claim @phase is :choosing | :stuffing | :over
  claim @paid == if @phase is :stuffing { [] } else { old @paid }
  claim @money.purses == old @money.purses and @money.shaken.is_empty()
  claim if @phase is :choosing {
    identical(@money, old @money)
  } else {
    @money.pig.is_empty() and @money.till == old @money.till + old @money.pig
  }

  @wagers = List.filled(@players.size, none)
  @turns_taken += 1
  if @turns_taken < @players.size {
    @phase = :choosing
    return [:turn_began(@shaker())]
  }

  @money.empty_pig_into_till()
  opened = Event.pig_opened(replace(edit @stuffings, List.filled(@players.size, [])))
  @public_purses = @money.purses
  if @round == rounds {
    @phase = :over
    return [opened, :game_ended]
  }

  @round += 1
  @turns_taken = 0
  @shelf = Toy.all
  @paid.clear()
  @phase = :stuffing
  [opened, :round_began(@round)]
}
