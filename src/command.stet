// Reads the lines that players type.
import ./game { Move, Stuffing }
import ./payment { Coin }
import ./shop { Side, Slips, Toy, Wager }

const default_room = "parlor"

// The name of a player or a room. Others see it, so it can't hold anything that would let it pass
// for a message or control a terminal.
pub type Name = Text
  where 1 <= it.size <= 16 and it.bytes.all(byte => byte is 'a'..='z' | '0'..='9')

// What a player with a seat can ask of their room.
pub type Request = start | look | invite(Name) | dismiss(Name) | play(Move)

pub type Command =
  | join(name: Name, room: Name)
  | back(room: Name, key: Text)
  | ask(Request)
  | help
  | quit

// `usage` is for a known command with the wrong words after it.
pub type BadLine = unknown | usage(Text)

// Returns none for a blank line.
pub fn parse(line: [u8]) -> Command? {
  text = line.utf8_lossy().lower_ascii()
  words = text.words().list()
  match words {
    [] => none
    ["join", name] => Command.join(parse_name(name), default_room)
    ["join", name, room] => Command.join(parse_name(name), parse_name(room))
    ["join", ..] => fail BadLine.usage("Type: join NAME, or join NAME ROOM.")
    ["back", room, key] => Command.back(parse_name(room), key)
    ["back", ..] => fail BadLine.usage("Type the whole line that you were given: back ROOM KEY")
    ["invite", name] => Command.ask(:invite(parse_name(name)))
    ["invite", ..] =>
      fail BadLine.usage("Type invite and a name for the computer, as in: invite rex")
    ["dismiss", name] => Command.ask(:dismiss(parse_name(name)))
    ["dismiss", ..] => fail BadLine.usage("Type dismiss and a computer's name, as in: dismiss rex")
    ["start"] => Command.ask(:start)
    ["look"] => Command.ask(:look)
    ["stuff", ..] => {
      coins = parse_stuffing(words[1..]) else fail BadLine.usage(
        "Type stuff and {game.coins_to_stuff} coins from your purse, as in: stuff 1 3 3 9"
      )
      Command.ask(:play(:stuff(coins)))
    }
    ["buy", ..] => {
      toy = parse_toy(words[1..])
        else fail BadLine.usage("Type buy and a toy from the shelf, as in: buy kite")
      Command.ask(:play(:choose(toy)))
    }
    ["bet", ..] => {
      bet = parse_bet(words[1..]) else fail BadLine.usage(
        "Type bet, yes or no, and 1 to {shop.max_slips} slips, as in: bet no 2"
      )
      Command.ask(:play(:wager(bet)))
    }
    ["pass"] => Command.ask(:play(:wager(:pass)))
    ["shake"] => Command.ask(:play(:shake))
    ["help"] => Command.help
    ["quit"] => Command.quit
    ["start" | "look" | "pass" | "shake" | "help" | "quit", ..] =>
      fail BadLine.usage("Type {words[0]} by itself.")
    else => fail BadLine.unknown
  }
}

fn parse_stuffing(words: [Str]) -> Stuffing? {
  var coins = List<Coin>()
  for word in words { coins.push(try Coin.of(try word.to_int())) }
  Stuffing.of(coins)
}

fn parse_toy(words: [Str]) -> Toy? {
  [name] = words else return none
  Toy.from_name(name)
}

fn parse_bet(words: [Str]) -> Wager? {
  [side, slips] = words else return none
  Wager.bet(try Side.from_name(side), try Slips.of(try slips.to_int()))
}

fn parse_name(word: Str) -> Name {
  Name.of(word) else fail BadLine.usage("A name is 1 to 16 letters or digits, from a-z and 0-9.")
}
