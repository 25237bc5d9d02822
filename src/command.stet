// Reads the lines that players type.

const default_room = "parlor"

// The name of a player or a room. Others see it, so it can't hold anything that would let it pass
// for a message or control a terminal.
pub type Name = Text
  where 1 <= it.size <= 16 and it.bytes.all(byte => byte is 'a'..='z' | '0'..='9')

pub type Command = join(name: Name, room: Name) | quit

// `usage` is for a known command with the wrong words after it.
pub type BadLine = unknown | usage(Text)

// Returns none for a blank line.
pub fn parse(line: [u8]) -> Command? {
  text = line.utf8_lossy().lower_ascii()
  match text.words().list() {
    [] => none
    ["join", name] => Command.join(parse_name(name), default_room)
    ["join", name, room] => Command.join(parse_name(name), parse_name(room))
    ["join", ..] => fail BadLine.usage("Type: join NAME, or join NAME ROOM.")
    ["quit"] => Command.quit
    else => fail BadLine.unknown
  }
}

fn parse_name(word: Str) -> Name {
  Name.of(word) else fail BadLine.usage("A name is 1 to 16 letters or digits, from a-z and 0-9.")
}
