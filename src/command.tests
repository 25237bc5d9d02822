import ./words

test parse {
  ""                  => none
  " \t"               => none
  "join ann"          => Command.join("ann", "parlor")
  "  JOIN Ann  Attic" => Command.join("ann", "attic")
  "stuff 9 1 3 3"     => Command.ask(:play(:stuff([9, 1, 3, 3])))
  "buy Kite"          => Command.ask(:play(:choose(:kite)))
  "bet no 3"          => Command.ask(:play(:wager(:bet(:no, 3))))
  "invite Rex"        => Command.ask(:invite("rex"))
  "dismiss Rex"       => Command.ask(:dismiss("rex"))
  "quit"              => Command.quit
}

test "a name is short and plain" {
  name = each("abcdefghijklmnopq", "ann:", "a\u{1b}[2J", "zoë")
  expect parse("join {name}") fails :usage(_)
  expect parse("join ann {name}") fails :usage(_)
  expect parse("invite {name}") fails :usage(_)
}

test "a move with the wrong words gets a hint" {
  line = each(
    "join",
    "invite",
    "invite rex sue",
    "dismiss",
    "dismiss rex sue",
    "stuff 1 3 5",
    "stuff 1 3 5 7 9",
    "stuff 1 3 5 2",
    "stuff 1 3 5 99999999999999999999",
    "buy",
    "buy moon",
    "bet yes",
    "bet yes 0",
    "bet yes 4",
    "bet no -1",
    "bet maybe 1",
  )
  expect parse(line) fails :usage(_)
}

// The first word of each line in the help's list of commands.
fn listed_commands() -> List<Text> {
  words.help.lines().filter_map(line => line.strip_prefix("  ").map(it => Text(it.cut(' ').0)))
}

test "a command that the help lists is never called unknown, whatever follows it" (rest: Text) {
  expect listed_commands().size == 12
  for name in listed_commands() + ["help"] {
    _ = parse("{name} {rest}") catch bad { expect bad is :usage(_) }
  }
}

expect parse("dance") fails :unknown
expect parse([0xff, 0xfe]) fails :unknown
