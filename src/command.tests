test parse {
  ""                  => none
  " \t"               => none
  "join ann"          => Command.join("ann", "parlor")
  "  JOIN Ann  Attic" => Command.join("ann", "attic")
  "quit"              => Command.quit
}

test "a name is short and plain" {
  name = each("abcdefghijklmnopq", "ann:", "a\u{1b}[2J", "zoë")
  expect parse("join {name}") fails :usage(_)
  expect parse("join ann {name}") fails :usage(_)
}

expect parse("join") fails :usage(_)
expect parse("dance") fails :unknown
expect parse([0xff, 0xfe]) fails :unknown
