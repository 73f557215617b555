expect parse("  JOIN Den2   Ann ") == :join("den2", "ann")
expect parse("join den {"a".repeat(16)}") is :join(_, _)

test "a name is short, and only letters and digits" {
  name = each("a".repeat(17), "a.b", "gran-bot", "zoë", "\u{1b}[2J")
  expect parse("join den {name}") fails :bad_name
  expect parse("join {name} ann") fails :bad_name
}

test "a command has to have just its own arguments" {
  expect parse(
    each("", "join den", "join den ann bob", "quit now", "back den")
  ) fails :unknown_command
}

expect parse("back") == :back(none)
expect parse("BACK Den 01234ABCDE") == :back(Pass { room: "den", key: key.parse("01234abcde") })
expect parse("back d.n short") == :back(Pass { room: none, key: none })

expect parse("play 42") == :move(:play(42))
expect parse("42") == :move(:play(42))
expect parse("erase 1") == :move(:erase(0))
expect parse("erase 0") fails :bad_number
expect parse("start 0") == :start(0)

expect parse(" sAy   Ready,  Bob? Olé!  ") == :say("Ready,  Bob? Olé!")
expect parse("say\tsay") == :say("say")
expect parse(each("say", "SAY  ")) == :say("")
expect parse(each("sayhello", "say: hello", "says hello")) fails :unknown_command

test "a number is plain digits, and not huge" {
  number = each("-1", "+1", "1.5", "ten", "9223372036854775807", "9".repeat(30))
  expect parse("{each("play", "erase", "start")} {number}") fails :bad_number
}

test "no line makes the parser panic" (line: List<u8>) {
  _ = parse(line) catch _ {}
}
