expect parse("  JOIN Den2   Ann ") == :join("den2", "ann")
expect parse("join den {"a".repeat(16)}") is :join(_, _)

test "a name is short, and only letters and digits" {
  name = each("a".repeat(17), "a.b", "gran-bot", "zoë", "\u{1b}[2J")
  expect parse("join den {name}") fails :bad_name
  expect parse("join {name} ann") fails :bad_name
}

test "a command has to have just its own arguments" {
  expect parse(each("", "join den", "join den ann bob", "quit now")) fails :unknown_command
}
