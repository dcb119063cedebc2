expect parse("new 4") == :new_game(4, [])
expect parse("new 3 Easy HARD") == :new_game(3, [:easy, :hard])
expect parse("Add HARD") == :add(:hard)
expect parse("leave") == :leave
expect parse("Leave EASY") == :hand_over(:easy) and parse("leave hard") == :hand_over(:hard)
expect parse("join 17") == :join(17)
expect parse("  STAKE  Alfie\tB2 ") == :in_game(:play(:stake(:alfie, 13)))
expect parse("rope h 2.5") == :in_game(:play(:rope(:hazel, 5)))
expect parse("try fence l12 down") == :in_game(:preview(:fence(143, :down)))
expect parse("reach c") == :in_game(:reach(:clover))

expect parse_back("back \t 0a1b") == "0a1b"
expect parse_back("back 0a 1b") == "0a 1b"
expect parse_back("back") is none and parse_back("backer 0a1b") is none

test "a line that's nearly a command is refused" {
  line = each(
    "new",
    "new 1",
    "new 5",
    "new easy",
    "new 2 medium",
    "new 3 easy 2",
    "join",
    "join x",
    "join 99999999999999999999",
    "add",
    "add medium",
    "add easy hard",
    "leave medium",
    "leave easy hard",
    "try",
    "try try pass",
    "try board",
    "pass it",
    "stake a",
    "stake z a1",
    "stake a m1",
    "stake a a1 a2",
    "rope a 7",
    "rope a 0",
    "fence a1",
    "fence a1 up",
    "reach",
    "reach a b",
    "mow",
  )
  expect parse(line) fails Unreadable { .. }
}

test "no argument causes a panic, or comes back in a hint" (first: Text, second: Text) {
  for verb in [
    "", "new", "new 3", "join", "add", "leave", "reach", "stake", "rope", "rope a", "fence",
    "try stake a",
  ] {
    for line in ["{verb} {first}", "{verb} {first} {second}\u{1b}"] {
      _ = parse(line) catch e { expect e.hint.bytes.all(byte => byte is ' '..='~') }
    }
  }
}
