// What a player can type.
import ./computer { Level }
import ./game { Direction, Move }
import ./grid
import ./herd { Goat }
import ./layout { SeatCount }
import ./rope

pub type Command =
  | help
  | rules
  | games
  | new_game(SeatCount, List<Level>)
  | join(Int)
  | add(Level)
  | leave
  | hand_over(Level)
  | quit
  | in_game(Action)

pub type Action = play(Move) | preview(Move) | board | reach(Goat)

// The hint never quotes the line, which may hold anything.
pub data Unreadable { hint: Text }

pub const computer_hint = "To play the computer, type new 2 easy."

pub const help = """
  games                  lists the games that are waiting for players
  new 2                  opens a game for 2, 3 or 4, which starts once it's full
  new 3 easy hard        opens a game with those computers in it
  join 7                 takes a seat in game 7
  add easy               seats a computer, easy or hard, while your game waits
  On your turn, one of:
    stake alfie d4       moves a goat's stake (or for short: stake a d4)
    rope alfie 2.5       sets its rope, from 1 to 6 in halves
    fence c3 across      puts a panel on c3 and d3 (or down, for c3 and c4)
    pass
  At any time:
    try rope a 3         shows what a move would reach, without making it
    reach alfie          shows how much rope each square takes, for any goat
    leave easy           leaves a computer, easy or hard, to play on for you
    board, rules, help, leave, quit
  """

// Reads a line that has at least one word.
pub fn parse(line: Str) -> Command fails Unreadable {
  lower = line.lower_ascii()
  words = lower.words().list()
  match words {
    ["help"] => :help
    ["rules"] => :rules
    ["games"] => :games
    ["leave"] => :leave
    ["quit"] => :quit
    ["board"] => :in_game(:board)
    ["new", ..] => parse_new(words[1..]) else unreadable("type new 2, new 3 or new 4.")
    ["join", ..] => :join(number(words) else unreadable("type join and a game's number."))
    ["add", ..] => :add(level(words) else unreadable("type add easy or add hard."))
    ["leave", ..] =>
      :hand_over(level(words) else unreadable("type leave, leave easy or leave hard."))
    ["reach", goat] => :in_game(:reach(parse_goat(goat)))
    ["reach", ..] => unreadable("name a goat, as in: reach alfie")
    ["try", ..] => :in_game(:preview(parse_move(words[1..], "give a move, as in: try rope a 3")))
    else => :in_game(:play(parse_move(words, "that isn't a command. Type help for a list.")))
  }
}

// Returns what follows `back` in a lower-case answer to the name prompt. By itself, it's a name.
pub fn parse_back(line: Str) -> Text? {
  words = line.words().list()
  if words is ["back", _, ..] { words[1..].join(" ") } else { none }
}

// Reads a number of seats, and then the level of each computer.
fn parse_new(words: [Str]) -> Command? {
  [count, ..] = words else return none
  var computers = List<Level>()
  for word in words[1..] { computers.push(try Level.from_name(word)) }
  :new_game(try SeatCount.of(try count.to_int()), computers)
}

fn parse_move(words: [Str], hint_if_unknown: Str) -> Move fails Unreadable {
  match words {
    ["pass"] => :pass
    ["stake", goat, square] => :stake(parse_goat(goat), parse_square(square))
    ["stake", ..] => unreadable("give a goat and a square, as in: stake alfie d4")
    ["rope", goat, length] => :rope(
      parse_goat(goat),
      rope.parse(length) else unreadable("a rope is from 1 to 6 long, in halves, such as 2.5."),
    )
    ["rope", ..] => unreadable("give a goat and a length, as in: rope alfie 2.5")
    ["fence", square, direction] => :fence(
      parse_square(square),
      Direction.from_name(direction) else unreadable("a panel goes across or down."),
    )
    ["fence", ..] => unreadable("give a square and across or down, as in: fence c3 down")
    else => unreadable(hint_if_unknown)
  }
}

fn parse_goat(word: Str) -> Goat fails Unreadable {
  herd.parse(word) else unreadable("no goat has that name.")
}

fn parse_square(word: Str) -> grid.Square fails Unreadable {
  grid.parse(word) else unreadable("the squares run from a1 to l12.")
}

// The number that follows a command, if that's all there is.
fn number(words: [Str]) -> Int? {
  if words is [_, word] { word.to_int() } else { none }
}

// The level that follows a command, if that's all there is.
fn level(words: [Str]) -> Level? {
  if words is [_, word] { Level.from_name(word) } else { none }
}

fn unreadable(hint: Str) -> never fails Unreadable { fail Unreadable { hint } }
