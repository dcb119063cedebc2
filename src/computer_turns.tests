// Games with computers in them, and the order in which the computers think.
import random
import server/scenarios { close, wait }
import ./main { arrive, come_back, key_in, no_seat, receive, send, with_server }

test "the first game in README.md runs as shown" with scenarios {
  with_server(() => {
    arrive("ann")
    for id in 1..=5 {  // Each game has another garden.
      opening = send("ann", "new 2 easy\n")
      expect opening.starts_with("Game {id} begins. You're service 1, with Alfie and Bramble.\n")
      expect opening.ends_with("\nRound 1 of 24. Your turn: stake, rope, fence or pass.\n")

      news = send("ann", "rope alfie 1\n")
      lines = news.lines()
      expect lines[0] == "ann sets Alfie's rope to 1." and lines[3].starts_with("easy-1 ")
      for at in [1, 2, 4, 5] { expect lines[at].count(" trims ") == 2 }
      expect lines.last() == "Round 2 of 24. Your turn: stake, rope, fence or pass."
      _ = send("ann", "leave\n")
    }
  })
}

test "a computer moves by itself, and the board is sent when the turn comes back" with scenarios {
  with_server(() => {
    arrive("ann")
    opening = send("ann", "new 3 easy hard\n")
    expect opening.starts_with("Game 1 begins. You're service 1,") and opening.count("back ") == 1
    news = send("ann", "pass\n")
    expect news.contains("\neasy-1 ") and news.contains("\nhard-2 ")
    expect news.count("Coins Panels") == 1 and not news.contains("Waiting for")
    expect news.ends_with("Round 2 of 16. Your turn: stake, rope, fence or pass.\n")
  })
}

test "a game against easy" {
  var state = lobby_with_example_game(["ann", "easy"])
  rounds = state.pass_to_the_end()
  expect rounds[0].contains("\neasy-1 passes.\n") and rounds[1].contains("\neasy-1 passes.\n")
  expect rounds[2].contains("\neasy-1 moves Clover's stake to g7.\n")
  expect rounds[3].contains("\neasy-1 moves Dumpling's stake to e4.\n")
  expect rounds[23].ends_with("""
      easy-1: 202 for grass + 80 for patches - 0 in fines = 282
      ann: 97 for grass + 144 for patches - 0 in fines = 241
    easy-1 wins!
    To play again, type games or new 2.

    """)
}

test "a game against hard" {
  set_time_limit(120s)
  var state = lobby_with_example_game(["ann", "hard"])
  rounds = state.pass_to_the_end()
  expect rounds[0].starts_with("""
    ann passes.
      Alfie trims a2 (+3). Bramble trims e5 (+3).
      Clover trims k10 (+3). Dumpling trims h8 (+3).
    hard-1 puts a fence panel across from a3.
      Alfie trims a1 (+3). Bramble trims d5 (+3).
      Clover trims l11 (+3). Dumpling trims h7 (+3).

    """)
  expect rounds[0].contains("\n2 hard-1           12      2  Clover")
  expect rounds[0].ends_with("\nRound 2 of 24. Your turn: stake, rope, fence or pass.\n")
  expect rounds[1].contains("\nhard-1 puts a fence panel across from d6.\n")
  expect rounds[2].contains("\nhard-1 sets Dumpling's rope to 2.\n")
  expect rounds[3].contains("\nhard-1 sets Clover's rope to 2.\n")
  expect rounds[23].contains("  hard-1: 257 for grass + 146 for patches - 32 in fines = 371\n")
  expect rounds[23].contains(" = 70\nhard-1 wins!\n")
}

test "a game against three computers" {
  set_time_limit(120s)
  var state = lobby_with_example_game(["ann", "easy", "hard", "hard"])
  rounds = state.pass_to_the_end()
  expect rounds[0].lines().filter(line => line.starts_with("easy") or line.starts_with("hard"))
    == ["easy-1 passes.", "hard-2 sets Edna's rope to 2.", "hard-3 sets Hazel's rope to 2."]
  expect rounds.size == 12 and rounds[11].contains("""
      hard-2: 160 for grass + 173 for patches - 8 in fines = 325
      hard-3: 175 for grass + 161 for patches - 24 in fines = 312
      ann: 99 for grass + 144 for patches - 0 in fines = 243
      easy-1: 131 for grass + 60 for patches - 0 in fines = 191
    hard-2 wins!
    """)
}

test "while a computer thinks, the board waits for it, and nobody runs out of time" {
  var state = lobby_with_example_game(["ann", "hard"]), tx = Tx.for_test()
  state.act(edit tx, "ann", :play(:pass))
  expect state.sent_to("ann").lines().size == 3
  turn = state.begin_thinking()
  _ = tasks.sleep(1h)
  expect state.overdue_games(Clock.monotonic()) == []
  state.time_out(edit tx, 1, Clock.monotonic())
  expect state.sent_to("ann") == "" and state.matches.at(1).game == turn.game
  state.act(edit tx, "ann", :board)
  expect state.sent_to("ann").ends_with("\nRound 1 of 24. Waiting for hard-1.\n")
  expect state.act(edit tx, "ann", :play(:pass)) fails Refused { reason: "it isn't your turn." }

  state.finish_thinking(turn)
  expect state.overdue_games(Clock.monotonic() + 119s) == []
  expect state.overdue_games(Clock.monotonic() + 120s) == [1]
}

test "a computer's move is played once, even if the next turn is a computer's too" {
  var state = lobby_with_example_game(["ann", "easy", "easy"])
  var tx = Tx.for_test()
  state.act(edit tx, "ann", :play(:pass))
  turn = state.begin_thinking()
  for _ in 0..2 { state.finish_thinking(turn) }
  expect state.matches.at(1).game.turn == 2

  state.finish_thinking(state.begin_thinking())
  state.finish_thinking(turn)
  expect state.matches.at(1).game.turn == 0 and state.next_computer_turn() is none
}

test "a computer plays for the game as it stands, if someone leaves while it thinks" {
  var state = lobby_with_example_game(["ann", "hard", "bob"]), tx = Tx.for_test()
  state.act(edit tx, "ann", :play(:pass))
  interrupted = state.begin_thinking()
  _ = state.sent_to("bob")

  state.leave(edit tx, "ann")
  var expected = copy state.matches.at(1).game
  best = computer.choose(expected, :hard)
  expect best != computer.choose(interrupted.game, :hard)
  state.finish_thinking(interrupted)
  expect state.sent_to("bob") == "ann has left, and taken their goats home.\n"

  state.finish_thinking(state.begin_thinking())
  _ = expected.play(1, best)
  expect state.matches.at(1).game == expected
}

test "a game goes on with one person and a computer, which ignores a rival who has left" {
  set_time_limit(120s)
  var state = lobby_with_example_game(["ann", "bob", "hard"]), tx = Tx.for_test()
  for move in [Move.rope(:alfie, 12), :rope(:bramble, 12), :pass, :pass, :pass, :pass] {
    state.move("ann", move)
    state.move("bob", :pass)
  }

  expect state.matches.at(1).game.garden.accounts[1].total() == 57
  state.leave(edit tx, "bob")
  expect state.sent_to("ann").ends_with("""
    Round 7 of 16. Your turn: stake, rope, fence or pass.
    bob has left, and taken their goats home.

    """)
  expect state.pass_to_the_end()[9].contains("""
      hard-1: 168 for grass + 122 for patches - 0 in fines = 290
      ann: 170 for grass + 0 for patches - 112 in fines = 58
    hard-1 wins!
    """)
}

test "a computer plays on against someone who is cut off, until their third missed turn"
    with scenarios {
  with_server(() => {
    arrive("ann")
    key = key_in(send("ann", "new 2 easy\n"))
    close("ann")
    wait(3m)
    expect come_back("ann", key)
      .ends_with("Round 2 of 24. Your turn: stake, rope, fence or pass.\n")
    close("ann")
    wait(170s)
    expect send("other", "ann\n").ends_with("No: that name is taken. What's your name?\n")
    wait(15s)
    expect come_back("new", key) == no_seat
    expect send("new", "ann\n").starts_with("Hello, ann.")
  })
}

test "computers in several games each move once, while people move and leave at the same time"
    with scenarios {
  set_time_limit(120s)
  with_server(() => {
    for name in ["p0", "p1", "p2", "bob"] { arrive(name) }
    _ = send("p0", "new 4 easy easy\n")
    _ = send("bob", "join 1\n")
    _ = receive("p0")
    for name in ["p1", "p2"] { _ = send(name, "new 3 easy easy\n") }
    (heard, _) = simulate(only: [], () => {
      tasks.all(() => tasks.map_index(3, i => send("p{i}", "pass\n")), () => send("bob", "leave\n"))
    })

    for i, reply in heard {
      news = reply + receive("p{i}")
      expect news.count("\neasy-1 ") == 1 and news.count("\neasy-2 ") == 1
      expect send("p{i}", "board\n").contains("Round 2 of ")
      expect send("p{i}", "pass\n").starts_with("p{i} passes.")
    }
  })
}

test "computers think in the order that their turns came, and one that thinks again goes first" {
  var state = lobby_with_game(["ann", "easy", "bob"]), tx = Tx.for_test()
  for name in ["cy", "di"] { state.seat_players([name, "easy", "easy"]) }
  for name in ["ann", "di", "cy"] { state.act(edit tx, name, :play(:pass)) }

  interrupted = state.begin_thinking()
  state.leave(edit tx, "bob")
  state.finish_thinking(interrupted)
  var ids = List<Int>()
  while state.next_computer_turn() is some(turn) {
    ids.push(turn.id)
    state.finish_thinking(turn)
  }

  expect ids == [1, 3, 2, 3, 2]
}

test "a computer whose rival is connected thinks before those of abandoned games" {
  var state = Lobby {}, tx = Tx.for_test()
  for name in ["bob", "cy", "ann"] {
    state.seat_players([name, "easy"])
    state.act(edit tx, name, :play(:pass))
    if name != "ann" { state.depart(edit tx, state.session_of(name)) }
  }

  for id in [3, 1, 2] { expect state.begin_thinking().id == id }
}

test "whoever drops, returns or leaves, computers think first where someone is connected" (
  seed: u64,
) {
  var rng = random.new(seed), state = Lobby {}, tx = Tx.for_test()
  var connected = Map<Text, Int>()  // the game of each person who is seated and connected
  var line = List<Int>(), thoughts = List<ComputerTurn>()
  for id in 1..=6 {
    state.seat_players(["a{id}", "easy", "easy", "b{id}"])
    for name in ["a{id}", "b{id}"] { connected[name] = id }
  }

  for _ in 0..200 {
    id = rng.between(1, 6)
    name = "{["a", "b"][rng.below(2)]}{id}"
    match rng.below(24) {
      0..=3 => {
        expected = line.find_where(waiting => connected.values().has(waiting)) else 0
        turn = state.next_computer_turn()
        expect turn?.id == if line.is_empty() { none } else { line.remove(expected) }
        if turn is some(begun) { thoughts.push(begun) }
      }
      4..=7 if not thoughts.is_empty() => {
        turn = thoughts.remove(rng.below(thoughts.size))
        if state.matches.get(turn.id)?.game != turn.game { line.insert(0, turn.id) }
        state.play_for_computer(edit tx, turn, :pass)
      }
      8..=11 => if state.players.get(name)?.key is some(key) {
        _ = state.come_back(edit tx, key)
        connected[name] = id
      } else {
        _ = state.arrive(name)  // A namesake is no part of the game.
      }
      12..=18 => if connected.swap_remove(name) is not none {
        match rng.below(8) {
          0 => state.leave(edit tx, name)
          1 => state.hand_over(edit tx, name, :easy)
          else => state.depart(edit tx, state.session_of(name))
        }
      }
      else => state.time_out(edit tx, id, Clock.monotonic() + turn_time)
    }

    // The clock may have taken a seat, or a game may have ended.
    connected.retain((person, _) => state.players.at(person).place is not :hall)
    line.retain(waiting => state.matches.has(waiting))
    state.matches.each((other, under_way) => {
      mover = under_way.game.services[under_way.game.turn].name
      if is_computer(mover) and not thoughts.any(turn => turn.id == other) {
        line.push_unique(other)
      }
    })
  }
}
