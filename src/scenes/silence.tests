// Who is disconnected for silence, and when.
import random
import server/scenarios { wait, write_bytes }
import ../main { with_server }
import ./helpers {
  connect_and_send, gather, is_dropped_at, receive, send, silent_goodbye, start_after, take_turn,
  time_now, wait_until,
}
import /test/transcript { hand_in, way_back_in }

// ## With no game on

test "a client is dropped after half an hour of silence" with scenarios {
  with_server(() => {
    _ = send("ann", "help\n")
    wait(29m)
    expect receive("ann") == ""
    wait(1m)
    expect receive("ann") == silent_goodbye
  })
}

test "outside a game, anything that's typed breaks the silence" with scenarios {
  with_server(() => {
    _ = send("ann", each("", "help\n", "join den ann\n", "join den ann\nlo"))
    wait(20m)
    _ = send("ann", each("\n", "hlep\n", "o"))
    wait(29m + 55s)
    expect receive("ann") == ""
    wait(4s)
    expect receive("ann") == silent_goodbye
  })
}

test "a silent client is dropped after half an hour, however much it's sent" with scenarios {
  with_server(() => {
    gather("den", ["ann"])
    for _ in 0..2 {
      wait(14m)
      _ = send("bob", "join den bob\nleave\n")
      expect receive("ann") == "bob joins the room.\nbob leaves the room.\n"
    }

    wait(3m)
    expect receive("ann") == silent_goodbye
  })
}

test "with no game, silence counts the same in a room and out of one" with scenarios {
  with_server(() => {
    began = time_now()
    _ = receive("di")
    gather("den", ["ann"])
    for time in [14m, 28m] {
      wait_until(began + time)
      _ = send("bob", "join den bob\nleave\n")
    }

    expect is_dropped_at(each("ann", "di"), began + 30m)
  })
}

// ## Playing

test "someone who waited long for a game has the full time for their turn" with scenarios {
  with_server(() => {
    began = start_after(29m + 30s)
    card = hand_in(receive("ann"))[0]
    wait_until(began + 30m + 45s)
    expect send("ann", "play {card}\n").starts_with("ann plays {card} ")
    expect receive("bob").starts_with("ann plays {card} ")
  })
}

test "half a line doesn't time out in a game" with scenarios {
  with_server(() => {
    began = time_now()
    _ = send("ann", "join den ann\npla")
    wait_until(began + 29m + 30s)
    _ = send("bob", "join den bob\nstart\n")
    card = hand_in(receive("ann"))[0]
    wait_until(began + 30m + 45s)
    expect send("ann", "y {card}\n").starts_with("ann plays {card} ")
  })
}

test "a game that starts as someone's time runs out has them for good, or not at all"
    with scenarios {
  with_server(() => {
    began = time_now()
    gather("den", ["ann", "bob"])
    wait(1m)
    _ = send("bob", "look\n")
    wait_until(began + 30m + Duration.from_ms(each(-3..=3)))
    reply = simulate(only: [], () => send("bob", "start\n"))
    wait(5s)
    expect write_bytes("ann", "", 1s).is_closed() != reply.contains("begins: ann (red)")
  })
}

// ## Watching

// Cy watches a game of three, which ends after 33 minutes. Returns when it began.
fn watch_slow_game() -> Duration {
  names = ["ann", "bob", "di"]
  gather("den", names)
  began = time_now()
  _ = send("ann", "start\n")
  gather("den", ["cy"])
  for turn in 0..27 {
    wait_until(began + 33m * (turn + 1) / 27)
    _ = take_turn(names[(turn + turn / 3) % 3])
  }

  began
}

test "a watcher sees a slow game out, and then has half an hour" with scenarios {
  with_server(() => {
    began = watch_slow_game()
    expect receive("cy").contains("Game over: ")
    expect is_dropped_at("cy", began + 63m)
  })
}

test "a watcher of a slow game is dealt into the next" with scenarios {
  with_server(() => {
    wait_until(watch_slow_game() + 40m)
    expect send("bob", "start\n").contains(", cy (yellow).\n")
    for name in ["ann", "bob", "di"] { _ = take_turn(name) }

    card = hand_in(receive("cy"))[0]
    expect send("cy", "{card}\n").starts_with("cy plays {card} ")
  })
}

// ## Replaced by a bot

test "someone whose time is up when they lose the seat gets the news, and then the goodbye"
    with scenarios {
  with_server(() => {
    began = start_after(29m + 30s)
    wait_until(began + 31m + 1s)
    reply = write_bytes("ann", "", 1s)
    expect reply.contains("ann is out of time, so a bot takes the turn.\n")
    expect not reply.is_closed()

    for _ in 0..2 { _ = take_turn("bob") }
    turn_began = time_now()
    wait_until(turn_began + 88s)
    expect not write_bytes("ann", "", 1s).is_closed()

    wait_until(turn_began + 92s)
    last = write_bytes("ann", "", 1s)
    expect last.contains("A bot will play for ann until they're back.\nann plays ")
    expect last.bytes().ends_with("Waiting for bob.\n{silent_goodbye}") and last.is_closed()
    expect receive("bob").ends_with("ann leaves the room.\n")
  })
}

test "someone who has lost the seat is dropped half an hour after their last line" with scenarios {
  with_server(() => {
    began = start_after(25m)
    wait_until(began + 26m + 30s)
    for _ in 0..2 {
      wait(40s)
      _ = take_turn("bob")
    }

    wait_until(began + 29m + 23s)
    expect receive("ann").contains("A bot will play for ann until they're back.\n")
    expect is_dropped_at("ann", began + 30m)
    expect send("bob", "look\n").contains("ann leaves the room.\nIn den: bob. A game is on.\n")
  })
}

test "half a line gains no time for someone who loses the seat, even once the game is over"
    with scenarios {
  with_server(() => {
    began = start_after(25m)
    _ = send("ann", "pla")
    wait_until(began + 26m + 32s)
    for _ in 0..2 { _ = take_turn("bob") }
    wait_until(began + 29m)
    if each(false, true) { _ = send("bob", "leave\n") }
    expect is_dropped_at("ann", began + 30m)
  })
}

test "someone who loses the seat keeps the fresh start from the game before" with scenarios {
  with_server(() => {
    gather("den", ["bob"])
    _ = send("bob", "start\n")
    gather("den", ["ann"])
    wait(2m)

    // With bob gone, the bots finish his game at once.
    ended = time_now()
    _ = send("bob", "leave\n")
    wait_until(ended + 10m)
    _ = send("bob", "join den bob\nstart\n")
    wait_until(ended + 29m)
    heard = receive("ann")
    expect heard.contains("A bot will play for ann until they're back.\n")
      and heard.count("Game over") == 2
    expect is_dropped_at("ann", ended + 30m)
  })
}

test "someone who never types again is dropped, however fast new games follow" with scenarios {
  with_server(() => {
    began = time_now()
    gather("den", ["ann"])
    wait_until(began + 1m + 30s * each(0..6))

    // Each game is left to her and a bot, so it ends ten minutes after she goes away. Bob watches,
    // and types start ten times a second as that moment comes.
    var games = 0
    _ = send("bob", "join den bob0\nstart\n")
    while not write_bytes("ann", "", 10ms).is_closed() {
      expect time_now() - began < 34m
      games += 1
      _ = send("bob", "leave\njoin den bob{games}\n")
      wait_until(time_now() + 12m + 50s)
      while not send("bob", "start\n").contains("A new game begins") {}
    }

    expect games >= 3
  })
}

test "someone who's dropped for silence while away can still come back" with scenarios {
  with_server(() => {
    began = start_after(25m)
    way_back = way_back_in(receive("ann"))
    wait_until(began + 26m + 30s)
    for _ in 0..2 {
      wait(40s)
      _ = take_turn("bob")
    }

    expect is_dropped_at("ann", began + 30m)
    expect connect_and_send("ann2", way_back).starts_with("ann is back.\n")
  })
}

// ## A random crowd

// What the rules say of one connection, going only by what it types and is sent. Its half hour
// began between `earliest` and `latest`, since it's only read now and then.
type Guest {
  connection: Text,
  earliest: Duration,
  latest: Duration,
  last_read: Duration,
  name: Text? = none,  // This is none outside the room.
  is_in_game: Bool = false,
  card_to_play: Int? = none,
  is_gone: Bool = false,
}

fn Guest.new(connection: Str) -> Guest {
  now = time_now()
  Guest { connection, earliest: now, latest: now + 1s, last_read: now }
}

// Sends a line, or only listens if it's empty, and checks what arrives.
fn Guest.exchange(edit self, typed: Str) {
  began = time_now()
  reply = write_bytes(@connection, typed, 10ms)
  output = reply.bytes().utf8_lossy()
  for line in output.lines() { @follow(line, hand_in(output)) }

  @last_read = began
  @is_gone = reply.is_closed()
  if @is_gone {
    expect output.ends_with(silent_goodbye)
    expect not @is_in_game and time_now() >= @earliest + 30m
  } else if typed.is_empty() {
    expect @is_in_game or began < @latest + 30m + 2s
  } else {
    (@earliest, @latest) = (began, time_now())
  }
}

fn Guest.follow(edit self, line: Str, hand: [Int]) {
  if line.starts_with("Scores:") { @card_to_play = none }
  match line.words().list() {
    [name, "joins", ..] if @name is none => @name = "{name}"
    ["You", "leave", ..] => (@name, @is_in_game, @card_to_play) = (none, false, none)
    ["A", "new", "game", ..] | ["In", .., "game", "is", "on."] => @is_in_game = true
    ["A", "bot", .., "for", name] if @name == name.trim_suffix(".") => @is_in_game = false
    ["A", "bot", .., name, "until", _, _] if @name == name => @is_in_game = false
    ["Round", _, "of", _, "Your", "turn:", ..] => @card_to_play = hand.first()
    ["Game", "over:", ..] if @is_in_game =>
      (@is_in_game, @earliest, @latest) = (false, @last_read, time_now())
    else => {}
  }
}

fn Guest.choose_line(self, edit rng: random.Rng) -> Text {
  if @name is none { return "join den kid{rng.below(1_000_000)}\n" }
  if rng.below(60) == 0 { return "leave\n" }
  if @card_to_play is some(card) { return "{card}\n" }
  if @is_in_game { return "" }
  rng.choice(["start\n", "start 1\n", "\n", "color off\n", "", "", "", ""]) else ""
}

test "whoever comes, plays and dozes off, each is dropped just when the rules say" (seed: Int)
    with scenarios {
  set_time_limit(120s)
  with_server(() => {
    var rng = random.new(seed), guests = List<Guest>(), wakes_at = List<Duration>()
    for at in 0..2 + rng.below(3) {
      guests.push(Guest("guest{at}"))
      wakes_at.push(time_now() + 3m * rng.below(at + 1))
    }

    // The chance that each guest dozes off after a line is one in this many.
    stamina = guests.map(_ => rng.choice([1, 4, 40, 400]) else 1)
    pace = 20s * rng.below(4)
    for _ in 0..300 {
      for at, edit guest in guests {
        guest.exchange("")
        if not guest.is_gone and time_now() >= wakes_at[at] {
          line = guest.choose_line(edit rng)
          guest.exchange(line)
          nap = if rng.below(stamina[at]) == 0 { 1m * rng.below(80) } else { pace }
          if not line.is_empty() { wakes_at[at] = time_now() + nap }
        }

        if guest.is_gone {
          guest = Guest("{guest.connection}+")
          guest.exchange("")
          wakes_at[at] = time_now()
        }
      }

      wait(20s)
    }
  })
}
