import random
import ./helpers { seeded_deck }
import ./room { Member }

// Someone who follows a game with pencil and paper, from nothing but what they're sent. They move
// the marks as the traces say, and check the rules, the drawing and the scores against their notes.
type Follower {
  frames: List<List<Text>> = List.filled(33, []),  // Marks as they're written, from the floor up.
  scores: List<(Text, Int)> = [],                  // By seat.
  points_named: Int = 0,                           // What the latest play said that it scored.
  last_removed: Text = "",
  drawing: List<Text> = [],  // The rows so far, from the top.
  has_seen_the_end: Bool = false,
}

const punctuation = ascii_set("rbgy.,:+")

// Reads a mark's height, a frame or some points.
fn number_in(word: Str) -> Int {
  word.trim_chars(punctuation).to_int() else panic("not a number")
}

fn Follower.marks_on(self, frame: Str) -> read List<Text> { @frames[number_in(frame) - 1] }

fn Follower.change(edit self, frame: Str, added: Str?, removed: Str?) {
  edit marks = @frames[number_in(frame) - 1]
  if removed is some(gone) {
    _ = marks.remove(marks.find_where(mark => mark == gone) else panic("that mark isn't there"))
    @last_removed = gone
  }

  if added is some(new) { marks.push(new) }
  marks.sort_by(mark => number_in(mark))
}

fn Follower.next_taller(self, frame: Str, mark: Str) -> Text? {
  @marks_on(frame).first_where(other => number_in(other) > number_in(mark))
}

fn Follower.add_points(edit self, name: Str, points: Int) {
  seat = @scores.find_where(((player, _)) => player == name) else panic("nobody has that name")
  @scores[seat].1 += points
}

fn Follower.read_line(edit self, line: Str) {
  match line.words().list() {
    ["A", "new", "game", "begins:", ..] => {
      @scores = line.words().list()[4..].chunks(2).map(pair => ("{pair[0]}", 0))
    }
    [name, "plays", _, "and", "scores", points] => {
      @points_named = number_in(points)
      @add_points(name, @points_named)
    }
    ["frame", frame, mark, "bumps", bumped] => {
      expect @next_taller(frame, mark) == "{bumped}"
      @change(frame, mark, bumped)
    }
    ["frame", frame, mark, "lands", "on", "top"] => {
      expect @next_taller(frame, mark) is none and number_in(frame) == @points_named
      @change(frame, mark, none)
    }
    ["frame", frame, mark, "comes", "off", "the", "top"] => {
      expect @next_taller(frame, mark) is none
      @change(frame, none, mark)
    }
    ["frame", frame, mark, "comes", "back", "and", "bumps", bumped] => {
      @change(frame, mark, bumped)
      expect @next_taller(frame, bumped) == "{mark}"
    }
    [card, "returns", "to", owner, "hand"] => {
      seat = "rbgy".find(@last_removed[2]) else panic("that isn't a color")
      expect card == @last_removed[..2] and owner == "{@scores[seat].0}'s"
    }
    ["Round", _, "ends.", ..] => @score_top_marks(line)
    ["Scores:", ..] => @check_screen(line)
    ["Game", "over:", ..] => @check_winners(line)
    [first, ..] if first.starts_with("|") => @drawing.push(line)
    else => {}
  }
}

fn Follower.score_top_marks(edit self, line: Str) {
  var points = List<Text>()
  for seat, edit score in @scores {
    tops = @frames.count(marks => marks.last() is some(top) and top[2] == "rbgy"[seat])
    score.1 += tops
    points.push("{score.0} +{tops}")
  }

  expect line.ends_with("Top marks: {points.join(", ")}.")
}

fn Follower.check_screen(edit self, scores_line: Str) {
  var drawn = List.filled(@frames.size, List<Text>())
  for row in reverse @drawing {
    for at, cell in row.split('|').list()[1..] {
      if cell.trim().strip_prefix("-") is some(mark) { drawn[at].push(mark) }
    }
  }

  @drawing.clear()
  expect drawn == @frames
  expect @frames.map(marks => -marks.size).is_sorted()

  shown = scores_line.words().list()[1..].chunks(3).map(said => ("{said[0]}", number_in(said[2])))
  expect shown == @scores
}

fn Follower.check_winners(edit self, line: Str) {
  best = @scores.map(((_, score)) => score).max()
  for (name, score) in @scores { expect line.words().has(name) == (score == best) }

  @has_seen_the_end = true
}

// Ann plays at random, and often tries an eraser. Sometimes she leaves the turn to a bot.
fn next_events(edit den: Room, edit rng: random.Rng) -> List<Event> {
  if den.is_paused() {
    return if rng.below(2) == 0 { den.return_in_room(0, none, "den") } else { den.stop_waiting() }
  }

  hand = (den.latest else panic("a game was dealt")).game.hand(0).numbers
  move: game.Move = match rng.below(40) {
    0 => return den.play_overdue_turn(Clock.monotonic() + room.turn_time)
    1..=5 => :erase(none)
    6..=15 => :erase(rng.below(5))
    else => :play(hand[rng.below(hand.size)])
  }

  den.make_move(0, move) catch game.Refusal(_) { [] }
}

test "the traces, the drawing, the scores and the winner all tell the same game" (seed: Int) {
  var rng = random.new(seed), den = Room(), follower = Follower {}
  _ = den.join(Member { client: 0, name: "ann" }, Clock.monotonic())
  var events = den.start(1 + rng.below(3), seeded_deck(seed))
  loop {
    den.update_turn_clock(events, Clock.monotonic())
    for line in news("den", den, "ann", events, :plain).lines() { follower.read_line(line) }
    if not den.has_game_on() { break }
    events = next_events(edit den, edit rng)
  }

  expect follower.has_seen_the_end
}
