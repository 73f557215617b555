// Draws a game, and tells what happens in it. A mark is written as its height and the first letter
// of its owner's color, as in 42r.
import ./cards { Hand }
import ./game
import ./house { Chain, House, Mark, Seat }
import ./sitting { Event, Sitting }

// In the order of the seats.
table Color | letter: Str | ansi_code: Int {
  red       | "r"         | 91
  blue      | "b"         | 94
  green     | "g"         | 32
  yellow    | "y"         | 33
}

// Whether a client has asked for its marks in a terminal's colors.
pub type Ink = plain | colored

fn Ink.label(self, mark: Mark) -> Text {
  color = Color.all[mark.owner]
  text = "{mark.height}{color.letter}"
  match self {
    :plain => text
    :colored => "\u{1b}[{color.ansi_code}m{text}\u{1b}[0m"
  }
}

fn name_of(shown: Sitting, seat: Seat) -> Text { shown.players[seat].name }

fn name_and_color(shown: Sitting, seat: Seat) -> Text {
  "{name_of(shown, seat)} ({Color.all[seat].name})"
}

// ## The state of the game

// Draws the game for the player in one seat, or with none for someone who's only watching.
pub fn draw(shown: Sitting, viewer: Seat?, ink: Ink) -> Text {
  claim before game.Game.hand(_, seat) { viewer == seat }

  scores = shown.game.seats().map(seat => "{name_and_color(shown, seat)} {shown.game.scores[seat]}")
  var lines: List<Text> = [
    "",
    draw_frames(shown.game.house, ink),
    "",
    "Scores: {scores.join(", ")}.",
  ]
  if viewer is some(seat) and not shown.game.is_over() {
    lines.push(describe_hand(shown.game.hand(seat)))
  }

  lines.push(prompt(shown, viewer))
  lines.join("\n")
}

// The line that says what the game is waiting for, or who won.
pub fn prompt(shown: Sitting, viewer: Seat?) -> Text {
  claim before game.Game.hand(_, seat) { viewer == seat }

  turn = shown.game.turn() else return outcome(shown)
  round = "Round {shown.game.rounds_played() + 1} of {shown.game.rounds()}"
  if shown.is_paused() {
    "{round}. Paused until a player is back."
  } else if viewer == turn {
    "{round}. Your turn: {choices(shown.game.house, shown.game.hand(turn))}."
  } else {
    "{round}. Waiting for {name_of(shown, turn)}."
  }
}

// Each frame is an upright with its marks beside it. One bare frame shows where the house goes on.
fn draw_frames(doorframes: House, ink: Ink) -> Text {
  var frames = doorframes.frames, lines = List<Text>()
  frames.push([])
  for place in reverse 0..frames[0].size + 1 {
    cells = frames.map(frame => if frame.get(place) is some(mark) {
      "|-{ink.label(mark)} "
    } else {
      "|     "
    })

    lines.push(cells.join(""))
  }

  lines.push("+=====".repeat(frames.size))
  lines.push(List.filled_by(frames.size, at => "{at + 1}".pad_end(6)).join(""))
  lines.map(line => "  {line.trim_end()}").join("\n")
}

fn describe_hand(hand: Hand) -> Text {
  numbers = hand.numbers.sorted().map(height => "{height}").join(" ")
  "Your hand: {numbers}{" eraser".repeat(hand.erasers)}"
}

fn choices(doorframes: House, hand: Hand) -> Text {
  frames = doorframes.erasable_frames().map(at => "{at + 1}")
  if hand.erasers == 0 or frames.is_empty() { return "play CARD" }
  "play CARD, or first erase FRAME ({frames.join(", ")})"
}

fn outcome(shown: Sitting) -> Text {
  winners = shown.game.leaders().map(seat => name_of(shown, seat))
  verb = if winners.size == 1 { "wins" } else { "share the win" }
  "Game over: {winners.join(" and ")} {verb}! Type start to play again."
}

// ## What happens

pub fn narrate(shown: Sitting, event: Event, ink: Ink) -> Text {
  claim game.Game.hand never called

  match event {
    :dealt => {
      players = shown.game.seats().map(seat => name_and_color(shown, seat))
      "A new game begins: {players.join(", ")}."
    }
    :out_of_time(seat) => "{name_of(shown, seat)} is out of time, so a bot takes the turn."
    :went_away(seat) => "A bot will play for {name_of(shown, seat)} until they're back."
    :handed_over(seat) => "A bot will finish the game for {name_of(shown, seat)}."
    :played(chain) => trace_play(shown, chain, ink)
    :erased(seat, chain) => trace_erase(shown, seat, chain, ink)
    :round_ended(round, top_marks) => {
      points = shown.game.seats().map(seat => "{name_of(shown, seat)} +{top_marks[seat]}")
      "Round {round} ends. Top marks: {points.join(", ")}."
    }
  }
}

fn trace_play(shown: Sitting, chain: Chain, ink: Ink) -> Text {
  name = name_of(shown, chain[0].owner)
  var text = "{name} plays {chain[0].height} and scores {chain.size}."
  for at, mark in chain {
    action = if chain.get(at + 1) is some(bumped) {
      "bumps {ink.label(bumped)}"
    } else {
      "lands on top"
    }

    text.add("\n  frame {at + 1}: {ink.label(mark)} {action}")
  }

  text
}

fn trace_erase(shown: Sitting, seat: Seat, chain: Chain, ink: Ink) -> Text {
  var text = "{name_of(shown, seat)} plays an eraser."
  for at, mark in reverse chain {
    action = match chain.get(at + 1) {
      some(returning) => "{ink.label(returning)} comes back and bumps {ink.label(mark)}"
      none => "{ink.label(mark)} comes off the top"
    }

    text.add("\n  frame {at + 1}: {action}")
  }

  "{text}\n  {chain[0].height} returns to {name_of(shown, chain[0].owner)}'s hand"
}
