// Puts rooms, events and refusals into the words that players read.
import ./board { Ink }
import ./cards
import ./command { Name }
import ./game
import ./key { Key }
import ./room { Event, Room }
import ./sitting { Player }

pub const rules: Text = """
  How to play:
    Cards are heights, from {cards.shortest} to {cards.tallest} inches. You're dealt {game.hand_size}, and draw one a turn.
    Play a card to put your mark on frame 1. It bumps the shortest mark taller
    than itself to frame 2, where the same thing happens, and so on, until a
    mark finds nothing taller and lands on top. 42r is red's mark at 42 inches.
  Scoring:
    A chain that ends on frame 3 scores 3, and so on. After each round, the top
    mark of every frame scores 1 for its owner. Short cards make long chains, and
    tall ones stay on top. The highest score after the last round wins.
  Erasers:
    The deck has {cards.eraser_count}. Before you play your card, you may erase from any frame that
    has more marks than the next. Its top mark goes back a frame and bumps the
    tallest mark shorter than itself, and so on, until a mark comes off frame 1
    and returns to its owner's hand. Points that were scored stay scored.
  Turns:
    The lead moves on by one seat each round. You have {room.turn_time.seconds()} seconds for a turn.
  Coming back:
    If you're cut off or miss two turns in a row, a bot plays for you. Type back
    ROOM KEY, with the key that you got at the deal, or just back if you're still
    in the room. You can do that {sitting.max_returns} times in a game, but not after leave or quit.
    With nobody playing, the game pauses for up to {room.pause_time.seconds() / 60} minutes.
  """

pub fn summary(name: Name, shown: Room) -> Text {
  names = shown.members.map(member => member.name).join(", ")
  "In {name}: {names}.{if shown.has_game_on() { " A game is on." } else { "" }}"
}

// Shows a member the room's game.
pub fn scene(shown: Room, viewer: Name, ink: Ink) -> Text {
  current = shown.latest else return "Type start when everyone is here."
  board.draw(current, current.seat_of(viewer), ink)
}

pub fn look(room_name: Name, shown: Room, viewer: Name, ink: Ink) -> Text {
  "{summary(room_name, shown)}\n{scene(shown, viewer, ink)}"
}

// ## Events

// Tells a member what has happened. If that changed the game, or they've just come back to it, it
// shows the game too.
pub fn news(room_name: Name, shown: Room, viewer: Name, events: [Event], ink: Ink) -> Text {
  var parts = narrate_all(shown, events, ink)
  if events.find(:in_game(:dealt)) is some(at) and shown.key_of(viewer) is some(own) {
    parts.insert(at + 1, way_back(room_name, own))
  }

  if events.has(:came_back(viewer)) {
    parts.push(look(room_name, shown, viewer, ink))
  } else if shown.latest is some(current) and events.any(event => event is :in_game(_)) {
    parts.push(
      if events.any(event => calls_for_drawing(current.players, event)) {
        scene(shown, viewer, ink)
      } else {
        board.prompt(current, current.seat_of(viewer))
      }
    )
  }

  parts.join("\n")
}

// This is public only so that secrecy.stet can prove that it gives nothing away, as a step toward
// proving that of `news`.
pub fn narrate_all(shown: Room, events: [Event], ink: Ink) -> List<Text> {
  events.map(event => narrate(shown, event, ink))
}

fn way_back(room_name: Name, own: Key) -> Text {
  "If you're cut off, connect again and type: back {room_name} {own.spell()}"
}

// When someone who has come back goes again, the prompt alone is shown. A drawing each time would
// let the players overflow a slow reader's outbox.
fn calls_for_drawing(players: [Player], event: Event) -> Bool {
  match event {
    :in_game(:went_away(seat) | :handed_over(seat)) => players[seat].returns == 0
    :in_game(_) => true
    :joined(_) | :left(_) | :came_back(_) => false
  }
}

fn narrate(shown: Room, event: Event, ink: Ink) -> Text {
  match event {
    :joined(name) => "{name} joins the room."
    :left(name) => "{name} leaves the room."
    :came_back(name) => "{name} is back."
    :in_game(happened) =>
      board.narrate(shown.latest else panic("the room has a game"), happened, ink)
  }
}

// ## Refusals

pub fn sorry(reason: Str) -> Text { "Sorry, {reason}." }

pub fn room_refusal(refusal: room.Refusal) -> Text {
  match refusal {
    :room_full => "that room already has {game.max_players} players"
    :room_busy => "too many people are coming and going in that room. Try again in a moment"
    :name_taken => "that name is taken in that room"
    :name_has_seat => "that name has a seat there. Type back ROOM KEY, or join another room"
    :game_in_progress => "a game is already on"
    :wrong_player_count => "a game has {game.min_players} to {game.max_players} players, with bots"
    :not_playing => "you aren't in a game"
    :away => "a bot has your seat. Type back"
    :already_in_room => "you're already in a room. Type leave first"
    :already_seated => "you already have your seat"
    :no_seat => "there's no seat to go back to"
    :talking_too_fast => "you're talking too fast. Try again in a moment"
  }
}

pub table game_refusal(refusal: game.Refusal) -> Str {
  :game_over          => "the game is over. Type start to play again"
  :not_your_turn      => "it isn't your turn"
  :card_not_held      => "you don't hold that card"
  :no_eraser          => "you don't hold an eraser"
  :no_last_chain      => "there's no last chain to undo. Type erase FRAME"
  :frame_not_erasable => "an eraser has to start on a frame with more marks than the next"
}

pub fn mistake(made: command.Mistake) -> Text {
  match made {
    :unknown_command => "that isn't a command. Type help for the list"
    :bad_name => "a name is 1 to {command.max_name_size} letters (a to z) or digits"
    :bad_number => "that isn't a number you can use there"
  }
}
