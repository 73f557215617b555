// Puts rooms, events and refusals into the words that players read.
import ./board
import ./command { Name }
import ./game
import ./room { Event, Room }

pub fn summary(name: Name, shown: Room) -> Text {
  names = shown.members.map(member => member.name).join(", ")
  "In {name}: {names}.{if shown.is_playing() { " A game is on." } else { "" }}"
}

// Shows a member the room's game.
pub fn scene(shown: Room, viewer: Name) -> Text {
  current = shown.latest else return "Type start when everyone is here."
  board.draw(current, current.seat_of(viewer))
}

// ## Events

// Tells a member what has happened. If that changed the game, it shows the game too.
pub fn news(shown: Room, viewer: Name, events: [Event]) -> Text {
  var parts = events.map(event => narrate(shown, event))
  if events.any(event => event is :in_game(_)) { parts.push(scene(shown, viewer)) }
  parts.join("\n")
}

fn narrate(shown: Room, event: Event) -> Text {
  match event {
    :joined(name) => "{name} joins the room."
    :left(name) => "{name} leaves the room."
    :in_game(happened) => board.narrate(shown.latest else panic("the room has a game"), happened)
  }
}

// ## Refusals

pub fn sorry(reason: Str) -> Text { "Sorry, {reason}." }

pub fn room_refusal(refusal: room.Refusal) -> Text {
  match refusal {
    :room_full => "that room already has {game.max_players} players"
    :name_taken => "that name is taken in that room"
    :game_in_progress => "a game is already on"
    :wrong_player_count => "a game has {game.min_players} to {game.max_players} players, with bots"
    :not_playing => "you aren't in a game"
  }
}

pub table game_refusal(refusal: game.Refusal) -> Str {
  :game_over          => "the game is over. Type start to play again"
  :not_your_turn      => "it isn't your turn"
  :card_not_held      => "you don't hold that card"
  :no_eraser          => "you don't hold an eraser"
  :no_last_chain      => "there's no last chain to undo. Type erase FRAME"
  :frame_not_erasable => "an eraser has to start on a frame with more marks than the next"
}

pub fn mistake(made: command.Mistake) -> Text {
  match made {
    :unknown_command => "that isn't a command. Type help for the list"
    :bad_name => "a name is 1 to {command.max_name_size} letters (a to z) or digits"
    :bad_number => "that isn't a number you can use there"
  }
}
