// Puts rooms, events and refusals into the words that players read.
import ./command { Name }
import ./game
import ./room { Event, Room }

pub fn summary(name: Name, shown: Room) -> Text {
  "In {name}: {shown.members.map(member => member.name).join(", ")}."
}

// ## Events

pub fn narrate(event: Event) -> Text {
  match event {
    :joined(name) => "{name} joins the room."
    :left(name) => "{name} leaves the room."
  }
}

// ## Refusals

pub fn sorry(reason: Str) -> Text { "Sorry, {reason}." }

pub fn room_refusal(refusal: room.Refusal) -> Text {
  match refusal {
    :room_full => "that room already has {game.max_players} players"
    :name_taken => "that name is taken in that room"
  }
}

pub fn mistake(made: command.Mistake) -> Text {
  match made {
    :unknown_command => "that isn't a command. Type help for the list"
    :bad_name => "a name is 1 to {command.max_name_size} letters (a to z) or digits"
  }
}
