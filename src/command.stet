// What a client can type.
import ./board { Ink }
import ./game { Move }
import ./key { Key }

pub const max_name_size = 16

// A player's or a room's. Others see it, so it can't hold anything that could pass for a message.
pub type Name = Text
  where 1 <= it.size <= max_name_size and it.bytes.all(byte => byte is 'a'..='z' | '0'..='9')

// A word that can't be a name or a key is none, and is refused like any other wrong one.
pub data Pass { room: Name?, key: Key? }

pub type Command =
  | rooms
  | join(room: Name, name: Name)
  | back(Pass?)
  | leave
  | start(bots: Size?)
  | move(Move)
  | say(words: Text)
  | look
  | color(Ink)
  | rules
  | help
  | quit

pub type Mistake = unknown_command | bad_name | bad_number

pub const help = """
  Commands:
    rooms           list the rooms that have space
    join ROOM NAME  enter a room, which is made if it's new
    back ROOM KEY   take your seat back after being cut off
    back            take your seat back after missing turns
    leave           leave the room, and give up your seat
    start [BOTS]    deal a game to everyone in the room, and that many bots
    play CARD       play a numbered card (the number alone will do)
    erase [FRAME]   play an eraser on that frame, or where the last chain ended
    say WORDS       talk to everyone in the room
    look            show the game again
    color on|off    show marks in color, if your terminal can
    rules           explain the game
    help            show this list
    quit            hang up
  """

// Ignores case and extra spaces, except within what's said.
pub fn parse(line: [u8]) -> Command fails Mistake {
  typed = line.utf8_lossy()
  text = typed.lower_ascii()
  match text.words().list() {
    ["rooms"] => :rooms
    ["join", room, name] => :join(parse_name(room), parse_name(name))
    ["back"] => :back(none)
    ["back", room, word] => :back(Pass { room: Name.of(room), key: key.parse(word) })
    ["leave"] => :leave
    ["start"] => :start(none)
    ["start", bots] => :start(parse_number(bots))
    ["play", card] => :move(:play(parse_number(card)))
    [card] if card[0].is_digit() => :move(:play(parse_number(card)))
    ["erase"] => :move(:erase(none))
    ["erase", frame] => :move(:erase(parse_frame(frame)))
    ["say", ..] => :say(typed.trim()["say".size..].trim())
    ["look"] => :look
    ["color", "on"] => :color(:colored)
    ["color", "off"] => :color(:plain)
    ["rules"] => :rules
    ["help"] => :help
    ["quit"] => :quit
    else => fail Mistake.unknown_command
  }
}

fn parse_name(word: Str) -> Name { Name.of(word) else fail Mistake.bad_name }

fn parse_number(word: Str) -> Size {
  number = word.parse_digits(10) else fail Mistake.bad_number
  Size.of(number) else fail Mistake.bad_number
}

// Players count frames from 1.
fn parse_frame(word: Str) -> Size { Size.of(parse_number(word) - 1) else fail Mistake.bad_number }
