// What a client can type.

pub const max_name_size = 16

// A player's or a room's. Others see it, so it can't hold anything that could pass for a message.
pub type Name = Text
  where 1 <= it.size <= max_name_size and it.bytes.all(byte => byte is 'a'..='z' | '0'..='9')

pub type Command = rooms | join(room: Name, name: Name) | leave | help | quit

pub type Mistake = unknown_command | bad_name

pub const help = """
  Commands:
    rooms           list the rooms that have space
    join ROOM NAME  enter a room, which is made if it's new
    leave           leave the room
    help            show this list
    quit            hang up
  """

// Ignores case and extra spaces.
pub fn parse(line: [u8]) -> Command fails Mistake {
  text = line.utf8_lossy().lower_ascii()
  match text.words().list() {
    ["rooms"] => :rooms
    ["join", room, name] => :join(parse_name(room), parse_name(name))
    ["leave"] => :leave
    ["help"] => :help
    ["quit"] => :quit
    else => fail Mistake.unknown_command
  }
}

fn parse_name(word: Str) -> Name { Name.of(word) else fail Mistake.bad_name }
