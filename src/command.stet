// What a client can type.

pub type Command = help | quit

pub const help = """
  Commands:
    help            show this list
    quit            hang up
  """

// Ignores case and extra spaces.
pub fn parse(line: [u8]) -> Command? {
  text = (try line.utf8()).lower_ascii()
  match text.words().list() {
    ["help"] => :help
    ["quit"] => :quit
    else => none
  }
}
