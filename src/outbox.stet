// What a client has yet to be sent. Only the client's own task writes to its socket, so a slow
// reader delays nobody else.

const max_size = 64 << 10

// Once `is_last` is set, nothing more is added, and the connection ends after `text`.
pub type Outbox {
  pub readonly text: Text = "",
  pub readonly is_last: Bool = false,
  talk_size: Size = 0,  // How much of `text` is what people said.
}

pub fn Outbox.new() -> Outbox { Outbox {} }

// Adds a message of one or more lines, and ends its last line.
pub fn Outbox.add(edit self, message: Str) {
  claim @is_last == (old @is_last or (old self).news_size() + message.size >= 64 << 10)

  if @is_last { return }
  if @text.size - @talk_size + message.size >= max_size {
    return @close("You fell too far behind. Goodbye.")
  }

  @text.add("{message}\n")
}

// Others can talk faster than a client reads, and that mustn't get it disconnected. So a `say` that
// doesn't fit is left out whole, and one that does takes no room from other messages.
pub fn Outbox.add_talk(edit self, lines: Str) {
  claim @is_last == old @is_last and @news_size() == (old self).news_size()
  claim if old @is_last or old @text.size + lines.size >= 64 << 10 {
    self == old self
  } else {
    @text == "{old @text}{lines}\n"
  }

  if @is_last or @text.size + lines.size >= max_size { return }
  @text.add("{lines}\n")
  @talk_size += lines.size + 1
}

pub fn Outbox.close(edit self, goodbye: Str) {
  if @is_last { return }
  @text.add("{goodbye}\n")
  @is_last = true
}

// How much is waiting, apart from what people said.
pub spec fn Outbox.news_size(self) -> Int { @text.size - @talk_size }

test "a client that falls too far behind is told so, and gets nothing more" {
  var outbox = Outbox()
  filler = "x".repeat(max_size - 1)
  outbox.add(filler)
  expect not outbox.is_last

  outbox.add("one too many")
  outbox.add("and another")
  expect outbox.is_last
  expect outbox.text == "{filler}\nYou fell too far behind. Goodbye.\n"
}

test "talk that doesn't fit is left out, and other messages still have all their room" {
  var outbox = Outbox()
  filler = "x".repeat(max_size - 1)
  outbox.add_talk(filler)
  outbox.add_talk("one too many")
  outbox.add(filler)
  expect not outbox.is_last and outbox.text == "{filler}\n{filler}\n"

  outbox.add("one too many")
  expect outbox.is_last
}
