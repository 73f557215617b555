// What players say to each other: how much of it is allowed, and the lines that the room hears.
import rate_limit { Bucket, BucketLimit }
import ./command { Name }
import ./game

// ## How much may be said
// The allowance belongs to a room's place, so a new connection or a new name doesn't get a new one.

// At this rate, three others can't say as much as a player who reads 2 KB a second takes in.
const talk_rate = BucketLimit { n: 1, per: 3s, burst: 10 }

// By place: who had it last, and what it has left, which is none until something is said from it.
pub type Places {
  pub readonly holders: [Name?; game.max_players] = [none; game.max_players],
  pub readonly allowances: [Bucket?; game.max_players] = [none; game.max_players],
}

pub fn Places.new() -> Places { Places {} }

// Gives a newcomer the place that they had last, or else the first whose holder isn't in `staying`.
pub fn Places.assign(edit self, name: Name, staying: [Text]) {
  claim @allowances == old @allowances and @holders.has(name)
  claim every at, holder in old @holders {
    if holder is some(other) and staying.has(other) { @holders[at] == other }
  }

  if @holders.has(name) { return }
  at = @holders.find_where(holder => holder is not some(other) or not staying.has(other))
    else panic("a room that has space has a free place")
  @holders[at] = name
}

// Uses up one of this holder's `say`s, or returns false if there's none left.
pub fn Places.try_talk(edit self, name: Name, now: MonotonicTime) -> Bool {
  claim result == (old self).may_talk(name, now)
  claim @holders == old @holders and (result or self == old self)
  claim every at, holder in @holders { holder == name or @allowances[at] == (old @allowances)[at] }

  at = @holders.find(name) else panic("a member has a place")
  var allowance = @allowances[at] else Bucket.full(talk_rate, now)
  if allowance.try_take(talk_rate, now) is :wait(_) { return false }
  @allowances[at] = allowance
  true
}

// Says that this holder's place has a `say` left, of ten that come back at one in three seconds.
pub spec fn Places.may_talk(self, name: Name, now: MonotonicTime) -> Bool {
  @holders.find(name) is some(at)
    and (@allowances[at] is not some(allowance)
      or allowance.remaining(BucketLimit { n: 1, per: 3s, burst: 10 }, now) >= 1)
}

// ## What the room hears

// A terminal wraps a longer line, and its second row could pass for someone else's.
const max_line_size = 79

// Breaks what's said into lines that each begin with the speaker's name.
pub fn lines_heard(speaker: Name, words: Str) -> Text {
  claim every line in result.bytes.parts('\n') { is_row_of(speaker, line) }

  prefix = "{speaker} says: "
  shown = printable(words)
  var rest = shown[..], lines = ""
  loop {
    part = first_line(rest, max_line_size - prefix.size)
    lines.add(prefix + part)
    rest = rest[part.size..].trim_start()
    if rest.is_empty() { return lines }
    lines.push('\n')
  }
}

// With a tab, a carriage return, an escape or the like, the words could pass for someone else's.
fn printable(words: Str) -> Text {
  claim every byte in result.bytes { byte >= ' ' }

  var shown = ""
  for char in words.chars {
    shown.push_char(
      if char == '\t' { ' ' } else if char.is_unsafe_to_print() { '\u{fffd}' } else { char }
    )
  }

  shown
}

// As many whole words as fit, or else as much as fits of the first.
fn first_line(words: Str, max_size: Size) -> Str {
  claim result.size <= max_size and words.starts_with(result)

  if words.size <= max_size { return words }
  space = words.bytes[..max_size + 1].find_last(' ') else return words.first_bytes(max_size)
  words[..space].trim_end()
}

// Says that a line begins with this name, and takes one row of an 80-column screen. Apart from
// control characters, none takes more columns than bytes.
spec fn is_row_of(speaker: Name, line: [u8]) -> Bool {
  line.starts_with("{speaker} says: ") and line.size < 80 and every byte in line { byte >= ' ' }
}
