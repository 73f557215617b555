// The row of doorframes, and the chains that run through it. This is Schensted's row insertion into
// a Young tableau. Frames are counted from 0 here, and from 1 in what players see.

// In inches.
pub type Height = Int

// A player's place at the game, which gives them their color.
pub type Seat = Size

pub data Mark { height: Height, owner: Seat }

// The marks that one play moves. The first is the one that was played, each bumps the next, and
// `chain[i]` lands on frame `i`.
pub type Chain = List<Mark>

// Each frame lists its marks from the floor up. Frames that have no marks aren't listed.
pub type House { pub readonly frames: List<List<Mark>> = [] }

pub fn House.new() -> House { House {} }

// Returns the chain that playing `mark` would set off.
pub fn House.chain_from(self, mark: Mark) -> Chain {
  var chain: Chain = [mark]
  for at, frame in @frames {
    place = first_taller(frame, chain[at]) else break
    chain.push(frame[place])
  }

  chain
}

// Puts a mark on the first frame, and returns the chain that it set off.
pub fn House.play(edit self, mark: Mark) -> Chain {
  chain = @chain_from(mark)
  if chain.size > @frames.size { @frames.push([]) }
  for at, moving in chain {
    match first_taller(@frames[at], moving) {
      some(place) => @frames[at][place] = moving
      none => @frames[at].push(moving)
    }
  }

  chain
}

// An eraser can only start on a frame that has more marks than the next.
pub fn House.can_erase(self, at: Size) -> Bool {
  at < @frames.size and (at + 1 == @frames.size or @frames[at + 1].size < @frames[at].size)
}

// Returns the chain that would have left the top mark on frame `end`.
fn House.chain_to(self, end: Size) -> Chain {
  require @can_erase(end)

  var chain = List.filled(end + 1, top(@frames[end]))
  for at in reverse 0..end {
    chain[at] = @frames[at][last_shorter(@frames[at], chain[at + 1])]
  }

  chain
}

// Runs a chain backward from the top mark of frame `end`, and returns that chain. Its first mark is
// the one that came off the first frame.
pub fn House.erase(edit self, end: Size) -> Chain {
  require @can_erase(end)

  chain = @chain_to(end)
  for at in 0..end {
    place = last_shorter(@frames[at], chain[at + 1])
    @frames[at][place] = chain[at + 1]
  }

  _ = @frames[end].pop()
  if @frames[end].is_empty() { _ = @frames.pop() }
  chain
}

pub fn top(frame: [Mark]) -> Mark {
  require not frame.is_empty()

  frame[frame.size - 1]
}

fn first_taller(frame: [Mark], mark: Mark) -> Size? {
  frame.find_where(other => other.height > mark.height)
}

fn last_shorter(frame: [Mark], mark: Mark) -> Size {
  frame.find_last_where(other => other.height < mark.height)
    else panic("a mark is taller than its neighbor on the frame before")
}
