// The row of doorframes, and the chains that run through it. This is Schensted's row insertion into
// a Young tableau. Frames are counted from 0 here, and from 1 in what players see.
part proofs/house

// In inches.
pub type Height = Size

// A player's place at the game, which gives them their color.
pub type Seat = Size

pub data Mark { height: Height, owner: Seat }

// The marks that one play moves. The first is the one that was played, each bumps the next, and
// `chain[i]` lands on frame `i`.
pub type Chain = List<Mark>

// Each frame lists its marks from the floor up. Frames that have no marks aren't listed.
pub type House { pub readonly frames: List<List<Mark>> = [] }
  // No frame ever holds more marks than the frame before it.
  claim every at in 1..@frames.size { @frames[at].size <= @frames[at - 1].size }
  claim is_tableau(@frames)

pub fn House.new() -> House { House {} }

// How many frames have one of this player's marks as their tallest.
pub fn House.top_marks(self, owner: Seat) -> Size {
  claim result == @frames.count(frame => frame.last()?.owner == owner)

  @frames.count(frame => top(frame).owner == owner)
}

// ## Playing

// Returns the chain that playing `mark` would set off.
pub fn House.chain_from(self, mark: Mark) -> Chain {
  claim 1 <= result.size <= @frames.size + 1 and result[0] == mark
  claim every at in 0..result.size - 1 { would_bump(@frames[at], result[at], result[at + 1]) }
  claim has_nothing_taller(marks_on(@frames, result.size - 1), result[result.size - 1])

  var chain: Chain = [mark]
  for at, frame in @frames {
    place = first_taller(frame, chain[at]) else break
    chain.push(frame[place])
  }

  chain
}

// Puts a mark on the first frame, and returns the chain that it set off.
pub fn House.play(edit self, mark: Mark) -> Chain {
  claim result[0] == mark and is_play(old @frames, result, @frames)
  claim @can_erase(result.size - 1)
  claim every height: Height {
    copies(@frames, height) == copies(old @frames, height) + Int(height == mark.height)
  }

  spec before = @frames
  chain = @chain_from(mark)
  end = chain.size - 1
  for at in 0..end {
    invariant every i in 0..at { is_bump(before[i], chain[i], chain[i + 1], @frames[i]) }
    invariant every i in at..@frames.size { @frames[i] == before[i] }

    place = first_taller(@frames[at], chain[at]) else panic("the chain goes on from this frame")
    @frames[at][place] = chain[at]
    prove is_bump(before[at], chain[at], chain[at + 1], @frames[at])
  }

  if end == @frames.size { @frames.push([]) }
  @frames[end].push(chain[end])
  proof play_keeps_tableau(before, chain, @frames)
  proof play_adds_one_mark(before, chain, @frames)
  chain
}

// ## Erasing

// An eraser can only start on a frame that has more marks than the next.
pub fn House.can_erase(self, at: Size) -> Bool {
  claim result == (marks_on(@frames, at).size > marks_on(@frames, at + 1).size)

  at < @frames.size and (at + 1 == @frames.size or @frames[at + 1].size < @frames[at].size)
}

pub fn House.erasable_frames(self) -> List<Size> {
  List.filled_by(@frames.size, at => Size(at)).filter(at => @can_erase(at))
}

// Returns the chain that would have left the top mark on frame `end`.
fn House.chain_to(self, end: Size) -> Chain {
  require @can_erase(end)

  claim is_way_back(@frames, result) and result.size == end + 1

  var chain = List.filled(end + 1, top(@frames[end]))
  for at in reverse 0..end {
    invariant every i in at..end { would_push_back(@frames[i], chain[i + 1], chain[i]) }

    // The returning mark comes from the next frame, so it has a shorter neighbor on this one.
    prove any i in 0..@frames[at + 1].size { @frames[at + 1][i] == chain[at + 1] }
    prove can_follow(@frames[at], @frames[at + 1])
    chain[at] = @frames[at][last_shorter(@frames[at], chain[at + 1])]
  }

  chain
}

// Runs a chain backward from the top mark of frame `end`, and returns that chain. Its first mark is
// the one that came off the first frame.
pub fn House.erase(edit self, end: Size) -> Chain {
  require @can_erase(end)

  // An eraser always undoes a play that could have been made.
  claim result.size == end + 1 and is_play(@frames, result, old @frames)
  claim every height: Height {
    copies(@frames, height) == copies(old @frames, height) - Int(height == result[0].height)
  }

  spec before = @frames
  chain = @chain_to(end)
  for at in 0..end {
    invariant every i in 0..at { @frames[i] == with_returned(before[i], chain[i + 1]) }

    place = last_shorter(@frames[at], chain[at + 1])
    @frames[at][place] = chain[at + 1]
  }

  _ = @frames[end].pop()
  if @frames[end].is_empty() { _ = @frames.pop() }
  proof erase_reverses_a_play(before, chain, @frames)
  proof play_adds_one_mark(@frames, chain, before)
  chain
}

// Erasing from where the last chain ended is always allowed. It restores the previous doorframes
// exactly, and returns the mark just played. Only the prover needs this function.
pub fn erase_undoes_play(before: House, mark: Mark) -> Bool {
  claim result

  var house = before
  played = house.play(mark)
  spec between = house.frames
  end = played.size - 1
  if not house.can_erase(end) { return false }
  erased = house.erase(end)
  proof only_one_way_back(before.frames, played, house.frames, erased, between)
  house == before and erased[0] == mark
}

// Two plays that end on the same frame and leave the same doorframes are the same play.
pub proof fn one_play_leads_to(after: House, a: House, chain_a: [Mark], b: House, chain_b: [Mark]) {
  require is_play(a.frames, chain_a, after.frames), is_play(b.frames, chain_b, after.frames)
  require chain_a.size == chain_b.size
  claim a == b and chain_a == chain_b

  only_one_way_back(a.frames, chain_a, b.frames, chain_b, after.frames)
}

// Playing a mark on some doorframes has only one outcome.
pub proof fn one_play_follows(before: House, a: House, chain_a: [Mark], b: House, chain_b: [Mark]) {
  require is_play(before.frames, chain_a, a.frames), is_play(before.frames, chain_b, b.frames)
  require chain_a[0] == chain_b[0]
  claim a == b and chain_a == chain_b

  prove every at in 0..min(chain_a.size, chain_b.size) { chain_a[at] == chain_b[at] }
}

// ## One frame

pub fn top(frame: [Mark]) -> Mark {
  require not frame.is_empty()

  frame[frame.size - 1]
}

fn first_taller(frame: [Mark], mark: Mark) -> Size? {
  claim (result else frame.size) == place_for(frame, mark)
  claim (result is none) == has_nothing_taller(frame, mark)

  frame.find_where(other => other.height > mark.height)
}

fn last_shorter(frame: [Mark], mark: Mark) -> Size {
  // So the panic can't happen.
  proved require place_back(frame, mark) >= 0

  claim result == place_back(frame, mark)

  frame.find_last_where(other => other.height < mark.height)
    else panic("a mark is taller than its neighbor on the frame before")
}

// ## The rules, as the claims state them

// Says that `chain` is all that happened between `before` and `after`. Each of its marks bumped the
// next, the last found nothing taller and topped its frame, and the later frames weren't touched.
pub spec fn is_play(before: [List<Mark>], chain: [Mark], after: [List<Mark>]) -> Bool {
  end = chain.size - 1
  0 <= end <= before.size
    and after.size == max(before.size, chain.size)
    and every at in 0..end { is_bump(before[at], chain[at], chain[at + 1], after[at]) }
    and has_nothing_taller(marks_on(before, end), chain[end])
    and after[end] == marks_on(before, end) + [chain[end]]
    and every at in chain.size..after.size { after[at] == before[at] }
}

spec fn is_bump(before: [Mark], mark: Mark, bumped: Mark, after: [Mark]) -> Bool {
  would_bump(before, mark, bumped) and after == before.with_item_at(place_for(before, mark), mark)
}

// A mark always bumps the shortest mark taller than itself.
spec fn would_bump(frame: [Mark], mark: Mark, bumped: Mark) -> Bool {
  bumped.height > mark.height
    and every other in frame { other.height <= mark.height or other.height >= bumped.height }
    and place_for(frame, mark) < frame.size
    and frame[place_for(frame, mark)] == bumped
}

spec fn has_nothing_taller(frame: [Mark], mark: Mark) -> Bool {
  every other in frame { other.height <= mark.height }
}

spec fn place_for(frame: [Mark], mark: Mark) -> Int {
  opaque

  claim 0 <= result <= frame.size
  claim every i in 0..result { frame[i].height <= mark.height }
  claim result == frame.size or frame[result].height > mark.height

  frame.find_where(other => other.height > mark.height) else frame.size
}

spec fn marks_on(frames: [List<Mark>], at: Int) -> [Mark] {
  if 0 <= at < frames.size { frames[at] } else { [] }
}

pub spec fn has_owners_below(frames: [List<Mark>], seats: Int) -> Bool {
  every frame in frames {
    every mark in frame { mark.owner < seats }
  }
}

// How many marks there are at this height.
pub spec fn copies(frames: [List<Mark>], height: Height) -> Int {
  frames.sum(frame => copies_on(frame, height))
}

spec fn copies_on(frame: [Mark], height: Height) -> Int {
  frame.count(mark => mark.height == height)
}

// The order that keeps a frame from outgrowing the one before it.
spec fn is_tableau(frames: [List<Mark>]) -> Bool {
  every at in 0..frames.size { frames[at].size > 0 and rises(frames[at]) }
    and every at in 1..frames.size { can_follow(frames[at - 1], frames[at]) }
}

spec fn rises(frame: [Mark]) -> Bool {
  every high in 0..frame.size {
    every low in 0..high { frame[low].height <= frame[high].height }
  }
}

// Each mark on `next` has a shorter neighbor, at the same place on `frame`.
spec fn can_follow(frame: [Mark], next: [Mark]) -> Bool {
  next.size <= frame.size and every i in 0..next.size { frame[i].height < next[i].height }
}
