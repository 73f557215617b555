// Lemmas for the claims in house.stet.
part of house

// ## Playing

proof fn play_keeps_tableau(before: [List<Mark>], chain: [Mark], after: [List<Mark>]) {
  require is_tableau(before), is_play(before, chain, after)
  claim is_tableau(after)

  prove every at in 0..after.size { after[at].size > 0 and rises(after[at]) } by {
    play_keeps_rising(before, chain, after, at)
  }

  prove every at in 1..after.size { can_follow(after[at - 1], after[at]) } by {
    play_keeps_neighbors(before, chain, after, at)
  }
}

proof fn play_keeps_rising(before: [List<Mark>], chain: [Mark], after: [List<Mark>], at: Int) {
  require is_tableau(before), is_play(before, chain, after), 0 <= at < after.size
  claim after[at].size > 0 and rises(after[at])

  prove rises(marks_on(before, at))

  if at < chain.size - 1 {
    prove is_bump(before[at], chain[at], chain[at + 1], after[at])
  }
}

proof fn play_keeps_neighbors(before: [List<Mark>], chain: [Mark], after: [List<Mark>], at: Int) {
  require is_tableau(before), is_play(before, chain, after), 1 <= at < after.size
  claim can_follow(after[at - 1], after[at])

  prove can_follow(before[at - 1], marks_on(before, at))

  if at < chain.size {
    prove is_bump(before[at - 1], chain[at - 1], chain[at], after[at - 1])
    if at < chain.size - 1 {
      prove is_bump(before[at], chain[at], chain[at + 1], after[at])
    }

    // A bumped mark never lands higher up than the place that it left.
    prove place_for(marks_on(before, at), chain[at]) <= place_for(before[at - 1], chain[at - 1])
  }
}

// ## Erasing

// Where a mark lands as it returns to a frame, or -1 if the frame has nothing shorter.
spec fn place_back(frame: [Mark], mark: Mark) -> Int {
  opaque

  claim -1 <= result < frame.size
  claim every i in result + 1..frame.size { frame[i].height >= mark.height }
  claim result == -1 or frame[result].height < mark.height

  frame.find_last_where(other => other.height < mark.height) else -1
}

spec fn would_push_back(frame: [Mark], returning: Mark, pushed: Mark) -> Bool {
  place_back(frame, returning) >= 0 and frame[place_back(frame, returning)] == pushed
}

spec fn with_returned(frame: [Mark], returning: Mark) -> [Mark] {
  place = place_back(frame, returning)
  if place >= 0 { frame.with_item_at(place, returning) } else { frame }
}

spec fn is_way_back(frames: [List<Mark>], chain: [Mark]) -> Bool {
  end = chain.size - 1
  0 <= end < frames.size
    and marks_on(frames, end + 1).size < frames[end].size
    and chain[end] == frames[end][frames[end].size - 1]
    and every at in 0..end { would_push_back(frames[at], chain[at + 1], chain[at]) }
}

spec fn is_erase(before: [List<Mark>], chain: [Mark], after: [List<Mark>]) -> Bool {
  end = chain.size - 1
  is_way_back(before, chain)
    and after.size == before.size - Int(before[end].size == 1)
    and every at in 0..end { after[at] == with_returned(before[at], chain[at + 1]) }
    and marks_on(after, end) == before[end][..before[end].size - 1]
    and every at in chain.size..after.size { after[at] == before[at] }
}

proof fn erase_reverses_a_play(before: [List<Mark>], chain: [Mark], after: [List<Mark>]) {
  require is_tableau(before), is_erase(before, chain, after)
  claim is_tableau(after) and is_play(after, chain, before)

  prove every at in 0..after.size { after[at].size > 0 and rises(after[at]) } by {
    erase_keeps_rising(before, chain, after, at)
  }

  prove every at in 1..after.size { can_follow(after[at - 1], after[at]) } by {
    erase_keeps_neighbors(before, chain, after, at)
  }

  prove every at in 0..chain.size - 1 {
    is_bump(after[at], chain[at], chain[at + 1], before[at])
  } by {
    return_reverses_a_bump(before[at], chain[at + 1], chain[at])
  }

  prove rises(before[chain.size - 1])
}

proof fn return_reverses_a_bump(frame: [Mark], returning: Mark, pushed: Mark) {
  require rises(frame), would_push_back(frame, returning, pushed)
  claim rises(with_returned(frame, returning))
  claim is_bump(with_returned(frame, returning), pushed, returning, frame)

  prove with_returned(frame, returning)[place_back(frame, returning)] == returning
  prove place_for(with_returned(frame, returning), pushed) == place_back(frame, returning)
}

proof fn erase_keeps_rising(before: [List<Mark>], chain: [Mark], after: [List<Mark>], at: Int) {
  require is_tableau(before), is_erase(before, chain, after), 0 <= at < after.size
  claim after[at].size > 0 and rises(after[at])

  prove rises(before[at])

  if at < chain.size - 1 { return_reverses_a_bump(before[at], chain[at + 1], chain[at]) }
}

proof fn erase_keeps_neighbors(before: [List<Mark>], chain: [Mark], after: [List<Mark>], at: Int) {
  require is_tableau(before), is_erase(before, chain, after), 1 <= at < after.size
  claim can_follow(after[at - 1], after[at])

  prove can_follow(before[at - 1], before[at]) and rises(before[at])

  if at < chain.size {
    prove would_push_back(before[at - 1], chain[at], chain[at - 1])
    if at < chain.size - 1 { prove would_push_back(before[at], chain[at + 1], chain[at]) }

    // A returning mark never lands lower down than the place that it left.
    left = if at < chain.size - 1 {
      place_back(before[at], chain[at + 1])
    } else {
      before[at].size - 1
    }

    prove place_back(before[at - 1], chain[at]) >= left
  }
}

// ## Undoing

// Two plays that end on the same frame and leave the same doorframes are the same play.
proof fn only_one_way_back(
  a: [List<Mark>],
  chain_a: [Mark],
  b: [List<Mark>],
  chain_b: [Mark],
  after: [List<Mark>],
) {
  require is_tableau(a), is_play(a, chain_a, after)
  require is_tableau(b), is_play(b, chain_b, after), chain_a.size == chain_b.size
  claim a == b and chain_a == chain_b

  play_leaves_a_way_back(a, chain_a, after)
  play_leaves_a_way_back(b, chain_b, after)
  prove every at in 0..chain_a.size { chain_a[at] == chain_b[at] } by {
    ways_back_agree(after, chain_a, chain_b, at)
  }

  prove chain_a == chain_b
  prove a.size == b.size
  prove every at in 0..a.size { a[at] == b[at] }
}

proof fn play_leaves_a_way_back(before: [List<Mark>], chain: [Mark], after: [List<Mark>]) {
  require is_tableau(before), is_play(before, chain, after)
  claim is_erase(after, chain, before)

  prove every at in 0..chain.size - 1 {
    would_push_back(after[at], chain[at + 1], chain[at])
      and before[at] == with_returned(after[at], chain[at + 1])
  } by {
    bump_can_be_reversed(before[at], chain[at], chain[at + 1], after[at])
  }

  if chain.size < before.size { prove can_follow(before[chain.size - 1], before[chain.size]) }
}

proof fn bump_can_be_reversed(before: [Mark], mark: Mark, bumped: Mark, after: [Mark]) {
  require rises(before), is_bump(before, mark, bumped, after)
  claim would_push_back(after, bumped, mark) and before == with_returned(after, bumped)

  prove after[place_for(before, mark)] == mark
  prove place_back(after, bumped) == place_for(before, mark)
}

proof fn ways_back_agree(frames: [List<Mark>], a: [Mark], b: [Mark], at: Int) {
  require is_way_back(frames, a), is_way_back(frames, b), a.size == b.size, 0 <= at < a.size
  decreases a.size - at
  claim a[at] == b[at]

  if at < a.size - 1 {
    ways_back_agree(frames, a, b, at + 1)
    prove would_push_back(frames[at], a[at + 1], a[at])
    prove would_push_back(frames[at], b[at + 1], b[at])
  }
}

// ## Counting

proof fn play_adds_one_mark(before: [List<Mark>], chain: [Mark], after: [List<Mark>]) {
  require is_play(before, chain, after)
  claim every height: Height {
    copies(after, height) == copies(before, height) + Int(height == chain[0].height)
  } by {
    copies_up_to(before, chain, after, height, after.size)
    prove after[..after.size] == after and before[..before.size] == before
  }
}

// The first `count` frames gain the mark that was played, and lose any that was bumped past them.
proof fn copies_up_to(
  before: [List<Mark>],
  chain: [Mark],
  after: [List<Mark>],
  height: Height,
  count: Int,
) {
  require is_play(before, chain, after), 0 <= count <= after.size
  decreases count
  claim copies(after[..count], height)
    == copies(before[..min(count, before.size)], height)
      + Int(height == chain[0].height)
      - Int(count < chain.size and height == chain[count].height)

  if count > 0 {
    at = count - 1
    copies_up_to(before, chain, after, height, at)
    one_more_frame(after, height, at)
    if at < before.size { one_more_frame(before, height, at) }
    if count < chain.size {
      prove is_bump(before[at], chain[at], chain[at + 1], after[at])
    }
  }
}

proof fn one_more_frame(frames: [List<Mark>], height: Height, at: Int) {
  require 0 <= at < frames.size
  claim copies(frames[..at + 1], height)
    == copies(frames[..at], height) + copies_on(frames[at], height)
}
