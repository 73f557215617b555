// Lemmas for the claims in house.stet.
part of house

// ## Playing

// A bumped mark never lands higher up than the place that it left, so it has a shorter neighbor.
proof fn play_keeps_tableau(before: [List<Mark>], chain: [Mark], after: [List<Mark>]) {
  require is_tableau(before), is_play(before, chain, after)
  claim is_tableau(after)
}

// ## Erasing

// Where a mark lands as it returns to a frame, or -1 if the frame has nothing shorter.
spec fn place_back(frame: [Mark], mark: Mark) -> Int {
  opaque

  claim -1 <= result < frame.size
  claim every i in result + 1..frame.size { frame[i].height >= mark.height }
  claim result == -1 or frame[result].height < mark.height

  frame.find_last_where(other => other.height < mark.height) else -1
}

spec fn would_push_back(frame: [Mark], returning: Mark, pushed: Mark) -> Bool {
  place_back(frame, returning) >= 0 and frame[place_back(frame, returning)] == pushed
}

spec fn with_returned(frame: [Mark], returning: Mark) -> [Mark] {
  place = place_back(frame, returning)
  if place >= 0 { frame.with_item_at(place, returning) } else { frame }
}

spec fn is_way_back(frames: [List<Mark>], chain: [Mark]) -> Bool {
  end = chain.size - 1
  0 <= end < frames.size
    and marks_on(frames, end + 1).size < frames[end].size
    and chain[end] == frames[end][frames[end].size - 1]
    and every at in 0..end { would_push_back(frames[at], chain[at + 1], chain[at]) }
}

spec fn is_erase(before: [List<Mark>], chain: [Mark], after: [List<Mark>]) -> Bool {
  end = chain.size - 1
  is_way_back(before, chain)
    and after.size == before.size - Int(before[end].size == 1)
    and every at in 0..end { after[at] == with_returned(before[at], chain[at + 1]) }
    and marks_on(after, end) == before[end][..before[end].size - 1]
    and every at in chain.size..after.size { after[at] == before[at] }
}

// A returning mark never lands lower down than the place that it left, so the order holds.
proof fn erase_reverses_a_play(before: [List<Mark>], chain: [Mark], after: [List<Mark>]) {
  require is_tableau(before), is_erase(before, chain, after)
  claim is_tableau(after) and is_play(after, chain, before)
}

// ## Undoing

// Two plays that end on the same frame and leave the same doorframes are the same play.
proof fn only_one_way_back(
  a: [List<Mark>],
  chain_a: [Mark],
  b: [List<Mark>],
  chain_b: [Mark],
  after: [List<Mark>],
) {
  require is_tableau(a), is_play(a, chain_a, after)
  require is_tableau(b), is_play(b, chain_b, after), chain_a.size == chain_b.size
  claim a == b and chain_a == chain_b

  // Both chains can be read backward from `after`, and there is only one way to do that.
  play_leaves_a_way_back(a, chain_a, after)
  play_leaves_a_way_back(b, chain_b, after)  // Kept for the reader: it mirrors the line above.
  prove every at in 0..chain_a.size { chain_a[at] == chain_b[at] } by {
    ways_back_agree(after, chain_a, chain_b, at)  // Kept for the reader: it's the induction.
  }
}

proof fn play_leaves_a_way_back(before: [List<Mark>], chain: [Mark], after: [List<Mark>]) {
  require is_tableau(before), is_play(before, chain, after)
  claim is_erase(after, chain, before)
}

proof fn ways_back_agree(frames: [List<Mark>], a: [Mark], b: [Mark], at: Int) {
  require is_way_back(frames, a), is_way_back(frames, b), a.size == b.size, 0 <= at < a.size
  decreases a.size - at
  claim a[at] == b[at]

  if at < a.size - 1 { ways_back_agree(frames, a, b, at + 1) }
}

// ## Counting

proof fn play_adds_one_mark(before: [List<Mark>], chain: [Mark], after: [List<Mark>]) {
  require is_play(before, chain, after)
  claim every height: Height {
    copies(after, height) == copies(before, height) + Int(height == chain[0].height)
  } by {
    copies_up_to(before, chain, after, height, after.size)
  }
}

// The first `count` frames gain the mark that was played, and lose any that was bumped past them.
proof fn copies_up_to(
  before: [List<Mark>],
  chain: [Mark],
  after: [List<Mark>],
  height: Height,
  count: Int,
) {
  require is_play(before, chain, after), 0 <= count <= after.size
  decreases count
  claim copies(after[..count], height)
    == copies(before[..min(count, before.size)], height)
      + Int(height == chain[0].height)
      - Int(count < chain.size and height == chain[count].height)

  if count > 0 {
    at = count - 1
    copies_up_to(before, chain, after, height, at)
    one_more_frame(after, height, at)
  }
}

proof fn one_more_frame(frames: [List<Mark>], height: Height, at: Int) {
  require 0 <= at < frames.size
  claim copies(frames[..at + 1], height)
    == copies(frames[..at], height) + copies_on(frames[at], height)
}
