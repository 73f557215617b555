// A room's places, and how much may be said from each. The allowance belongs to the place, so a
// new connection or a new name doesn't get a new one.
import rate_limit { Bucket, BucketLimit }
import ./command { Name }
import ./game

// At this rate, three others can't say as much as a player who reads 2 KB a second takes in.
const talk_rate = BucketLimit { n: 1, per: 3s, burst: 10 }

// By place: who had it last, and what it has left, which is none until something is said from it.
pub type Places {
  pub readonly holders: [Name?; game.max_players] = [none; game.max_players],
  pub readonly allowances: [Bucket?; game.max_players] = [none; game.max_players],
}

pub fn Places.new() -> Places { Places {} }

// Gives a newcomer the place that they had last, or else the first whose holder isn't in `staying`.
pub fn Places.assign(edit self, name: Name, staying: [Text]) {
  claim @allowances == old @allowances and @holders.has(name)
  claim every at, holder in old @holders {
    if holder is some(other) and staying.has(other) { @holders[at] == other }
  }

  if @holders.has(name) { return }
  at = @holders.find_where(holder => holder is not some(other) or not staying.has(other))
    else panic("a room that has space has a free place")
  @holders[at] = name
}

// Uses up one of this holder's `say`s, or returns false if there's none left.
pub fn Places.try_say(edit self, name: Name, now: MonotonicTime) -> Bool {
  claim result == (old self).may_say(name, now)
  claim @holders == old @holders and (result or self == old self)
  claim every at, holder in @holders { holder == name or @allowances[at] == (old @allowances)[at] }

  at = @holders.find(name) else panic("a member has a place")
  var allowance = @allowances[at] else Bucket.full(talk_rate, now)
  if allowance.try_take(talk_rate, now) is :wait(_) { return false }
  @allowances[at] = allowance
  true
}

// Says that this holder's place has a `say` left, of ten that come back at one in three seconds.
pub spec fn Places.may_say(self, name: Name, now: MonotonicTime) -> Bool {
  @holders.find(name) is some(at)
    and (@allowances[at] is not some(allowance)
      or allowance.remaining(BucketLimit { n: 1, per: 3s, burst: 10 }, now) >= 1)
}
