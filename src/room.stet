// A group of players, and what happens among them. Each change returns the events to tell them
// about.
import ./command { Name }
import ./game

pub type ClientId = Int

pub data Member { client: ClientId, name: Name }

pub type Event = joined(Name) | left(Name)

pub type Refusal = room_full | name_taken

pub type Room { pub readonly members: List<Member> = [] }
  claim @members.size <= game.max_players

pub fn Room.new() -> Room { Room {} }

// ## Coming and going

pub fn Room.has_space(self) -> Bool { @members.size < game.max_players }

pub fn Room.join(edit self, member: Member) -> List<Event> {
  if not @has_space() { fail Refusal.room_full }
  if @members.any(other => other.name == member.name) { fail Refusal.name_taken }
  @members.push(member)
  [:joined(member.name)]
}

pub fn Room.leave(edit self, client: ClientId) -> List<Event> {
  at = @members.find_where(member => member.client == client) else panic("only a member can leave")
  [:left(@members.remove(at).name)]
}
