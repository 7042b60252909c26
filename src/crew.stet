// The players aboard one canoe. Each change returns what they should be told.
import ./command { Action, Name }
import ./refusal { Refusal }

const max_members = 4

pub type PlayerId = distinct Int
pub data Message { to: PlayerId, text: Text }

data Member { id: PlayerId, name: Name }

pub type Crew { members: List<Member> = [] }

pub fn Crew.new() -> Crew { Crew {} }

pub fn Crew.is_empty(self) -> Bool { @members.is_empty() }

pub fn Crew.join(edit self, id: PlayerId, name: Name) -> List<Message> fails Refusal {
  if @members.size >= max_members { fail Refusal.canoe_full }
  if @members.any(member => member.name == name) { fail Refusal.name_taken }
  @members.push(Member { id, name })
  @to_all("{name} comes aboard. Crew: {@members.map(member => member.name[..]).join(", ")}.")
}

pub fn Crew.leave(edit self, id: PlayerId) -> List<Message> {
  member = @members.remove(@seat_of(id))
  @to_all("{member.name} leaves the canoe.")
}

pub fn Crew.act(self, id: PlayerId, action: Action) -> List<Message> {
  member = @members[@seat_of(id)]
  match action {
    :say(text) => @to_all("{member.name} says: {text}")
  }
}

fn Crew.seat_of(self, id: PlayerId) -> Size {
  @members.find_where(member => member.id == id) else panic("the player is in this crew")
}

fn Crew.to_all(self, text: Str) -> List<Message> {
  @members.map(member => Message { to: member.id, text })
}
