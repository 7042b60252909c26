// The players aboard one canoe. Each change returns what they should be told. This file has their
// seats and their voyage, and hands each command on. The second line of parts holds only proofs.
part posts, views, votes
part events, privacy, privacy_lemmas

import ./chart
import ./command { Action, Name }
import ./compass { Point }
import ./evidence { Evidence, PrivateSign }
import ./grid { Square }
import ./help
import ./plot
import ./reckoning { Mark, Watch }
import ./refusal { Refusal }
import ./review
import ./senses { Sense }
import ./voyage as voyages { Voyage }
import ./words

pub type PlayerId = distinct Int
pub data Message { to: PlayerId, text: Text }

// Someone who boards at sea has no post until the next watch, so leaving and coming back never
// shows them a second observation.
data Member {
  id: PlayerId,
  name: Name,
  post: Sense? = none,
  posted_at: Size = 0,  // The position in the log of their first watch at that post.
  old_post: OldPost? = none,
  vote: Point? = none,
}

// The post that a member traded away on this voyage. Their last watch at it was their first at the
// new one.
data OldPost { sense: Sense, posted_at: Size }

pub type Crew {
  members: List<Member> = [],
  empty_posts: List<Sense> = [],  // Their players left in this watch, and took what they sensed.
  voyage: Voyage? = none,         // The one under way, or else the last one.
  first_vote_at: MonotonicTime? = none,
}
  // No two members have the same post.
  claim every i in 0..@members.size {
    every j in 0..i {
      @members[i].post is none or @members[i].post != @members[j].post
    }
  }

  // A vote stands only at sea, with the clock for `hurry` running.
  claim every member in @members {
    if member.vote is not none {
      @first_vote_at is not none and @voyage is some(voyage) and voyage.outcome() is none
    }
  }

pub fn Crew.new() -> Crew { Crew {} }

pub fn Crew.is_empty(self) -> Bool { @members.is_empty() }

pub fn Crew.join(edit self, id: PlayerId, name: Name) -> List<Message> fails Refusal {
  if @members.size >= Sense.all.size { fail Refusal.canoe_full }
  if @members.any(member => member.name == name) { fail Refusal.name_taken }
  newcomer = Member { id, name }
  @members.push(newcomer)

  greeting = if @is_at_sea() {
    voyage = @at_sea()
    "{chart.islands(voyage.sea)}\n{words.log(voyage.log)}\n\n{briefing(voyage, newcomer)}"
  } else {
    "When everyone is here, type: sail"
  }

  to_all(@members, "{name} comes aboard. Crew: {names(@members)}.") + to_one(id, greeting)
}

pub fn Crew.leave(edit self, id: PlayerId) -> List<Message> {
  member = @members.remove(@seat_of(id))
  if member.post is some(sense) { @empty_posts.push(sense) }
  if @just_traded(member) is some(sense) { @empty_posts.push(sense) }
  to_all(@members, words.leaves(member.name)) + @sail_if_agreed()
}

// If the action begins a voyage, `seed` decides which.
pub fn Crew.act(
  edit self,
  id: PlayerId,
  action: Action,
  seed: u64,
  now: MonotonicTime,
) -> List<Message> fails Refusal {
  // A player can't give away another player's observation.
  claim before Voyage.share(_, _, sense) {
    every other in old @members { other.post != sense or other.id == id }
  }

  member = @members[@seat_of(id)]
  match action {
    :say(text) => @say(member, text)
    :sail => @set_out(seed)
    :share => @share(member)
    :ask(sense) => @ask_deckhand(member, sense)
    :trade(sense) => @trade(member, sense)
    :point(square) => @point(member, square)
    :steer(heading) => @vote(member, heading, now)
    :hurry => @hurry(member, now)
    :look => to_one(id, @look(member))
    :chart(none) => to_one(id, chart.islands(@latest().sea))
    :chart(some(sense)) => to_one(id, chart.signs(@latest().sea, sense))
    :match_signs => to_one(id, match_signs(@at_sea(), member))
    :plot(name) => to_one(id, @draw_plot(member, name else member.name))
    :log => to_one(id, own_log(@latest(), member))
    :review(none) => to_one(id, review.summary(@latest()))
    :review(some(watch)) => to_one(id, review.one_watch(@latest(), watch))
  }
}

fn Crew.say(self, member: Member, text: Str) -> List<Message> fails Refusal {
  if @is_at_sea() { fail Refusal.no_talk_at_sea }
  to_all(@members, "{member.name} says: {text}")
}

fn Crew.set_out(edit self, seed: u64) -> List<Message> fails Refusal {
  if @is_at_sea() { fail Refusal.already_at_sea }
  @embark(voyages.invent(seed))
}

fn Crew.embark(edit self, take voyage: Voyage) -> List<Message> {
  // Posts go by seat, so moving everyone along trades them among the crew for each voyage.
  if @voyage is not none { @members.push(@members.remove(0)) }
  @members = @members.map(member => Member { id: member.id, name: member.name })

  opening =
    "\n{chart.islands(voyage.sea)}\nWe set out for {voyage.sea.goal_name}, and home sinks astern."
  @voyage = voyage
  to_all(@members, "{opening}\n{help.departure}") + @begin_watch()
}

fn Crew.begin_watch(edit self) -> List<Message> {
  voyage = @voyage else panic("a watch is part of a voyage")
  has_new_posts = @members.any(member => member.post is none)
  @members = give_out_posts(@members, voyage.log.size - 1)
  @empty_posts = []
  @announce_posts(has_new_posts) + @briefings()
}

// If anyone has a new post, everyone is told who has which.
fn Crew.announce_posts(self, has_new_posts: Bool) -> List<Message> {
  if has_new_posts { to_all(@members, @roll_call(none)) } else { [] }
}

fn Crew.point(edit self, member: Member, square: Square) -> List<Message> fails Refusal {
  edit voyage = @at_sea()
  if member.post is not none { voyage.mark(member.name, square) }
  to_all(@members, "{member.name} thinks we're near {square.label()}.")
}

fn Crew.is_at_sea(self) -> Bool { @voyage is some(voyage) and voyage.outcome() is none }

// Each command that needs a voyage under way begins with this, so that's the first reason given.
fn Crew.at_sea(self) -> edit Voyage fails Refusal {
  if not @is_at_sea() { fail Refusal.not_at_sea }
  @latest()
}

fn Crew.latest(self) -> edit Voyage fails Refusal { @voyage else fail Refusal.no_voyage }

fn Crew.seat_of(self, id: PlayerId) -> Size {
  @members.find_where(member => member.id == id) else panic("the player is in this crew")
}

fn names(members: [Member]) -> Text { members.map(member => member.name[..]).join(", ") }

fn to_all(members: [Member], text: Str) -> List<Message> {
  members.map(member => Message { to: member.id, text })
}

fn to_one(id: PlayerId, text: Str) -> List<Message> { [Message { to: id, text }] }
