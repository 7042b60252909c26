// The players aboard one canoe, and their turns. Each change returns what they should be told.
part votes
part events, privacy, privacy_lemmas

import ./chart
import ./command { Action, Name }
import ./compass { Point }
import ./grid { Square }
import ./help
import ./plot
import ./reckoning { Clue, Mark, Watch }
import ./refusal { Refusal }
import ./review
import ./senses { Sense }
import ./voyage as voyages { Voyage }
import ./words

pub type PlayerId = distinct Int
pub data Message { to: PlayerId, text: Text }

// Someone who boards at sea has no post until the next watch, so leaving and coming back never
// shows them a second observation.
data Member {
  id: PlayerId,
  name: Name,
  post: Sense? = none,
  posted_at: Size = 0,  // The position in the log of their first watch at that post.
  old_post: OldPost? = none,
  vote: Point? = none,
}

// The post that a member traded away on this voyage. Their last watch at it was their first at the
// new one.
data OldPost { sense: Sense, posted_at: Size }

pub type Crew {
  members: List<Member> = [],
  empty_posts: List<Sense> = [],  // Their players left in this watch, and took what they sensed.
  voyage: Voyage? = none,         // The one under way, or else the last one.
  first_vote_at: MonotonicTime? = none,
}
  // No two members have the same post.
  claim every i in 0..@members.size {
    every j in 0..i {
      @members[i].post is none or @members[i].post != @members[j].post
    }
  }

  // A vote stands only at sea, with the clock for `hurry` running.
  claim every member in @members {
    if member.vote is not none {
      @first_vote_at is not none and @voyage is some(voyage) and voyage.outcome() is none
    }
  }

pub fn Crew.new() -> Crew { Crew {} }

pub fn Crew.is_empty(self) -> Bool { @members.is_empty() }

pub fn Crew.join(edit self, id: PlayerId, name: Name) -> List<Message> fails Refusal {
  if @members.size >= Sense.all.size { fail Refusal.canoe_full }
  if @members.any(member => member.name == name) { fail Refusal.name_taken }
  newcomer = Member { id, name }
  @members.push(newcomer)

  greeting = if @is_at_sea() {
    voyage = @at_sea()
    "{chart.islands(voyage.sea)}\n{words.log(voyage.log)}\n\n{briefing(voyage, newcomer)}"
  } else {
    "When everyone is here, type: sail"
  }

  to_all(@members, "{name} comes aboard. Crew: {names(@members)}.") + to_one(id, greeting)
}

pub fn Crew.leave(edit self, id: PlayerId) -> List<Message> {
  member = @members.remove(@seat_of(id))
  if member.post is some(sense) { @empty_posts.push(sense) }
  if @old_secret(member) is some(sense) { @empty_posts.push(sense) }
  to_all(@members, words.leaves(member.name)) + @sail_if_agreed()
}

// If the action begins a voyage, `seed` decides which.
pub fn Crew.act(
  edit self,
  id: PlayerId,
  action: Action,
  seed: u64,
  now: MonotonicTime,
) -> List<Message> fails Refusal {
  // A player can't give away another player's observation.
  claim before Voyage.share(_, _, sense) {
    every other in old @members { other.post != sense or other.id == id }
  }

  member = @members[@seat_of(id)]
  match action {
    :say(text) => @say(member, text)
    :sail => @set_out(seed)
    :share => @share(member)
    :ask(sense) => @ask_deckhand(member, sense)
    :trade(sense) => @trade(member, sense)
    :point(square) => @point(member, square)
    :steer(heading) => @vote(member, heading, now)
    :hurry => @hurry(member, now)
    :look => to_one(id, @look(member))
    :chart(none) => to_one(id, chart.islands(@latest().sea))
    :chart(some(sense)) => to_one(id, chart.signs(@latest().sea, sense))
    :match_signs => to_one(id, match_signs(@at_sea(), member))
    :plot(name) => to_one(id, @draw_plot(member, name else member.name))
    :log => to_one(id, words.log(own_log(@latest(), member)))
    :review(none) => to_one(id, review.summary(@latest()))
    :review(some(watch)) => to_one(id, review.one_watch(@latest(), watch))
  }
}

fn Crew.say(self, member: Member, text: Str) -> List<Message> fails Refusal {
  if @is_at_sea() { fail Refusal.no_talk_at_sea }
  to_all(@members, "{member.name} says: {text}")
}

fn Crew.set_out(edit self, seed: u64) -> List<Message> fails Refusal {
  if @is_at_sea() { fail Refusal.already_at_sea }
  @embark(voyages.invent(seed))
}

fn Crew.embark(edit self, take voyage: Voyage) -> List<Message> {
  // Posts go by seat, so moving everyone along trades them among the crew for each voyage.
  if @voyage is not none { @members.push(@members.remove(0)) }
  @members = @members.map(member => Member { id: member.id, name: member.name })

  opening =
    "\n{chart.islands(voyage.sea)}\nWe set out for {voyage.sea.goal_name}, and home sinks astern."
  @voyage = voyage
  to_all(@members, "{opening}\n{help.departure}") + @begin_watch()
}

fn Crew.begin_watch(edit self) -> List<Message> {
  voyage = @voyage else panic("a watch is part of a voyage")
  (members, announcement) = give_out_posts(@members, voyage.log.size - 1)
  @members = members
  @empty_posts = []
  announcement + @briefings()
}

fn Crew.briefings(self) -> List<Message> {
  voyage = @voyage else panic("a watch is part of a voyage")
  @members.map(member => Message { to: member.id, text: "\n{briefing(voyage, member)}" })
}

// If anyone gets a new post, everyone is told who has which.
fn give_out_posts(take members: List<Member>, watch_at: Size) -> (List<Member>, List<Message>) {
  claim only_gains_posts(old members, result.0, watch_at)

  if members.all(member => member.post is not none) { return (members, []) }
  for sense in Sense.all {
    if keeper_of(members, sense) is not none { continue }
    edit member = members.first_where(each => each.post is none) else break
    member.post = sense
    member.posted_at = watch_at
  }

  announcement = to_all(members, roll_call(members, [], []))
  (members, announcement)
}

// Each member stays as they were, or had no post and takes one in this watch.
spec fn only_gains_posts(before: [Member], after: [Member], watch_at: Size) -> Bool {
  after.size == before.size and every i in 0..after.size {
    after[i] == before[i]
      or (before[i].post is none
        and after[i] == Member { ..before[i], post: after[i].post, posted_at: watch_at })
  }
}

fn Crew.share(edit self, member: Member) -> List<Message> fails Refusal {
  if not @is_at_sea() { fail Refusal.not_at_sea }
  @announce(member.name, member.post else fail Refusal.no_post)
}

// Deckhands keep the posts that are neither a player's nor empty, and speak only when asked.
fn Crew.ask_deckhand(edit self, member: Member, sense: Sense) -> List<Message> fails Refusal {
  if not @is_at_sea() { fail Refusal.not_at_sea }
  if keeper_of(@members, sense) is not none { fail Refusal.not_a_deckhand }
  if @empty_posts.has(sense) { fail Refusal.empty_post }
  if @is_kept_from(member, sense) { fail Refusal.just_traded }
  @announce("a deckhand", sense)
}

fn Crew.trade(edit self, member: Member, sense: Sense) -> List<Message> fails Refusal {
  voyage = @at_sea()
  post = member.post else fail Refusal.no_post
  if member.old_post is not none { fail Refusal.already_traded }
  if keeper_of(@members, sense) is not none { fail Refusal.post_taken }
  if @empty_posts.has(sense) { fail Refusal.empty_post }
  if @is_kept_from(member, sense) { fail Refusal.just_traded }

  (watch_at, sensed) = (voyage.log.size - 1, notice(voyage, sense))
  edit trader = @members[@seat_of(member.id)]
  trader.old_post = OldPost { sense: post, posted_at: trader.posted_at }
  trader.post = sense
  trader.posted_at = watch_at
  to_all(@members, "{member.name} now reads {sense.title}.") + to_one(member.id, sensed)
}

// The sign that a member traded away in this watch, unless it's been shared. It's still their
// observation, so its deckhand mustn't give it to anyone else.
fn Crew.old_secret(self, member: Member) -> Sense? {
  sense = (try member.old_post).sense
  voyage = try @voyage
  if member.posted_at != voyage.log.size - 1 or voyage.watch().is_shared(sense) { return none }
  sense
}

fn Crew.is_kept_from(self, member: Member, sense: Sense) -> Bool {
  @members.any(other => other.id != member.id and @old_secret(other) == sense)
}

fn Crew.announce(edit self, teller: Str, sense: Sense) -> List<Message> fails Refusal {
  edit voyage = @voyage else panic("the crew is at sea")
  clue = voyage.share(teller, sense)
  shares = voyage.shares_left().with_noun("share", "shares")
  to_all(@members, "Shared by {words.clue(clue, voyage.watch().heading)}. {shares} left.")
}

fn Crew.point(edit self, member: Member, square: Square) -> List<Message> fails Refusal {
  if not @is_at_sea() { fail Refusal.not_at_sea }
  edit voyage = @voyage else panic("the crew is at sea")
  if member.post is not none { voyage.mark(member.name, square) }
  to_all(@members, "{member.name} thinks we're near {square.label()}.")
}

// What one member is told of the watch. It has their own observation, so it goes to them alone.
fn briefing(voyage: Voyage, member: Member) -> Text {
  heading = voyage.watch().heading
  water = (voyages.max_watches - voyage.log.size).with_noun("more watch", "more watches")
  shares = voyage.shares_left().with_noun("share", "shares")
  sensed = match member.post {
    some(sense) => notice(voyage, sense)
    none => "You can vote now, and you'll have a post in the next watch."
  }

  title = "Watch {voyage.log.size}: we sailed {heading.label()}"
  "--- {title}. Water for {water}, {shares} left. ---\n{sensed}"
}

fn notice(voyage: Voyage, sense: Sense) -> Text {
  "You alone notice: {words.observation(sense, voyage.observe(sense), voyage.watch().heading)}."
}

fn Crew.look(self, member: Member) -> Text fails Refusal {
  voyage = @at_sea()
  marks = voyage.watch().marks.map(mark => "\n  {words.mark(mark)}").join("")
  "{briefing(voyage, member)}\n{roll_call(@members, @empty_posts, @kept_from(member))}{marks}"
}

fn Crew.kept_from(self, member: Member) -> List<Sense> {
  Sense.all.filter(sense => @is_kept_from(member, sense))
}

// The log as one member reads it, with what they alone noticed after each watch's shared clues.
fn own_log(voyage: Voyage, member: Member) -> List<Watch> {
  List.filled_by(voyage.log.size, at => {
    var watch = copy voyage.log[at]
    watch.clues.extend(unshared_signs(voyage, member, at, "you alone"))
    watch
  })
}

fn unshared_signs(voyage: Voyage, member: Member, at: Size, teller: Str) -> List<Clue> {
  // Nobody is briefed on the watch that ends a voyage.
  if at == voyage.log.size - 1 and voyage.outcome() is not none { return [] }
  unshared = member.posts_in(at).filter(sense => not voyage.log[at].is_shared(sense))
  unshared.map(sense => Clue { teller, sense, observation: voyage.observed_in(at, sense) })
}

// The posts that a member had in the watch at this position in the log, the old one first.
fn Member.posts_in(self, at: Size) -> List<Sense> {
  var posts = List<Sense>()
  if @old_post is some(first) and first.posted_at <= at <= @posted_at { posts.push(first.sense) }
  if @post is some(sense) and @posted_at <= at { posts.push(sense) }
  posts
}

// This only reads the chart for a member. Carrying the position between watches is their job.
fn match_signs(voyage: Voyage, member: Member) -> Text fails Refusal {
  watch = voyage.watch()
  known = known_signs(voyage, member)
  if known.is_empty() { fail Refusal.nothing_to_match }
  drawing = chart.draw(voyage.sea, square => {
    if reckoning.fits(voyage.sea, square, watch.heading, known) { 'o' } else { none }
  })

  "{drawing}\no marks every square, near or far, that fits:{words.clues(known, watch.heading)}"
}

// The marks are those of `name`, but the signs are always the member's own.
fn Crew.draw_plot(self, member: Member, name: Str) -> Text fails Refusal {
  voyage = @at_sea()
  is_known = @members.any(other => other.name == name)
    or voyage.log.any(watch => watch.mark_of(name) is not none)
  if not is_known { fail Refusal.unknown_name }
  plot.draw(voyage.sea, voyage.log, name, known_signs(voyage, member))
}

// This watch's shared clues, and what else the member has sensed in it.
fn known_signs(voyage: Voyage, member: Member) -> List<Clue> {
  voyage.watch().clues + unshared_signs(voyage, member, voyage.log.size - 1, member.name)
}

fn roll_call(members: [Member], empty_posts: [Sense], withheld: [Sense]) -> Text {
  var lines = members.map(member => {
    post = if member.post is some(sense) { "reads {sense.title}" } else { "has just boarded" }
    vote = if member.vote is some(heading) { ", and would steer {heading.label()}" } else { "" }
    "  {member.name} {post}{vote}."
  })

  for sense in Sense.all {
    if empty_posts.has(sense) {
      lines.push("  The post for {sense.title} is empty until the next watch.")
    } else if withheld.has(sense) {
      lines.push("  A deckhand reads {sense.title}, and will answer you in the next watch.")
    } else if keeper_of(members, sense) is none {
      lines.push("  A deckhand reads {sense.title}: ask {sense.word}")
    }
  }

  lines.join("\n")
}

fn Crew.is_at_sea(self) -> Bool { @voyage is some(voyage) and voyage.outcome() is none }

fn Crew.at_sea(self) -> read Voyage fails Refusal {
  if not @is_at_sea() { fail Refusal.not_at_sea }
  @latest()
}

fn Crew.latest(self) -> read Voyage fails Refusal { @voyage else fail Refusal.no_voyage }

fn keeper_of(members: [Member], sense: Sense) -> read Member? {
  members.first_where(member => member.post == sense)
}

fn Crew.seat_of(self, id: PlayerId) -> Size {
  @members.find_where(member => member.id == id) else panic("the player is in this crew")
}

fn names(members: [Member]) -> Text { members.map(member => member.name[..]).join(", ") }

fn to_all(members: [Member], text: Str) -> List<Message> {
  members.map(member => Message { to: member.id, text })
}

fn to_one(id: PlayerId, text: Str) -> List<Message> { [Message { to: id, text }] }
