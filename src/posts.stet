// Who reads which sign, and the commands that share a sign or trade a post.
part of crew

// If anyone gets a new post, everyone is told who has which.
fn give_out_posts(take members: List<Member>, watch_at: Size) -> (List<Member>, List<Message>) {
  claim only_gains_posts(old members, result.0, watch_at)

  if members.all(member => member.post is not none) { return (members, []) }
  for sense in Sense.all {
    if keeper_of(members, sense) is not none { continue }
    edit member = members.first_where(each => each.post is none) else break
    member.post = sense
    member.posted_at = watch_at
  }

  announcement = to_all(members, roll_call(members, [], []))
  (members, announcement)
}

// Each member stays as they were, or had no post and takes one in this watch.
spec fn only_gains_posts(before: [Member], after: [Member], watch_at: Size) -> Bool {
  after.size == before.size and every i in 0..after.size {
    after[i] == before[i]
      or (before[i].post is none
        and after[i] == Member { ..before[i], post: after[i].post, posted_at: watch_at })
  }
}

fn Crew.share(edit self, member: Member) -> List<Message> fails Refusal {
  _ = @at_sea()
  @announce(member.name, member.post else fail Refusal.no_post)
}

// Deckhands keep the posts that are neither a player's nor empty, and speak only when asked.
fn Crew.ask_deckhand(edit self, member: Member, sense: Sense) -> List<Message> fails Refusal {
  _ = @at_sea()
  if keeper_of(@members, sense) is not none { fail Refusal.not_a_deckhand }
  if @empty_posts.has(sense) { fail Refusal.empty_post }
  if @is_kept_from(member, sense) { fail Refusal.just_traded }
  @announce("a deckhand", sense)
}

fn Crew.announce(edit self, teller: Str, sense: Sense) -> List<Message> fails Refusal {
  edit voyage = @at_sea()
  clue = voyage.share(teller, sense)
  shares = voyage.shares_left().with_noun("share", "shares")
  to_all(@members, "Shared by {words.clue(clue, voyage.watch().heading)}. {shares} left.")
}

fn Crew.trade(edit self, member: Member, sense: Sense) -> List<Message> fails Refusal {
  voyage = @at_sea()
  post = member.post else fail Refusal.no_post
  if member.old_post is not none { fail Refusal.already_traded }
  if keeper_of(@members, sense) is not none { fail Refusal.post_taken }
  if @empty_posts.has(sense) { fail Refusal.empty_post }
  if @is_kept_from(member, sense) { fail Refusal.just_traded }

  (watch_at, sensed) = (voyage.log.size - 1, notice(voyage, sense))
  edit trader = @members[@seat_of(member.id)]
  trader.old_post = OldPost { sense: post, posted_at: trader.posted_at }
  trader.post = sense
  trader.posted_at = watch_at
  to_all(@members, "{member.name} now reads {sense.title}.") + to_one(member.id, sensed)
}

// The sign that a member traded away in this watch, unless it's been shared. It's still their
// observation, so its deckhand mustn't give it to anyone else.
fn Crew.old_secret(self, member: Member) -> Sense? {
  sense = (try member.old_post).sense
  voyage = try @voyage
  if member.posted_at != voyage.log.size - 1 or voyage.watch().is_shared(sense) { return none }
  sense
}

fn Crew.is_kept_from(self, member: Member, sense: Sense) -> Bool {
  @members.any(other => other.id != member.id and @old_secret(other) == sense)
}

fn Crew.kept_from(self, member: Member) -> List<Sense> {
  Sense.all.filter(sense => @is_kept_from(member, sense))
}

fn keeper_of(members: [Member], sense: Sense) -> read Member? {
  members.first_where(member => member.post == sense)
}

// The posts that a member had in the watch at this position in the log, the old one first.
fn Member.posts_in(self, at: Size) -> List<Sense> {
  var posts = List<Sense>()
  if @old_post is some(first) and first.posted_at <= at <= @posted_at { posts.push(first.sense) }
  if @post is some(sense) and @posted_at <= at { posts.push(sense) }
  posts
}
