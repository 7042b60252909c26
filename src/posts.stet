// Who reads which sign, and the commands that share a sign or trade a post.
part of crew

// Whose a post is, in this watch. Only a deckhand's can be asked for or taken.
type Holder =
  | player
  | nobody       // It's empty, since its player left.
  | just_traded  // A deckhand has the post, but its sign is still another player's secret.
  | deckhand

// To the player who has just traded a post away, it's a deckhand's like any other. With no
// `asker`, the answer is for the whole crew.
fn Crew.holder_of(self, sense: Sense, asker: PlayerId?) -> Holder {
  if has_player(@members, sense) { return :player }
  if @empty_posts.has(sense) { return :nobody }
  is_anothers = @members.any(other => asker != other.id and @just_traded(other) == sense)
  if is_anothers { :just_traded } else { :deckhand }
}

fn has_player(members: [Member], sense: Sense) -> Bool {
  members.any(member => member.post == sense)
}

// The post that a member traded away in this watch, unless its sign has been shared.
fn Crew.just_traded(self, member: Member) -> Sense? {
  sense = (try member.old_post).sense
  voyage = try @voyage
  if member.posted_at != voyage.log.size - 1 or voyage.watch().is_shared(sense) { return none }
  sense
}

fn give_out_posts(take members: List<Member>, watch_at: Size) -> List<Member> {
  claim only_gains_posts(old members, result, watch_at)

  for sense in Sense.all {
    if has_player(members, sense) { continue }
    edit member = members.first_where(each => each.post is none) else break
    member.post = sense
    member.posted_at = watch_at
  }

  members
}

// Each member stays as they were, or had no post and takes one in this watch.
spec fn only_gains_posts(before: [Member], after: [Member], watch_at: Size) -> Bool {
  after.size == before.size and every i in 0..after.size {
    after[i] == before[i]
      or (before[i].post is none
        and after[i] == Member { ..before[i], post: after[i].post, posted_at: watch_at })
  }
}

fn Crew.share(edit self, member: Member) -> List<Message> fails Refusal {
  _ = @at_sea()
  @announce(member.name, member.post else fail Refusal.no_post)
}

fn Crew.ask_deckhand(edit self, member: Member, sense: Sense) -> List<Message> fails Refusal {
  _ = @at_sea()
  match @holder_of(sense, member.id) {
    :player => fail Refusal.not_a_deckhand
    :nobody => fail Refusal.empty_post
    :just_traded => fail Refusal.just_traded
    :deckhand => @announce("a deckhand", sense)
  }
}

fn Crew.announce(edit self, teller: Str, sense: Sense) -> List<Message> fails Refusal {
  edit voyage = @at_sea()
  clue = voyage.share(teller, sense)
  shares = voyage.shares_left().with_noun("share", "shares")
  to_all(@members, "Shared by {words.clue(clue, voyage.watch().heading)}. {shares} left.")
}

fn Crew.trade(edit self, member: Member, sense: Sense) -> List<Message> fails Refusal {
  voyage = @at_sea()
  post = member.post else fail Refusal.no_post
  if member.old_post is not none { fail Refusal.already_traded }
  match @holder_of(sense, member.id) {
    :player => fail Refusal.post_taken
    :nobody => fail Refusal.empty_post
    :just_traded => fail Refusal.just_traded
    :deckhand => {}
  }

  (watch_at, sensed) = (voyage.log.size - 1, notice(voyage, sense))
  edit trader = @members[@seat_of(member.id)]
  trader.old_post = OldPost { sense: post, posted_at: trader.posted_at }
  trader.post = sense
  trader.posted_at = watch_at
  to_all(@members, "{member.name} now reads {sense.title}.") + to_one(member.id, sensed)
}

// The posts that a member had in the watch at this position in the log, the old one first.
fn Member.posts_in(self, at: Size) -> List<Sense> {
  var posts = List<Sense>()
  if @old_post is some(first) and first.posted_at <= at <= @posted_at { posts.push(first.sense) }
  if @post is some(sense) and @posted_at <= at { posts.push(sense) }
  posts
}
