// Proves that all a player is told at sea follows from their own signs and from what the whole crew
// knows. It takes two crews that look alike to one viewer, wherever their canoes are and whatever
// the others have sensed, and does the same thing to both. The server never calls this code.
part of crew

pub proof fn no_event_leaks(a: Crew, b: Crew, viewer: PlayerId, actor: PlayerId, event: Event) {
  require look_alike(a, b, viewer)
  require every sense: Sense {
    if a.may_share(actor, event, sense) or (actor == viewer and a.may_take(actor, event, sense)) {
      sense_alike(a, b, sense)
    }
  }

  require effect(a, actor, event) returns _ and effect(b, actor, event) returns _
  claim leaks_nothing(a, effect(a, actor, event), effect(b, actor, event), viewer)

  // One search for all events would take too long.
  (first, second) = (effect(a, actor, event), effect(b, actor, event))
  match event {
    :join(_) => { prove leaks_nothing(a, first, second, viewer) }
    :leave => leaving_is_safe(a, b, viewer, actor)
    :act(:steer(_), _, _) => voting_is_safe(a, b, viewer, actor, event)
    :act(:hurry, _, _) => hurrying_is_safe(a, b, viewer, actor, event)
    :act(:log, _, _) => logging_is_safe(a, b, viewer, actor, event)
    :act(:point(_), _, _) => { prove leaks_nothing(a, first, second, viewer) }
    :act(:share, _, _) => sharing_is_safe(a, b, viewer, actor, event)
    :act(:ask(_), _, _) => asking_is_safe(a, b, viewer, actor, event)
    :act(:trade(_), _, _) => trading_is_safe(a, b, viewer, actor, event)
    :act(:plot(_) | :match_signs, _, _) => plotting_is_safe(a, b, viewer, actor, event)
    :act(:look, _, _) => looking_is_safe(a, b, viewer, actor, event)
    :act(action, _, _) => {
      prove leaks_nothing(a, first, second, viewer) by { cases action }
    }
  }
}

// The viewer reads the same in both crews, and they still look alike, so this holds for any series
// of events. Only a new watch may tell them apart, by the viewer's new sign or by ending a voyage.
spec fn leaks_nothing(before: Crew, first: Effect, second: Effect, viewer: PlayerId) -> Bool {
  (a, b) = (first.crew, second.crew)
  is_new_watch = a.has_sailed_since(before) and b.has_sailed_since(before)
  has_news = not (a.is_at_sea() and b.is_at_sea() and feel_alike(a, b, viewer))
  (is_new_watch and has_news)
    or (look_alike(a, b, viewer) and read_alike(first.reply, second.reply, viewer))
}

// Within a watch, only a trade gives a post to a player or to a deckhand, whoever leaves or boards.
pub proof fn no_sign_changes_hands(crew: Crew, actor: PlayerId, event: Event, sense: Sense) {
  require crew.is_at_sea(), event is not :act(:trade(_), _, _)
  claim if effect(crew, actor, event) returns done and not done.crew.has_sailed_since(crew) {
    is_taken_along = event is :leave and crew.has_just_traded(actor, sense)
    (done.crew.is_deckhands(sense) == crew.is_deckhands(sense)
        or (is_taken_along and not done.crew.is_deckhands(sense)))
      and every player: PlayerId {
        if done.crew.has_post(player, sense) { crew.has_post(player, sense) }
      }
  }
}

// Once a player has sensed a sign, it's a secret for the rest of the watch unless they share it.
// Whoever trades, leaves or boards, nobody else gets it, so `no_event_leaks` covers traders and
// those who have left too.
pub proof fn a_secret_stays_with_its_player(
  crew: Crew,
  actor: PlayerId,
  event: Event,
  sense: Sense,
) {
  require crew.is_at_sea(), crew.is_secret(sense)
  claim if not crew.has_sensed(actor, sense) {
    not crew.may_share(actor, event, sense) and not crew.may_take(actor, event, sense)
  }

  claim if effect(crew, actor, event) returns done and not done.crew.has_sailed_since(crew) {
    (done.crew.is_secret(sense) or (done.crew.is_shared(sense) and crew.has_sensed(actor, sense)))
      and every player: PlayerId {
        if done.crew.has_sensed(player, sense) { crew.has_sensed(player, sense) }
      }
  }
}

// Nothing leaks in setting out either, on any two voyages with the same chart and log.
pub fn setting_out_leaks_nothing(
  crew: Crew,
  one: Voyage,
  other: Voyage,
  viewer: PlayerId,
) -> ProofOnly<Bool> fails nothing {
  claim result

  var a = copy crew, b = copy crew
  first = a.embark(one)
  second = b.embark(other)

  proof same_briefing(a, b, viewer)
  proof same_roll_call(a, b, none)
  proof_only(
    if one.sea == other.sea and one.log == other.log {
      know_alike(a, b)
        and if feel_alike(a, b, viewer) { inbox(first, viewer) == inbox(second, viewer) }
    }
  )
}

// Nobody sets out with a past, so two such crews that feel alike also remember alike.
pub fn setting_out_clears_memories(crew: Crew, voyage: Voyage) -> ProofOnly<Bool> fails nothing {
  claim result

  var embarked = copy crew
  _ = embarked.embark(voyage)
  proof_only(
    every member in embarked.members {
      member.old_post is none and (member.post is none or member.posted_at == voyage.log.size - 1)
    }
  )
}

// Ashore, `sail` does nothing but that, so it can't give away the seed or the voyage that it makes.
pub fn sailing_only_embarks(
  crew: Crew,
  actor: PlayerId,
  seed: u64,
  now: MonotonicTime,
) -> ProofOnly<Bool> fails nothing {
  require not crew.is_at_sea()
  claim result

  var embarked = copy crew
  messages = embarked.embark(voyages.invent(seed))
  done = effect(crew, actor, :act(:sail, seed, now))
  proof_only(done == Effect { crew: embarked, reply: :told(messages) })
}

spec fn look_alike(a: Crew, b: Crew, viewer: PlayerId) -> Bool {
  a.is_at_sea()
    and b.is_at_sea()
    and know_alike(a, b)
    and feel_alike(a, b, viewer)
    and remember_alike(a, b, viewer)
}

// The whole crew knows the posts, the votes, the chart and the log, with its marks.
spec fn know_alike(a: Crew, b: Crew) -> Bool {
  a.members == b.members
    and a.empty_posts == b.empty_posts
    and a.first_vote_at == b.first_vote_at
    and a.voyage is some(one)
    and b.voyage is some(other)
    and one.sea == other.sea
    and one.log == other.log
}

spec fn feel_alike(a: Crew, b: Crew, player: PlayerId) -> Bool {
  every member in a.members {
    if member.id == player and member.post is some(sense) { sense_alike(a, b, sense) }
  }
}

// The player has sensed the same in each watch at their posts. Since no event may spoil that, a new
// post can't come with any earlier watch, and an old one can't go on into a later one.
spec fn remember_alike(a: Crew, b: Crew, player: PlayerId) -> Bool {
  a.voyage is some(one) and b.voyage is some(other) and every member in a.members {
    if member.id == player { recalls_alike(one, other, member) }
  }
}

spec fn recalls_alike(one: Voyage, other: Voyage, member: Member) -> Bool {
  (if member.post is some(sense) { sensed_alike(one, other, sense, member.posted_at) })
    and if member.old_post is some(first) {
      member.post is not none
        and member.posted_at < min(one.log.size, other.log.size)
        and every at in first.posted_at..member.posted_at + 1 {
          one.observed_in(at, first.sense) == other.observed_in(at, first.sense)
        }
    }
}

spec fn sensed_alike(one: Voyage, other: Voyage, sense: Sense, since: Size) -> Bool {
  every at in since..min(one.log.size, other.log.size) {
    one.observed_in(at, sense) == other.observed_in(at, sense)
  }
}

spec fn sense_alike(a: Crew, b: Crew, sense: Sense) -> Bool {
  a.voyage is some(one) and b.voyage is some(other) and one.observe(sense) == other.observe(sense)
}

// While shares are left, a player may give away their own sign, or one that's open to them.
spec fn Crew.may_share(self, actor: PlayerId, event: Event, sense: Sense) -> Bool {
  @voyage is some(voyage) and voyage.log.sum(watch => watch.clues.size) < 10 and match event {
    :act(:share, _, _) => @has_post(actor, sense)
    :act(:ask(asked), _, _) => asked == sense and @is_open_to(actor, sense)
    else => false
  }
}

spec fn Crew.may_take(self, actor: PlayerId, event: Event, sense: Sense) -> Bool {
  event is :act(:trade(taken), _, _)
    and taken == sense
    and @member(actor) is some(member)
    and member.post is not none
    and member.old_post is none
    and @is_open_to(actor, sense)
}

// A deckhand has the sign, and it isn't the secret of another player who has just traded it away.
spec fn Crew.is_open_to(self, player: PlayerId, sense: Sense) -> Bool {
  @is_deckhands(sense)
    and (@is_shared(sense)
      or every member in @members { member.id == player or not @is_old_sign(member, sense) })
}

// Some player has sensed this in this watch, though they may have left, and it hasn't been shared.
spec fn Crew.is_secret(self, sense: Sense) -> Bool {
  not @is_shared(sense)
    and (@empty_posts.has(sense)
      or any member in @members { member.post == sense or @is_old_sign(member, sense) })
}

spec fn Crew.is_shared(self, sense: Sense) -> Bool {
  @voyage is some(voyage) and any clue in voyage.watch().clues { clue.sense == sense }
}

spec fn Crew.has_sensed(self, player: PlayerId, sense: Sense) -> Bool {
  @has_post(player, sense) or @has_just_traded(player, sense)
}

spec fn Crew.has_just_traded(self, player: PlayerId, sense: Sense) -> Bool {
  any member in @members { member.id == player and @is_old_sign(member, sense) }
}

// The member traded this post away in this watch.
spec fn Crew.is_old_sign(self, member: Member, sense: Sense) -> Bool {
  member.old_post?.sense == sense and member.posted_at == @watch_number() - 1
}

spec fn Crew.has_post(self, player: PlayerId, sense: Sense) -> Bool {
  any member in @members { member.id == player and member.post == sense }
}

spec fn Crew.is_deckhands(self, sense: Sense) -> Bool {
  not @empty_posts.has(sense) and every member in @members { member.post != sense }
}

// A refusal can give a secret away too.
spec fn read_alike(a: Reply, b: Reply, viewer: PlayerId) -> Bool {
  match (a, b) {
    (:told(first), :told(second)) => inbox(first, viewer) == inbox(second, viewer)
    else => a == b
  }
}

spec fn inbox(messages: [Message], viewer: PlayerId) -> [Message] {
  messages.filter(message => message.to == viewer)
}
