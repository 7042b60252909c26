// Lemmas for privacy.stet. Each `…_is_safe` proves one kind of event for `no_event_leaks`: those
// that can end a watch, those that share or trade, and those that only show something. The lemmas
// named `same_…` each show that one thing comes out the same in two crews that look alike.
part of crew

// Leaving, voting and hurrying each tell everyone the same news, and then follow a tally of the
// votes, which doesn't depend on where the canoe is.
proof fn leaving_is_safe(a: Crew, b: Crew, viewer: PlayerId, actor: PlayerId) {
  require look_alike(a, b, viewer)
  require effect(a, actor, :leave) returns _ and effect(b, actor, :leave) returns _
  claim leaks_nothing(a, effect(a, actor, :leave), effect(b, actor, :leave), viewer)

  (first, second) = (effect(a, actor, :leave), effect(b, actor, :leave))
  seat = a.members.find_where(member => member.id == actor) else return
  members = a.members.without(seat)
  news = to_all(members, words.leaves(a.members[seat].name))
  empty_posts =
    with_post(with_post(a.empty_posts, a.members[seat].post), a.just_traded(a.members[seat]))
  (one, other) = (Crew { ..a, members, empty_posts }, Crew { ..b, members, empty_posts })
  fewer_look_alike(a, b, viewer, one, other, seat)
  prove follows(one, news, count_votes(members), first)
  prove follows(other, news, count_votes(members), second)
  tally_is_safe(one, other, viewer, news, count_votes(members), first, second)
}

proof fn fewer_look_alike(a: Crew, b: Crew, viewer: PlayerId, one: Crew, other: Crew, seat: Size) {
  require look_alike(a, b, viewer), know_alike(one, other)
  require one.voyage == a.voyage, other.voyage == b.voyage
  require seat < a.members.size, one.members == a.members.without(seat)
  claim look_alike(one, other, viewer)
}

spec fn with_post(posts: [Sense], post: Sense?) -> [Sense] {
  if post is some(sense) { posts + [sense] } else { posts }
}

proof fn voting_is_safe(a: Crew, b: Crew, viewer: PlayerId, actor: PlayerId, event: Event) {
  require look_alike(a, b, viewer), event is :act(:steer(_), _, _)
  require effect(a, actor, event) returns _ and effect(b, actor, event) returns _
  claim leaks_nothing(a, effect(a, actor, event), effect(b, actor, event), viewer)

  (first, second) = (effect(a, actor, event), effect(b, actor, event))
  :act(:steer(heading), _, now) = event else return
  seat = a.members.find_where(member => member.id == actor) else return
  members = a.members.with_item_at(seat, Member { ..a.members[seat], vote: heading })
  first_vote_at = a.first_vote_at else now
  news = to_all(members, words.votes(a.members[seat].name, heading))
  (one, other) = (Crew { ..a, members, first_vote_at }, Crew { ..b, members, first_vote_at })
  prove follows(one, news, count_votes(members), first)
  prove follows(other, news, count_votes(members), second)
  tally_is_safe(one, other, viewer, news, count_votes(members), first, second)
}

proof fn hurrying_is_safe(a: Crew, b: Crew, viewer: PlayerId, actor: PlayerId, event: Event) {
  require look_alike(a, b, viewer), event is :act(:hurry, _, _)
  require effect(a, actor, event) returns _ and effect(b, actor, event) returns _
  claim leaks_nothing(a, effect(a, actor, event), effect(b, actor, event), viewer)

  (first, second) = (effect(a, actor, event), effect(b, actor, event))
  if first.reply is :refused(_) { return }
  member = a.members[a.seat_of(actor)]
  own = member.vote else return
  heading = hurried_heading(a.members, own)
  news = to_all(a.members, words.hurries(member.name))
  tally_is_safe(a, b, viewer, news, :agreed(heading), first, second)
}

proof fn trading_is_safe(a: Crew, b: Crew, viewer: PlayerId, actor: PlayerId, event: Event) {
  require look_alike(a, b, viewer), event is :act(:trade(_), _, _)
  require every sense: Sense {
    if actor == viewer and a.may_take(actor, event, sense) { sense_alike(a, b, sense) }
  }

  require effect(a, actor, event) returns _ and effect(b, actor, event) returns _
  claim leaks_nothing(a, effect(a, actor, event), effect(b, actor, event), viewer)

  (first, second) = (effect(a, actor, event), effect(b, actor, event))
  :act(:trade(sense), _, _) = event else return
  member = a.member(actor) else return
  same_holder(a, b, member.id, sense)
  if first.reply is :refused(_) {
    prove first.reply == second.reply and first.crew == a and second.crew == b
    return
  }

  prove second.reply is :told(_)
  prove a.may_take(actor, event, sense)
  prove know_alike(first.crew, second.crew)
  prove first.crew.voyage == a.voyage and second.crew.voyage == b.voyage
  prove feel_alike(first.crew, second.crew, viewer)
  prove remember_alike(first.crew, second.crew, viewer)
  prove read_alike(first.reply, second.reply, viewer)
}

proof fn sharing_is_safe(a: Crew, b: Crew, viewer: PlayerId, actor: PlayerId, event: Event) {
  require look_alike(a, b, viewer), event is :act(:share, _, _)
  require every sense: Sense {
    if a.may_share(actor, event, sense) { sense_alike(a, b, sense) }
  }

  require effect(a, actor, event) returns _ and effect(b, actor, event) returns _
  claim leaks_nothing(a, effect(a, actor, event), effect(b, actor, event), viewer)

  (first, second) = (effect(a, actor, event), effect(b, actor, event))
  if first.reply is :refused(_) {
    prove first.reply == second.reply and first.crew == a and second.crew == b
    return
  }

  prove second.reply is :told(_)
  prove know_alike(first.crew, second.crew)
  prove feel_alike(first.crew, second.crew, viewer)
  prove remember_alike(first.crew, second.crew, viewer)
  prove read_alike(first.reply, second.reply, viewer)
}

proof fn asking_is_safe(a: Crew, b: Crew, viewer: PlayerId, actor: PlayerId, event: Event) {
  require look_alike(a, b, viewer), event is :act(:ask(_), _, _)
  require every sense: Sense {
    if a.may_share(actor, event, sense) { sense_alike(a, b, sense) }
  }

  require effect(a, actor, event) returns _ and effect(b, actor, event) returns _
  claim leaks_nothing(a, effect(a, actor, event), effect(b, actor, event), viewer)

  (first, second) = (effect(a, actor, event), effect(b, actor, event))
  :act(:ask(sense), _, _) = event else return
  member = a.member(actor) else return
  same_holder(a, b, member.id, sense)
  if first.reply is :refused(_) {
    prove first.reply == second.reply and first.crew == a and second.crew == b
    return
  }

  prove second.reply is :told(_)
  prove a.may_share(actor, event, sense)
  prove know_alike(first.crew, second.crew)
  prove feel_alike(first.crew, second.crew, viewer)
  prove remember_alike(first.crew, second.crew, viewer)
  prove read_alike(first.reply, second.reply, viewer)
}

proof fn looking_is_safe(a: Crew, b: Crew, viewer: PlayerId, actor: PlayerId, event: Event) {
  require look_alike(a, b, viewer), event is :act(:look, _, _)
  require effect(a, actor, event) returns _ and effect(b, actor, event) returns _
  claim leaks_nothing(a, effect(a, actor, event), effect(b, actor, event), viewer)

  same_roll_call(a, b, actor)
}

proof fn same_roll_call(a: Crew, b: Crew, reader: PlayerId?) {
  claim if know_alike(a, b)
      and a.roll_call(reader) returns first
      and b.roll_call(reader) returns second {
    first == second
  }

  if not know_alike(a, b) { return }
  prove every sense: Sense { a.holder_of(sense, reader) == b.holder_of(sense, reader) } by {
    same_holder(a, b, reader, sense)
  }
}

// Whose a post is doesn't depend on what its sign is.
proof fn same_holder(a: Crew, b: Crew, asker: PlayerId?, sense: Sense) {
  require know_alike(a, b)
  claim a.holder_of(sense, asker) == b.holder_of(sense, asker)
  claim if asker is some(player) {
    a.is_open_to(player, sense) == (a.holder_of(sense, asker) == :deckhand)
  }
}

proof fn plotting_is_safe(a: Crew, b: Crew, viewer: PlayerId, actor: PlayerId, event: Event) {
  require look_alike(a, b, viewer), event is :act(:plot(_) | :match_signs, _, _)
  require effect(a, actor, event) returns _ and effect(b, actor, event) returns _
  claim leaks_nothing(a, effect(a, actor, event), effect(b, actor, event), viewer)

  if actor != viewer { return }
  member = a.member(actor) else return
  if a.voyage is some(one) and b.voyage is some(other) {
    same_private_signs(one, other, member, one.log.size - 1)
  }
}

// The log is the one reply that draws on a player's past signs.
proof fn logging_is_safe(a: Crew, b: Crew, viewer: PlayerId, actor: PlayerId, event: Event) {
  require look_alike(a, b, viewer), event is :act(:log, _, _)
  require effect(a, actor, event) returns _ and effect(b, actor, event) returns _
  claim leaks_nothing(a, effect(a, actor, event), effect(b, actor, event), viewer)

  if actor != viewer { return }
  member = a.member(actor) else return
  if a.voyage is some(one) and b.voyage is some(other) { same_log(one, other, member) }
}

proof fn same_log(one: Voyage, other: Voyage, member: Member) {
  require one.log == other.log and one.outcome() == other.outcome()
  require recalls_alike(one, other, member)
  claim own_log(one, member) == own_log(other, member)

  prove every at in 0..one.log.size {
    if private_signs(one, member, at) returns first
        and private_signs(other, member, at) returns second {
      first == second
    }
  }
}

proof fn same_private_signs(one: Voyage, other: Voyage, member: Member, at: Size) {
  require one.log == other.log and one.outcome() == other.outcome() and at < one.log.size
  require recalls_alike(one, other, member)
  claim if private_signs(one, member, at) returns first
      and private_signs(other, member, at) returns second {
    first == second
  }
}

proof fn tally_is_safe(
  a: Crew,
  b: Crew,
  viewer: PlayerId,
  news: [Message],
  tally: Tally,
  first: Effect,
  second: Effect,
) {
  require look_alike(a, b, viewer), follows(a, news, tally, first), follows(b, news, tally, second)
  claim leaks_nothing(a, first, second, viewer)

  same_briefing(first.crew, second.crew, viewer)
  same_roll_call(first.crew, second.crew, none)
  if tally is :agreed(heading) and first.reply is :told(one) and second.reply is :told(other) {
    same_memories(
      a,
      b,
      viewer,
      heading,
      first.crew,
      second.crew,
      one[news.size..],
      other[news.size..],
    )
  }

  if first.reply is :told(one) and second.reply is :told(other) {
    prove one == news + one[news.size..]
    prove other == news + other[news.size..]
  }
}

// Sailing on leaves the past as it was, and adds just the new watch to what a player may recall.
proof fn same_memories(
  a: Crew,
  b: Crew,
  viewer: PlayerId,
  heading: Point,
  first: Crew,
  second: Crew,
  one: [Message],
  other: [Message],
) {
  require look_alike(a, b, viewer),
    sails_on(a, first, heading, one),
    sails_on(b, second, heading, other)
  claim if first.is_at_sea() and second.is_at_sea() and feel_alike(first, second, viewer) {
    remember_alike(first, second, viewer)
  }

  if not (first.is_at_sea() and second.is_at_sea() and feel_alike(first, second, viewer)) { return }
  (some(a_voyage), some(b_voyage), some(first_voyage), some(second_voyage)) =
    (a.voyage, b.voyage, first.voyage, second.voyage) else return
  prove every i in 0..first.members.size {
    if first.members[i].id == viewer {
      recalls_alike(first_voyage, second_voyage, first.members[i])
    }
  } by {
    if first.members[i].post is some(sense) {
      same_signs(a_voyage, b_voyage, first_voyage, second_voyage, sense, first.members[i].posted_at)
    }
  }
}

proof fn same_signs(
  one: Voyage,
  other: Voyage,
  one_later: Voyage,
  other_later: Voyage,
  sense: Sense,
  since: Size,
) {
  require one_later.carries_on(one), other_later.carries_on(other)
  require one.log.size == other.log.size,
    one_later.log.size == other_later.log.size == one.log.size + 1
  claim if sensed_alike(one, other, sense, since)
      and one_later.observe(sense) == other_later.observe(sense) {
    sensed_alike(one_later, other_later, sense, since)
  }
}

spec fn follows(before: Crew, news: [Message], tally: Tally, done: Effect) -> Bool {
  done.reply is :told(messages) and news.is_prefix_of(messages) and match tally {
    :agreed(heading) => sails_on(before, done.crew, heading, messages[news.size..])
    :undecided(rest) => messages[news.size..] == rest and done.crew == before
  }
}

proof fn same_briefing(a: Crew, b: Crew, viewer: PlayerId) {
  claim if know_alike(a, b)
      and feel_alike(a, b, viewer)
      and a.briefings() returns first
      and b.briefings() returns second {
    inbox(first, viewer) == inbox(second, viewer)
  } by {
    same_inbox(a.briefings(), b.briefings(), viewer)
  }
}

proof fn same_inbox(a: [Message], b: [Message], viewer: PlayerId) {
  require a.size == b.size
  require every i in 0..a.size { a[i] == b[i] or (a[i].to != viewer and b[i].to != viewer) }
  claim inbox(a, viewer) == inbox(b, viewer)

  if a.size > 0 { same_inbox(a[..a.size - 1], b[..b.size - 1], viewer) }
}
