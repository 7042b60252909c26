// Proves what each event does to a crew's shares, votes and marks, and that a plot can be trusted.
// The server never calls this code.
part of crew

// Everything that can happen to a crew. Add a case for each new method that the harbor calls.
pub type Event = join(Name) | leave | act(Action, seed: u64, now: MonotonicTime)

type Reply = told(List<Message>) | refused(Refusal)

data Effect { crew: Crew, reply: Reply }

fn effect(take crew: Crew, actor: PlayerId, event: Event) -> Effect fails nothing {
  messages = match event {
    :join(name) => crew.join(actor, name)
    :leave => crew.leave(actor)
    :act(action, seed, now) => crew.act(actor, action, seed, now)
  } catch refusal {
    return Effect { crew, reply: :refused(refusal) }
  }

  Effect { crew, reply: :told(messages) }
}

pub proof fn a_refusal_costs_nothing(crew: Crew, actor: PlayerId, event: Event) {
  claim if effect(crew, actor, event) returns done and done.reply is :refused(_) {
    done.crew == crew
  }
}

pub proof fn a_player_can_share_their_sign(
  crew: Crew,
  actor: PlayerId,
  seed: u64,
  now: MonotonicTime,
) {
  claim if effect(crew, actor, :act(:share, seed, now)) returns done
      and crew.member(actor)?.post is some(sense) {
    (done.reply is :told(_)) == crew.can_share(sense)
  }
}

spec fn Crew.can_share(self, sense: Sense) -> Bool {
  @is_at_sea()
    and @voyage is some(voyage)
    and voyage.log.sum(watch => watch.clues.size) < 10
    and voyage.watch().clues.all(clue => clue.sense != sense)
}

// A trade changes nothing but the trader's post, so it costs no share and leaves votes and marks.
pub proof fn a_player_can_trade_once(
  crew: Crew,
  actor: PlayerId,
  sense: Sense,
  seed: u64,
  now: MonotonicTime,
) {
  spec event = Event.act(:trade(sense), seed, now)
  claim if effect(crew, actor, event) returns done {
    (done.reply is :told(_)) == (crew.is_at_sea() and crew.may_take(actor, event, sense))
  }

  claim if effect(crew, actor, event) returns done and done.reply is :told(_) {
    done.crew.member(actor) is some(trader)
      and trader.post == sense
      and trader.old_post?.sense == crew.member(actor)?.post
      and trader.vote == crew.member(actor)?.vote
      and done.crew.voyage == crew.voyage
      and done.crew.first_vote_at == crew.first_vote_at
      and done.crew.empty_posts == crew.empty_posts
  }
}

// At sea, nothing changes a player's post but their leaving or their one trade.
pub proof fn a_player_keeps_their_post(crew: Crew, actor: PlayerId, event: Event, seat: Size) {
  require crew.is_at_sea(), seat < crew.members.size, crew.members[seat].post is not none
  require actor != crew.members[seat].id or event is not (:leave | :act(:trade(_), _, _))
  claim if effect(crew, actor, event) returns done and done.crew.is_at_sea() {
    has_moved_up = event is :leave and crew.seat_of(actor) < seat
    done.crew.members.get(if has_moved_up { seat - 1 } else { seat }) is some(member)
      and Member { ..member, vote: none } == Member { ..crew.members[seat], vote: none }
  }
}

// The next three show that nobody can be stranded: a player can always vote, the others can't undo
// that, and 90 seconds later the player can sail on.
pub proof fn a_vote_starts_the_clock(
  crew: Crew,
  actor: PlayerId,
  heading: Point,
  seed: u64,
  now: MonotonicTime,
) {
  require crew.is_at_sea()
  claim if effect(crew, actor, :act(:steer(heading), seed, now)) returns done {
    done.crew.has_sailed_since(crew)
      or (done.crew.member(actor)?.vote == heading
        and done.crew.first_vote_at == (crew.first_vote_at else now))
  }
}

pub proof fn nobody_can_undo_anothers_vote(
  crew: Crew,
  actor: PlayerId,
  event: Event,
  voter: PlayerId,
) {
  require voter != actor and crew.member(voter)?.vote is not none
  claim if effect(crew, actor, event) returns done {
    done.crew.has_sailed_since(crew)
      or (done.crew.member(voter) == crew.member(voter)
        and done.crew.first_vote_at == crew.first_vote_at)
  }
}

pub proof fn a_voter_can_hurry_after_90_seconds(
  crew: Crew,
  actor: PlayerId,
  seed: u64,
  now: MonotonicTime,
) {
  claim if effect(crew, actor, :act(:hurry, seed, now)) returns done {
    done.crew.has_sailed_since(crew)
      == (crew.member(actor)?.vote is not none
        and crew.first_vote_at is some(began)
        and now - began >= 90s)
  }
}

pub proof fn nobody_waits_for_one_who_left(crew: Crew, actor: PlayerId, heading: Point) {
  claim if effect(crew, actor, :leave) returns done { not is_agreed(done.crew.members, heading) }
}

// Within a voyage, nothing changes a mark but pointing. That changes just the mark that has the
// pointer's name in this watch, and only if they have a post.
pub proof fn only_pointing_makes_marks(crew: Crew, actor: PlayerId, event: Event, at: Size) {
  require crew.is_at_sea()
  claim if effect(crew, actor, event) returns done {
    if event is :act(:point(square), _, _)
        and crew.member(actor) is some(member)
        and member.post is not none
        and at == crew.watch_number() - 1 {
      done.crew.marks(at) == voyages.with_mark(crew.marks(at), Mark { name: member.name, square })
    } else {
      done.crew.marks(at) == crew.marks(at)
    }
  }
}

spec fn Crew.marks(self, at: Size) -> [Mark] {
  if @voyage is some(voyage) and at < voyage.log.size { voyage.log[at].marks } else { [] }
}

// This holds whoever reads the plot, and whoever's marks it follows.
pub proof fn the_canoe_is_on_an_o(voyage: Voyage, reader: Member, name: Str, place: Square) {
  require voyage.was_at(voyage.log.size, place)
  claim if known_signs(voyage, reader) returns signs
      and plot.Plot.new(voyage.sea, voyage.log, name, signs) returns drawn
      and (drawn.start.marked_at is none
        or (drawn.start.marked_at is some(at) and voyage.was_at(at + 1, drawn.start.square))) {
    drawn.symbol(place) == 'o'
  } by {
    drawn = plot.Plot.new(voyage.sea, voyage.log, name, known_signs(voyage, reader))
    voyages.the_canoe_is_in_reach(voyage, drawn.start.watches_before(), drawn.start.square, place)
  }
}

spec fn Crew.member(self, id: PlayerId) -> Member? {
  @members.first_where(member => member.id == id)
}

spec fn Crew.has_sailed_since(self, before: Crew) -> Bool {
  @watch_number() == before.watch_number() + 1
}

spec fn Crew.watch_number(self) -> Int {
  if @voyage is some(voyage) { voyage.log.size } else { 0 }
}
