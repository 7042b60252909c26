// Choosing a heading, and sailing on to the next watch.
part of crew

const patience = 90s

fn Crew.vote(edit self, member: Member, heading: Point, now: MonotonicTime) -> List<Message>
    fails Refusal {
  _ = @at_sea()
  @members[@seat_of(member.id)].vote = heading
  if @first_vote_at is none { @first_vote_at = now }
  to_all(@members, words.votes(member.name, heading)) + @sail_if_agreed()
}

fn Crew.hurry(edit self, member: Member, now: MonotonicTime) -> List<Message> fails Refusal {
  _ = @at_sea()
  own = member.vote else fail Refusal.vote_first
  began = @first_vote_at else panic("a vote has been cast")
  if now - began < patience { fail Refusal.too_soon }

  heading = hurried_heading(@members, own)
  to_all(@members, words.hurries(member.name)) + @end_watch(heading)
}

fn hurried_heading(members: [Member], own: Point) -> Point {
  claim is_leading(members, result)
  claim if is_leading(members, own) { result == own }

  leaders = leading_headings(members)
  if leaders.has(own) { own } else { leaders[0] }
}

fn Crew.sail_if_agreed(edit self) -> List<Message> {
  claim match count_votes(old @members) {
    :agreed(heading) => sails_on(old self, self, heading, result)
    :undecided(messages) => result == messages and self == old self
  }

  match count_votes(@members) {
    :agreed(heading) => @end_watch(heading)
    :undecided(messages) => messages
  }
}

// If the crew is undecided, the messages tell them why.
type Tally = agreed(Point) | undecided(List<Message>)

fn count_votes(members: [Member]) -> Tally {
  claim every heading: Point { (result == :agreed(heading)) == is_agreed(members, heading) }

  silent = members.filter(member => member.vote is none)
  match leading_headings(members) {
    [] => :undecided([])
    _ if not silent.is_empty() => :undecided(to_all(members, "Waiting for {names(silent)}."))
    [heading] => :agreed(heading)
    else => :undecided(to_all(members, "The vote is tied. Someone has to give way."))
  }
}

// The headings that have the most votes.
fn leading_headings(members: [Member]) -> List<Point> {
  claim every heading: Point { result.has(heading) == is_leading(members, heading) }
  claim result.size < 2 or result[0] != result[1]

  Point.all.filter(heading => {
    votes = members.count(member => member.vote == heading)
    votes > 0 and Point.all.all(rival => members.count(member => member.vote == rival) <= votes)
  })
}

// Everyone has voted, and one heading has more votes than any other.
spec fn is_agreed(members: [Member], heading: Point) -> Bool {
  members.all(member => member.vote is not none) and every rival: Point {
    rival == heading or support(members, rival) < support(members, heading)
  }
}

spec fn is_leading(members: [Member], heading: Point) -> Bool {
  support(members, heading) > 0
    and every rival: Point { support(members, rival) <= support(members, heading) }
}

spec fn support(members: [Member], heading: Point) -> Int {
  members.count(member => member.vote == heading)
}

fn Crew.end_watch(edit self, heading: Point) -> List<Message> {
  claim sails_on(old self, self, heading, result)

  @members = without_votes(@members)
  @first_vote_at = none
  edit voyage = @voyage else panic("votes are only cast at sea")
  voyage.sail(heading)
  if voyage.outcome() is none { return @begin_watch() }
  summary = review.summary(voyage) catch _ { panic("a finished voyage has a review") }
  to_all(@members, "\n--- The voyage is over. ---\n{summary}")
}

// The canoe sails one watch. If it's still at sea, votes start again and everyone is briefed.
spec fn sails_on(before: Crew, after: Crew, heading: Point, messages: [Message]) -> Bool {
  members = give_out_posts(without_votes(before.members), before.watch_number())
  has_new_posts = before.members.any(member => member.post is none)
  before.voyage is some(earlier)
    and after.voyage is some(later)
    and later.sea == earlier.sea
    and later.log == earlier.log + [Watch { heading }]
    and later.carries_on(earlier)
    and after.first_vote_at is none
    and if after.is_at_sea() {
      after.announce_posts(has_new_posts) returns _
        and after.briefings() returns _
        and after.members == members
        and only_gains_posts(without_votes(before.members), after.members, earlier.log.size)
        and after.empty_posts.is_empty()
        and messages == after.announce_posts(has_new_posts) + after.briefings()
    }
}

fn without_votes(members: [Member]) -> List<Member> {
  members.map(member => Member { ..member, vote: none })
}
