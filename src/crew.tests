import tasks
import ./fixtures { mark_at, steady_voyage }
import ./senses
import ./voyage { Stage }

type Seat = Int where 0 <= it < 5
type Move = board_or_leave | act(Action) | all_steer(Point)

// A crew ashore, in which the player in seat n has the id n and the name pn.
fn crew_of(size: Int) -> Crew {
  var crew = Crew()
  for seat in 0..size { _ = crew.join(PlayerId(seat), "p{seat}") }
  crew
}

// Returns everything that the move caused anyone to be told.
fn Crew.play(edit self, seat: Seat, move: Move, seed: u64) -> List<Message> fails Refusal {
  id = PlayerId(seat)
  if not @members.any(member => member.id == id) { return @join(id, "p{seat}") }
  match move {
    :board_or_leave => @leave(id)
    :act(:say(_)) => @act(id, :say("hello"), seed, Clock.monotonic())  // Talk could quote a sign.
    :act(action) => @act(id, action, seed, Clock.monotonic())
    :all_steer(heading) => {
      if not @is_at_sea() { return @set_out(seed) }
      @first_vote_at = Clock.monotonic()
      for edit member in @members { member.vote = heading }
      @sail_if_agreed()
    }
  }
}

// The first player to have each sign in this watch. The rest are the deckhands'.
type Owners = Map<Sense, Member>

fn Crew.owners(self) -> Owners {
  Map.of_pairs(@members.filter_map(member => (try member.post, member)))
}

fn Crew.with_new_owners(self, take owners: Owners) -> Owners {
  for sense, owner in @owners() { _ = owners.get_or_insert(sense, owner) }
  owners
}

// Until a sign is in the log, only its owner is told it, and nobody is told a deckhand's.
fn expect_only_owners_told(voyage: Voyage, owners: Owners, messages: [Message]) {
  for sense in Sense.all {
    secret = words.observation(sense, voyage.observe(sense), voyage.watch().heading)
    if words.log(voyage.log).contains(secret) { continue }
    for message in messages {
      if tells(message, voyage, secret) { expect owners.get(sense)?.id == message.to }
    }
  }
}

// In a log, this skips the earlier watches, where a sign from an old post may read the same.
fn tells(message: Message, voyage: Voyage, secret: Str) -> Bool {
  (message.text.cut_text("Watch {voyage.log.size}: sailed").1 else message.text).contains(secret)
}

test "whatever a crew does, nobody hears another's unshared observation" (
  seed: u64,
  moves: List<(Seat, Move)>,
) {
  var crew = crew_of(3)
  _ = crew.set_out(seed)
  var owners = crew.owners()
  for (seat, move) in moves {
    _ = tasks.sleep(1m)
    watch = crew.latest().log.size
    messages = crew.play(seat, move, seed) catch _ { continue }
    voyage = crew.latest()
    owners = if voyage.log.size == watch { crew.with_new_owners(owners) } else { crew.owners() }
    expect_only_owners_told(voyage, owners, messages)
  }
}

// The moves that change who is aboard, their posts, what's been shared, or the watch.
type Change = board_or_leave | share | ask(Sense) | trade(Sense) | vote | sail_on
type Changes = List<(Seat, Change)> where it.size <= 40

table move_for(change: Change) -> Move {
  :board_or_leave => :board_or_leave
  :share          => :act(:share)
  :ask(sense)     => :act(:ask(sense))
  :trade(sense)   => :act(:trade(sense))
  :vote           => :act(:steer(:n))
  :sail_on        => :all_steer(:n)
}

fn Crew.has_traded_away(self, owner: Member) -> Bool {
  @members.any(member => member.id == owner.id and member.post is some(now) and now != owner.post)
}

test "whoever comes, goes or trades, a player's sign is theirs for the watch unless they share it" (
  seed: u64,
  last_seat: Seat,
  changes: Changes,
) {
  var crew = crew_of(min(last_seat + 1, 4))
  _ = crew.set_out(seed)
  var owners = crew.owners(), traders = Set<PlayerId>()
  for (seat, change) in changes {
    (before, id) = (copy crew, PlayerId(seat))
    messages = crew.play(seat, move_for(change), seed) catch _ { continue }
    if messages.any(message => message.text.contains(" now reads ")) { traders.add(id) }
    traders.retain(trader => crew.is_at_sea() and crew.members.any(member => member.id == trader))
    if not crew.is_at_sea() { continue }
    if crew.latest().log.size != before.latest().log.size { owners = crew.owners() }
    expect_secrets_kept(before, crew, owners, id, messages)

    // A sign that's been both traded away and shared is a deckhand's like any other.
    owners = crew.with_new_owners(owners)
    watch = crew.latest().watch()
    owners.retain((sense, owner) => not (crew.has_traded_away(owner) and watch.is_shared(sense)))
    for member in crew.members {
      try_prying(crew, owners, member.id, member.post is not none and not traders.has(member.id))
    }
  }
}

// Tries each way to learn a sign, on a copy of the crew. Just the deckhands' can be asked for or
// taken, though a player can ask for the one that they traded away.
fn try_prying(crew: Crew, owners: Owners, id: PlayerId, may_trade: Bool) {
  voyage = crew.at_sea()
  open = Sense.all.filter(sense => {
    owner = owners.get(sense) else return true
    owner.id == id and crew.has_traded_away(owner)
  })

  plots = crew.members.map(member => Action.plot(member.name))
  for action in Sense.all.flat_map(sense => [Action.ask(sense), Action.trade(sense)])
      + plots
      + [:share, :look, :match_signs, :log] {
    var after = copy crew
    messages = after.act(id, action, 0, Clock.monotonic()) catch _ { [] }
    expect_secrets_kept(crew, after, owners, id, messages)
    if action is :trade(sense) { expect (after != crew) == (open.has(sense) and may_trade) }
    if action is :ask(sense) {
      is_news = voyage.watch().clues.all(clue => clue.sense != sense)
      expect (after != crew) == (open.has(sense) and is_news and voyage.shares_left() > 0)
    }

    if action == :look {
      expect Sense.all.filter(sense => messages[0].text.contains("ask {sense.word}")) == open
    }
  }
}

fn expect_secrets_kept(
  before: Crew,
  after: Crew,
  owners: Owners,
  actor: PlayerId,
  messages: [Message],
) {
  voyage = after.at_sea()
  owners_after = after.with_new_owners(owners)
  expect_only_owners_told(voyage, owners_after, messages)
  for sense, owner in owners_after {
    for clue in voyage.watch().clues {
      if clue.sense != sense or before.latest().watch().clues.has(clue) { continue }
      expect actor == owner.id
      expect clue.teller == if after.has_traded_away(owner) { "a deckhand" } else { owner.name[..] }
    }
  }
}

// The signs that a player has been told alone, and those that they've heard shared, since they
// boarded or the voyage began. Each has its watch's title.
data Diary { title: Text = "", told: List<Text> = [], shared: List<Text> = [] }
type Diaries = Map<PlayerId, Diary>

// This goes by nothing but the messages that the players get.
fn note_down(edit diaries: Diaries, messages: [Message]) {
  for message in messages {
    edit diary = diaries.get_or_insert(message.to, Diary {})
    text = message.text
    if text.contains("We set out for") { diary = Diary {} }
    if text.cut_text("--- Watch ").1 is some(rest) { diary.title = "Watch {rest.cut(':').0}" }
    if text.starts_with("Shared by ") and text.cut_text(": ").1 is some(rest) {
      diary.shared.push("{diary.title}: {rest.cut('.').0}")
    }

    if text.cut_text("You alone notice: ").1 is some(sign) {
      diary.told.push("{diary.title}: {sign.trim_suffix(".")}")
    }
  }
}

fn private_lines(log: Str) -> List<Text> {
  var lines = List<Text>(), title = ""
  for line in log.lines() {
    if line.starts_with("Watch ") { title = line.cut(':').0 }
    if line.strip_prefix("  you alone: ") is some(sign) { lines.push("{title}: {sign}") }
  }

  lines
}

test "whoever comes, goes or trades, a log has just the signs that its reader was told and kept" (
  seed: u64,
  last_seat: Seat,
  watches_before: Watches,
  changes: Changes,
) {
  var crew = crew_of(min(last_seat + 1, 4)), diaries: Diaries = Map()
  start = List.filled(watches_before + 1, (Seat(0), Change.sail_on))
  for (seat, change) in start + changes {
    messages = crew.play(seat, move_for(change), seed) catch _ { continue }
    expect messages.all(message => not message.text.contains("you alone:"))
    note_down(edit diaries, messages)
    diaries.retain((id, _) => crew.members.any(member => member.id == id))
    for id, diary in diaries {
      expect private_lines(crew.answer(Int(id), :log))
        == diary.told.filter(sign => not diary.shared.has(sign))
    }
  }
}

type Watches = Int where 0 <= it <= 11

fn lone_sailor(current: Point) -> Crew {
  Crew {
    members: [Member { id: PlayerId(0), name: "ann", post: :long_swell }],
    voyage: steady_voyage(current),
  }
}

test "no command tells apart two places that feel the same" (action: Action) {
  // One canoe is at G9 and the other at G11, under different stars. Asking, taking the stars and
  // sailing on are the fair ways to learn more.
  if action is :ask(_) | :trade(:star) | :steer(_) { return }
  replies = [Point.ne, Point.se].map(current => {
    var crew = lone_sailor(current)
    crew.act(PlayerId(0), action, 0, Clock.monotonic()) catch reason {
      to_one(PlayerId(0), reason.message)
    }
  })

  expect replies[0] == replies[1]
}

test "match marks the squares that fit, near or far" {
  crew = lone_sailor(:nw)  // This is at E9, beside home's lee.
  lines = match_signs(crew.at_sea(), crew.members[0]).lines()
  expect lines[9] == " 9  . . . . o . . . . . o . . . . . . . . . . . o . . .  Ember"
  expect not lines[11].contains("o")
}

data Plan { sense: Sense, heading: Point }

// Seats 0 to 2 read the first three signs, and a deckhand reads the last.
fn Crew.share_sign(edit self, sense: Sense) -> List<Message> fails Refusal {
  if sense == :cross_swell {
    @play(0, :act(:ask(sense)), 0)
  } else {
    @play(Int(sense), :act(:share), 0)
  }
}

fn Crew.answer(edit self, seat: Seat, action: Action) -> Text fails Refusal {
  messages = @play(seat, :act(action), 0)
  expect messages.map(message => message.to) == [PlayerId(seat)]
  messages[0].text
}

fn true_stages(seed: u64, plans: [Plan]) -> List<Stage> {
  var voyage = voyages.invent(seed)
  for plan in plans {
    if voyage.outcome() is none { voyage.sail(plan.heading) }
  }

  voyage.review() else panic("eleven headings end a voyage")
}

test "in every watch, what's noticed, shared, logged and matched is true of the canoe's place" (
  seed: u64,
  plans: [Plan; 11],
) {
  var crew = crew_of(3)
  var briefings = crew.set_out(seed), log = List<Text>()
  sea = crew.latest().sea
  stages = true_stages(seed, plans)
  for at, stage in stages[..stages.size - 1] {
    (place, heading, shared) = (stage.canoe.place, stage.watch.heading, plans[at].sense)
    truths = Sense.all.map(sense => senses.observe(sea, sense, place, heading))
    told = Sense.all.map(sense => words.observation(sense, truths[Int(sense)], heading))
    for seat, briefing in briefings.last_items(3) {
      expect briefing.to == PlayerId(seat)
      expect briefing.text.contains(
        "Watch {at + 1}: we sailed {heading.label()}. Water for {11 - at} "
      )
      expect briefing.text.contains(", {10 - at} share")
      expect briefing.text.ends_with("You alone notice: {told[seat]}.")
      expect crew.answer(seat, :look).starts_with(briefing.text.trim())
    }

    log.push("Watch {at + 1}: sailed {heading.label()}")
    var known: List<Sense> = [Sense.all[at % 3]]
    if at < 10 {
      clue = "{["p0", "p1", "p2", "a deckhand"][Int(shared)]}: {told[Int(shared)]}"
      heard = crew.share_sign(shared)
      expect heard.count(message => message.text.starts_with("Shared by {clue}. {9 - at} share"))
        == 3
      log.push("  {clue}")
      known.push(shared)
    }

    if at == 10 or shared != :long_swell { log.push("  you alone: {told[0]}") }
    expect crew.answer(0, :log) == log.join("\n")
    lines = crew.answer(at % 3, :match_signs).lines()
    expect grid.squares.filter(square => mark_at(lines, square) == "o")
      == grid.squares.filter(square => {
        known.all(sense => senses.observe(sea, sense, square, heading) == truths[Int(sense)])
      })

    briefings = crew.play(0, :all_steer(plans[at].heading), seed)
  }
}

// In each watch, p0 points at the canoe's true place, or at a guess, or not at all.
type Guess = right | at(Square) | silent

test "a plot from home or from a right mark has the canoe on an o, whoever reads it" (
  seed: u64,
  plans: [Plan; 11],
  guesses: [Guess; 11],
) {
  var crew = crew_of(3), is_right = true
  _ = crew.set_out(seed)
  stages = true_stages(seed, plans)
  for at, stage in stages[..stages.size - 1] {
    place = stage.canoe.place
    if at < 10 { _ = crew.share_sign(plans[at].sense) }
    mark: Square? = match guesses[at] {
      :right => place
      :at(square) => square
      :silent => none
    }

    if mark is some(square) { _ = crew.play(0, :act(:point(square)), seed) }
    text = crew.answer(at % 3, :plot("p0"))
    if is_right {
      expect mark_at(text.lines(), place) == "o" and not text.contains("wrong")
    }

    if mark is some(square) { is_right = square == place }
    _ = crew.play(0, :all_steer(plans[at].heading), seed)
  }
}

test "a player gets the chart or the watch that they typed" {
  var crew = lone_sailor(:w)
  while crew.is_at_sea() { _ = crew.play(0, :all_steer(:e), 0) }
  voyage = copy crew.latest()
  signs = [
    ("swell", Sense.long_swell),
    ("stars", :star),
    ("birds", :birds),
    ("cross", :cross_swell),
  ]
  for (word, sense) in signs {
    expect crew.answer(0, typed("chart {word}")) == chart.signs(voyage.sea, sense)
  }

  for watch in 1..=12 {
    expect crew.answer(0, typed("review {watch}")) == review.one_watch(voyage, watch)
  }
}

fn typed(line: Str) -> Action fails Refusal {
  :aboard(action) = command.parse(line) else panic("the line is a crew's command")
  action
}
