import tasks
import ./fixtures { at, small_ocean }

type Seat = Int where 0 <= it < 5
type Move = board_or_leave | act(Action) | all_steer(Point)

// Returns everything that the move caused anyone to be told.
fn Crew.play(edit self, seat: Seat, move: Move, seed: u64) -> List<Message> fails Refusal {
  id = PlayerId(seat)
  if not @members.any(member => member.id == id) { return @join(id, "p{seat}") }
  match move {
    :board_or_leave => @leave(id)
    :act(:say(_)) => @act(id, :say("hello"), seed, Clock.monotonic())  // Talk could quote a sign.
    :act(action) => @act(id, action, seed, Clock.monotonic())
    :all_steer(heading) => {
      if not @is_at_sea() { return @set_out(seed) }
      for edit member in @members { member.vote = heading }
      @sail_if_agreed()
    }
  }
}

test "whatever a crew does, nobody hears another's unshared observation" (
  seed: u64,
  moves: List<(Seat, Move)>,
) {
  var crew = Crew()
  for seat in 0..3 { _ = crew.join(PlayerId(seat), "p{seat}") }
  _ = crew.set_out(seed)
  for (seat, move) in moves {
    _ = tasks.sleep(1m)
    messages = crew.play(seat, move, seed) catch _ { continue }
    voyage = crew.latest()
    for sense in Sense.all {
      secret = words.observation(sense, voyage.observe(sense), voyage.watch().heading)
      if words.log(voyage.log).contains(secret) { continue }
      for message in messages {
        if message.text.contains(secret) { expect keeper_of(crew.members, sense)?.id == message.to }
      }
    }
  }
}

fn lone_sailor(current: Point) -> Crew {
  Crew {
    members: [Member { id: PlayerId(0), name: "ann", post: :long_swell }],
    voyage: Voyage(small_ocean(), current, List.filled(12, :straight)),
  }
}

test "no command tells apart two places that feel the same" (action: Action) {
  // One canoe is at G9 and the other at G11, under different stars. Asking and sailing on are the
  // fair ways to learn more.
  if action is :ask(_) | :steer(_) { return }
  replies = [Point.ne, Point.se].map(current => {
    var crew = lone_sailor(current)
    crew.act(PlayerId(0), action, 0, Clock.monotonic()) catch reason {
      to_one(PlayerId(0), reason.message)
    }
  })

  expect replies[0] == replies[1]
}

test "match marks the squares that fit, near or far" {
  crew = lone_sailor(:nw)  // This is at E9, beside home's lee.
  lines = match_signs(crew.at_sea(), crew.members[0]).lines()
  expect lines[9] == " 9  . . . . o . . . . . o . . . . . . . . . . . o . . .  Ember"
  expect not lines[11].contains("o")
}
