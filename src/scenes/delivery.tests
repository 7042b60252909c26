// Compares what each connection is sent with a model of the harbor.
import server/scenarios
import ../command { Name }
import ../crew { Crew, Message, PlayerId }
import ../main { with_server }
import ../refusal { Refusal }
import ./players { receive, send }

// `hurry` is left out, since the model has no clock.
table Line   | text: Str {
  join_tern  | "join tern NAME"
  join_shark | "join shark NAME"
  leave      | "leave"
  sail       | "sail"
  share      | "share"
  ask        | "ask birds"
  trade      | "take birds"
  point      | "point k7"
  north      | "steer n"
  east       | "steer e"
  look       | "look"
  signs      | "match"
  plot       | "plot"
  log        | "log"
  review     | "review"
}

type Player = Int where 0 <= it < 4
type Lines = List<(Player, Line)> where it.size <= 30

// A harbor with no connections or outboxes. What its crews tell each player is proved not to leak.
data Model { canoes: Map<Int, Name> = Map(), crews: Map<Text, Crew> = Map() }

fn Model.run(edit self, player: Player, line: Str) -> List<Message> fails Refusal {
  id = PlayerId(player)
  match command.parse(line) {
    :join(canoe, name) => {
      if @canoes.has(player) { fail Refusal.already_aboard }
      @canoes[player] = canoe
      @crews.get_or_insert(canoe, Crew()).join(id, name)
    }
    :leave => {
      canoe = @canoes.swap_remove(player) else fail Refusal.not_aboard
      messages = @crews.get_or_insert(canoe, Crew()).leave(id)
      @crews.retain((_, members) => not members.is_empty())
      messages + [Message { to: id, text: "You leave {canoe}." }]
    }
    :aboard(action) => {
      canoe = @canoes.get(player) else fail Refusal.not_aboard
      @crews.get_or_insert(canoe, Crew()).act(id, action, 7, Clock.monotonic())
    }
    :help | :rules | :quit => panic("no Line has this command")
  }
}

test "each connection gets just what its own crew addressed to it" (lines: Lines) with scenarios {
  start: List<(Player, Line)> = [(0, :join_tern), (1, :join_tern), (2, :join_shark), (0, :sail)]
  with_server(() => {
    var model = Model {}
    for player in 0..4 { _ = receive("p{player}") }
    for (actor, line) in start + lines {
      text = line.text.replace("NAME", "p{actor}")
      messages = model.run(actor, text) catch reason {
        [Message { to: PlayerId(actor), text: "! {reason.message}" }]
      }

      reply = send("p{actor}", text)
      for player in 0..4 {
        theirs = messages.filter(message => message.to == PlayerId(player))
        received = if player == actor { reply } else { receive("p{player}") }
        expect received == theirs.map(message => "{message.text}\n").join("")
      }
    }
  })
}
