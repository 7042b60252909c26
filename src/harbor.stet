// The state that all connections share: who is in which canoe, and what each has yet to be sent.
// A change runs on a draft, so a refusal or a panic leaves the state as it was.
import shared_state { SharedState, Table, Tx, Visitor }
import ./command { Action, Name }
import ./crew { Crew, Message, PlayerId }
import ./outbox { Outbox }
import ./refusal { Refusal }

pub shared port Shared = SharedState<Harbor>

data Player { canoe: Name? = none, outbox: Outbox = Outbox() }

pub type Harbor {
  players: Table<PlayerId, Player> = Table(),
  crews: Table<Text, Crew> = Table(),
  next_id: Int = 0,
  fixed_seed: u64?,
}

fn Harbor.visit_tables(edit self, edit visitor: Visitor) {
  @players.visit(edit visitor)
  @crews.visit(edit visitor)
}

pub fn new(fixed_seed: u64?) -> SharedState<Harbor> {
  shared_state.new(Harbor { fixed_seed }, Harbor.visit_tables)
}

pub fn Harbor.add_player(edit self) -> PlayerId {
  id = PlayerId(@next_id)
  @next_id += 1
  @players.put(id, Player {})
  id
}

// The player gives up any seat now, and their connection ends once their outbox has been sent.
pub fn Harbor.close_after_sending(edit self, edit tx: Tx, id: PlayerId) {
  @free_seat(edit tx, id)
  @players.at_to_edit(id).outbox.close(edit tx, id)
}

// Their connection has ended, so whatever is in their outbox is dropped.
pub fn Harbor.remove_player(edit self, edit tx: Tx, id: PlayerId) {
  @free_seat(edit tx, id)
  @players.remove(id)
}

pub fn Harbor.join_canoe(edit self, edit tx: Tx, id: PlayerId, canoe: Name, name: Name)
    fails Refusal {
  if @players.at(id).canoe is not none { fail Refusal.already_aboard }
  messages = @crews.get_or_insert(canoe, Crew()).join(id, name)
  @players.at_to_edit(id).canoe = canoe
  @deliver(edit tx, id, messages)
}

// The player stays connected, and may join another.
pub fn Harbor.leave_canoe(edit self, edit tx: Tx, id: PlayerId) fails Refusal {
  canoe = @players.at(id).canoe else fail Refusal.not_aboard
  @free_seat(edit tx, id)
  @reply(id, "You leave {canoe}.")
}

pub fn Harbor.act(edit self, edit tx: Tx, id: PlayerId, action: Action) fails Refusal {
  canoe = @players.at(id).canoe else fail Refusal.not_aboard
  seed = @fixed_seed else Random.bytes(8).load_le64(0)
  messages = @crews.at_to_edit(canoe).act(id, action, seed, Clock.monotonic())
  @deliver(edit tx, id, messages)
}

fn Harbor.free_seat(edit self, edit tx: Tx, id: PlayerId) {
  canoe = @players.at_to_edit(id).canoe.take() else return
  messages = @crews.at_to_edit(canoe).leave(id)
  if @crews.at(canoe).is_empty() { @crews.remove(canoe) }
  @deliver(edit tx, id, messages)
}

fn Harbor.deliver(edit self, edit tx: Tx, actor: PlayerId, messages: [Message]) {
  for message in messages {
    if message.to == actor {
      @reply(actor, message.text)
    } else {
      @players.at_to_edit(message.to).outbox.add_news(edit tx, message.to, message.text)
    }
  }
}

pub fn Harbor.reply(edit self, id: PlayerId, text: Str) {
  @players.at_to_edit(id).outbox.add_reply(text)
}

pub fn Harbor.outbox(self, id: PlayerId) -> read Outbox { @players.at(id).outbox }

pub fn Harbor.take_outbox(edit self, id: PlayerId) -> Outbox {
  replace(edit @players.at_to_edit(id).outbox, Outbox())
}
