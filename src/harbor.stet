// The state that all connections share: who is in which canoe, and what each has yet to be sent.
// A change runs on a draft, so a refusal or a panic leaves the state as it was.
import shared_state { SharedState, Table, Tx, Visitor }
import tasks
import ./command { Action, Name }
import ./crew { Crew, Message, PlayerId }
import ./refusal { Refusal }

const max_outbox_size = 64 << 10
const missed_lines = "! You fell behind, and missed some lines. To catch up: look, log or review\n"
const output_added = tasks.Notify.new()
const output_taken = tasks.Notify.new()

pub shared port Shared = SharedState<Harbor>

pub data Outbox {
  text: Text = "",
  reply_size: Size = 0,   // How much of `text` the player's own lines caused.
  is_last: Bool = false,  // The connection ends once `text` has been sent.
}

data Player { canoe: Name? = none, outbox: Outbox = Outbox {} }

pub type Harbor {
  players: Table<PlayerId, Player> = Table(),
  crews: Table<Text, Crew> = Table(),
  next_id: Int = 0,
  fixed_seed: u64?,
}

fn Harbor.visit_tables(edit self, edit visitor: Visitor) {
  @players.visit(edit visitor)
  @crews.visit(edit visitor)
}

pub fn new(fixed_seed: u64?) -> SharedState<Harbor> {
  shared_state.new(Harbor { fixed_seed }, Harbor.visit_tables)
}

// This is woken when there's news in the player's outbox. Whoever adds replies wakes it for those.
pub fn output_for(id: PlayerId) -> tasks.Notify { output_added.derive(Int(id)) }

// This is woken whenever the player's outbox is emptied.
pub fn room_for(id: PlayerId) -> tasks.Notify { output_taken.derive(Int(id)) }

pub fn Harbor.connect(edit self) -> PlayerId {
  id = PlayerId(@next_id)
  @next_id += 1
  @players.put(id, Player {})
  id
}

pub fn Harbor.disconnect(edit self, edit tx: Tx, id: PlayerId) {
  @dismiss(edit tx, id)
  @players.remove(id)
}

pub fn Harbor.join(edit self, edit tx: Tx, id: PlayerId, canoe: Name, name: Name) fails Refusal {
  if @players.at(id).canoe is not none { fail Refusal.already_aboard }
  messages = @crews.get_or_insert(canoe, Crew()).join(id, name)
  @players.at_to_edit(id).canoe = canoe
  @deliver(edit tx, id, messages)
}

pub fn Harbor.leave(edit self, edit tx: Tx, id: PlayerId) fails Refusal {
  canoe = @players.at_to_edit(id).canoe.take() else fail Refusal.not_aboard
  @remove_from_crew(edit tx, id, canoe)
  @reply(id, "You leave {canoe}.")
}

pub fn Harbor.act(edit self, edit tx: Tx, id: PlayerId, action: Action) fails Refusal {
  canoe = @players.at(id).canoe else fail Refusal.not_aboard
  seed = @fixed_seed else Random.bytes(8).load_le64(0)
  messages = @crews.at_to_edit(canoe).act(id, action, seed, Clock.monotonic())
  @deliver(edit tx, id, messages)
}

fn Harbor.remove_from_crew(edit self, edit tx: Tx, id: PlayerId, canoe: Str) {
  messages = @crews.at_to_edit(canoe).leave(id)
  if @crews.at(canoe).is_empty() { @crews.remove(canoe) }
  @deliver(edit tx, id, messages)
}

fn Harbor.deliver(edit self, edit tx: Tx, actor: PlayerId, messages: [Message]) {
  for message in messages {
    if message.to == actor {
      @reply(actor, message.text)
    } else {
      @players.at_to_edit(message.to).outbox.add(message.text)
      tx.wake_all(output_for(message.to))
    }
  }
}

pub fn Harbor.reply(edit self, id: PlayerId, text: Str) {
  edit outbox = @players.at_to_edit(id).outbox
  outbox.add(text)
  outbox.reply_size += text.size + 1
}

fn Outbox.add(edit self, line: Str) {
  // Anyone aboard can fill this, so a full outbox mustn't cost the player their seat.
  if @text.size + line.size > max_outbox_size { self = Outbox { text: missed_lines } }
  @text.add("{line}\n")
}

// The player leaves now, and their connection ends once their outbox has been sent.
pub fn Harbor.dismiss(edit self, edit tx: Tx, id: PlayerId) {
  if @players.at_to_edit(id).canoe.take() is some(canoe) { @remove_from_crew(edit tx, id, canoe) }
  @players.at_to_edit(id).outbox.is_last = true
  tx.wake_all(output_for(id))
}

pub fn Harbor.has_output(self, id: PlayerId) -> Bool { @players.at(id).outbox != Outbox {} }

pub fn Harbor.reply_size(self, id: PlayerId) -> Size { @players.at(id).outbox.reply_size }

pub fn Harbor.take_outbox(edit self, edit tx: Tx, id: PlayerId) -> Outbox {
  tx.wake_all(room_for(id))
  replace(edit @players.at_to_edit(id).outbox, Outbox {})
}
