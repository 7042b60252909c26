// What a member is shown: each watch's briefing, and `look`, `log`, `match` and `plot`. These may
// hold the member's own signs, so each goes to them alone. None changes the crew.
part of crew

fn Crew.briefings(self) -> List<Message> {
  voyage = @voyage else panic("a watch is part of a voyage")
  @members.map(member => Message { to: member.id, text: "\n{briefing(voyage, member)}" })
}

fn briefing(voyage: Voyage, member: Member) -> Text {
  heading = voyage.watch().heading
  water = (voyages.max_watches - voyage.log.size).with_noun("more watch", "more watches")
  shares = voyage.shares_left().with_noun("share", "shares")
  sensed = match member.post {
    some(sense) => notice(voyage, sense)
    none => "You can vote now, and you'll have a post in the next watch."
  }

  title = "Watch {voyage.log.size}: we sailed {heading.label()}"
  "--- {title}. Water for {water}, {shares} left. ---\n{sensed}"
}

fn notice(voyage: Voyage, sense: Sense) -> Text {
  "You alone notice: {words.observation(sense, voyage.observe(sense), voyage.watch().heading)}."
}

fn Crew.look(self, member: Member) -> Text fails Refusal {
  voyage = @at_sea()
  marks = voyage.watch().marks.map(mark => "\n  {words.mark(mark)}").join("")
  "{briefing(voyage, member)}\n{@roll_call(member.id)}{marks}"
}

fn Crew.roll_call(self, reader: PlayerId?) -> Text {
  players = @members.map(member => {
    post = if member.post is some(sense) { "reads {sense.title}" } else { "has just boarded" }
    vote = if member.vote is some(heading) { ", and would steer {heading.label()}" } else { "" }
    "  {member.name} {post}{vote}."
  })

  others = Sense.all.filter_map(sense => spare_post_line(sense, @holder_of(sense, reader)))
  (players + others).join("\n")
}

fn spare_post_line(sense: Sense, holder: Holder) -> Text? {
  match holder {
    :player => none
    :nobody => "  The post for {sense.title} is empty until the next watch."
    :just_traded => "  A deckhand reads {sense.title}, and will answer you in the next watch."
    :deckhand => "  A deckhand reads {sense.title}: ask {sense.word}"
  }
}

// The crew's log, with what the member alone noticed in each watch.
fn own_log(voyage: Voyage, member: Member) -> Text {
  entries = List.filled_by(voyage.log.size, at => {
    words.log_entry(at, voyage.log[at], private_signs(voyage, member, at))
  })

  entries.join("\n")
}

// This only reads the chart for a member. Carrying the position between watches is their job.
fn match_signs(voyage: Voyage, member: Member) -> Text fails Refusal {
  watch = voyage.watch()
  known = known_signs(voyage, member)
  if known.is_empty() { fail Refusal.nothing_to_match }
  drawing = chart.draw(voyage.sea, square => {
    if known.fits(voyage.sea, square, watch.heading) { 'o' } else { none }
  })

  "{drawing}\no marks every square, near or far, that fits:{words.signs_used(known, watch.heading)}"
}

// The marks are those of `name`, but the signs are always the member's own.
fn Crew.draw_plot(self, member: Member, name: Str) -> Text fails Refusal {
  voyage = @at_sea()
  is_known = @members.any(other => other.name == name)
    or voyage.log.any(watch => watch.mark_of(name) is not none)
  if not is_known { fail Refusal.unknown_name }
  plot.draw(voyage.sea, voyage.log, name, known_signs(voyage, member))
}

fn known_signs(voyage: Voyage, member: Member) -> Evidence {
  Evidence {
    clues: voyage.watch().clues,
    reader: member.name,
    private_signs: private_signs(voyage, member, voyage.log.size - 1),
  }
}

// What the member sensed in the watch at this position in the log, and hasn't shared.
fn private_signs(voyage: Voyage, member: Member, at: Size) -> List<PrivateSign> {
  // Nobody is briefed on the watch that ends a voyage.
  if at == voyage.log.size - 1 and voyage.outcome() is not none { return [] }
  unshared = member.posts_in(at).filter(sense => not voyage.log[at].is_shared(sense))
  unshared.map(sense => PrivateSign { sense, observation: voyage.observed_in(at, sense) })
}
