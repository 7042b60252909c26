// Reads the lines that players type.
import ./compass { Point }
import ./grid { Square }
import ./refusal { Refusal }
import ./senses { Sense }

// The name of a player or a canoe. Others see it, so it mustn't be able to pass for a message.
pub type Name = Text where 1 <= it.size <= 20, it.bytes.all(byte => byte is 'a'..='z' | '0'..='9')

pub type Command = help | rules | quit | join(canoe: Name, name: Name) | leave | aboard(Action)

// What a member of a crew can do.
pub type Action =
  | say(Text)
  | sail
  | share
  | ask(Sense)
  | trade(Sense)
  | point(Square)
  | steer(Point)
  | hurry
  | look
  | chart(Sense?)
  | match_signs
  | plot(Name?)
  | log
  | review(watch: Int?)

pub fn parse(line: [u8]) -> Command fails Refusal {
  text = (line.utf8() else fail Refusal.unprintable).replace("\t", " ")
  if text.chars.any(char => char.is_unsafe_to_print()) { fail Refusal.unprintable }

  lowered = text.lower_ascii()
  match lowered.words().list() {
    ["help"] => :help
    ["rules"] => :rules
    ["quit"] => :quit
    ["join", canoe, name] => :join(parse_name(canoe), parse_name(name))
    ["join", ..] => fail Refusal.bad_name
    ["leave"] => :leave
    ["say", _, ..] => :aboard(:say(text.trim()["say".size..].trim()))
    ["sail"] => :aboard(:sail)
    ["share"] => :aboard(:share)
    ["ask", sense] => :aboard(:ask(parse_sense(sense)))
    ["take", sense] => :aboard(:trade(parse_sense(sense)))
    ["ask" | "take", ..] => fail Refusal.bad_sense
    ["point", label] => :aboard(:point(Square.from_label(label) else fail Refusal.bad_square))
    ["point", ..] => fail Refusal.bad_square
    ["steer", point] => :aboard(:steer(Point.from_name(point) else fail Refusal.bad_heading))
    ["steer", ..] => fail Refusal.bad_heading
    ["hurry"] => :aboard(:hurry)
    ["look"] => :aboard(:look)
    ["chart"] => :aboard(:chart(none))
    ["chart", sense] => :aboard(:chart(parse_sense(sense)))
    ["match"] => :aboard(:match_signs)
    ["plot"] => :aboard(:plot(none))
    ["plot", name] => :aboard(:plot(Name.of(name) else fail Refusal.unknown_name))
    ["plot", ..] => fail Refusal.unknown_name
    ["log"] => :aboard(:log)
    ["review"] => :aboard(:review(none))
    ["review", watch] => :aboard(:review(watch.to_int() else fail Refusal.bad_watch))
    else => fail Refusal.unknown_command
  }
}

fn parse_name(word: Str) -> Name fails Refusal { Name.of(word) else fail Refusal.bad_name }

fn parse_sense(word: Str) -> Sense fails Refusal {
  Sense.all.first_where(sense => sense.word == word) else fail Refusal.bad_sense
}
