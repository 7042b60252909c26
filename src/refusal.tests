// The scenes expect a refusal by its name, so this is where its words are tested.
fn words_of(reason: Refusal) -> Str { reason.message }

test words_of {
  :unknown_command  => "That isn't a command. Try: help"
  :unprintable      => "That line has characters that can't be shown."
  :too_long         => "That line is too long."
  :bad_name         => "Type: join CANOE NAME, each of 1 to 20 letters or digits."
  :not_aboard       => "Board a canoe first: join CANOE NAME"
  :already_aboard   => "You're already aboard. To change canoes, first: leave"
  :name_taken       => "Someone aboard has that name. If you were cut off, try again in a minute."
  :canoe_full       => "That canoe is full. If you were cut off, try again in a minute."
  :not_at_sea       => "We're ashore. To begin a voyage: sail"
  :already_shared   => "The crew has already heard that in this watch."
  :no_shares_left   => "The crew has no shares left."
  :already_at_sea   => "We're already at sea."
  :no_voyage        => "There's no chart or log until we set out: sail"
  :bad_heading      => "Type: steer N, NE, E, SE, S, SW, W or NW"
  :bad_sense        => "The signs are: swell, stars, birds, cross"
  :no_talk_at_sea   => "The wind takes your words. At sea you can only share, point and steer."
  :bad_square       => "Name a square from A1 to Z18, as in: point K7"
  :no_post          => "You'll have a post in the next watch."
  :not_a_deckhand   => "A player reads that sign, and only they can tell it, with: share"
  :empty_post       => "That post is empty, so nobody reads it until the next watch."
  :already_traded   => "You've already traded posts on this voyage."
  :post_taken       => "A player has that post, and you can only trade with a deckhand."
  :just_traded      => "A player read that sign in this watch, so it's theirs until the next."
  :nothing_to_match => "You have no signs to go by in this watch."
  :unknown_name     => "Name someone who's aboard or has a mark on this voyage, as in: plot bo"
  :still_at_sea     => "The review comes when the voyage ends."
  :bad_watch        => "Name one of the voyage's watches, as in: review 3"
  :vote_first       => "Vote first, as in: steer NE"
  :too_soon         => "Give the crew 90 seconds from the watch's first vote."
}
