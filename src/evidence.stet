// What one player has to go by in a watch, for `match` and `plot`.
import ./compass { Point }
import ./grid { Square }
import ./ocean { Ocean }
import ./reckoning { Clue, explains }
import ./senses { Observation, Sense }

// An observation that its player hasn't shared. It isn't a Clue, so it can't go in the crew's log,
// or narrow the review.
pub data PrivateSign { sense: Sense, observation: Observation }

// The clues that the crew has shared in a watch, and the signs that only `reader` knows.
pub data Evidence { clues: List<Clue> = [], reader: Text, private_signs: List<PrivateSign> = [] }

pub fn Evidence.is_empty(self) -> Bool { @clues.is_empty() and @private_signs.is_empty() }

pub fn Evidence.fits(self, sea: Ocean, place: Square, heading: Point) -> Bool {
  reckoning.fits(sea, place, heading, @clues) and @private_signs.all(sign => {
    senses.observe(sea, sign.sense, place, heading) == sign.observation
  })
}

pub spec fn explains_evidence(sea: Ocean, place: Square, heading: Point, known: Evidence) -> Bool {
  explains(sea, place, heading, known.clues) and every sign in known.private_signs {
    senses.observe(sea, sign.sense, place, heading) == sign.observation
  }
}
