import ./fixtures { small_ocean }

fn labels(squares: [Square]) -> Text { squares.map(square => square.label()).sorted().join(" ") }

const fishhook = Clue { teller: "ann", sense: :star, observation: :rising(:fishhook, :ahead) }
const ember = Clue { teller: "ann", sense: :star, observation: :rising(:ember, :ahead) }
const lee = Clue { teller: "bo", sense: :long_swell, observation: :blocked_swell }

test "one watch from home leaves a ring of squares, which a star cuts down" {
  ring = reachable(small_ocean(), [], :e)
  expect labels(ring) == "E10 E11 E9 F11 F9 G10 G11 G9"
  expect labels(narrow(small_ocean(), ring, :e, [ember])) == "E9 F9 G9"
  expect narrow(small_ocean(), ring, :e, [ember, fishhook]).is_empty()
}

test "a clue about the current still counts in the next watch" {
  // In home's lee we're at D7 with the current flowing north, or at D9 with it flowing south.
  log = [Watch { heading: :n, clues: [lee] }]
  expect labels(reachable(small_ocean(), log, :e)) == "E10 E6 F10 F6 G10 G6"
}
