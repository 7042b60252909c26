import ./fixtures { at, small_ocean }

fn heading_east(sense: Sense, label: Str) -> Observation {
  observe(small_ocean(), sense, at(label), :e)
}

test "an island blocks a swell for five squares behind it" {
  expect heading_east(:long_swell, each("J9", "J5")) == :blocked_swell
  expect heading_east(:long_swell, each("J4", "J10", "J11")) == :open_swell(:starboard_beam)
  expect heading_east(:cross_swell, each("I11", "E15")) == :blocked_swell
  expect heading_east(:cross_swell, each("D16", "K9", "J9")) == :open_swell(:port_bow)
}

test "a swell bends inward on both sides of a lee" {
  expect heading_east(:long_swell, "I7") == :bent_swell(:starboard_quarter)
  expect heading_east(:long_swell, "K7") == :bent_swell(:starboard_bow)
  expect heading_east(:long_swell, "L7") == :open_swell(:starboard_beam)
  expect heading_east(:cross_swell, "H11") == :bent_swell(:port_beam)
  expect heading_east(:cross_swell, "I12") == :bent_swell(:ahead)
}

test "opposite bends cancel, and a lee outweighs a bend" {
  expect feel_swell([at("I8"), at("K12")], :s, at("J7"), :s) == :open_swell(:ahead)
  expect feel_swell([at("I8"), at("J12")], :s, at("J7"), :s) == :blocked_swell
}

test "each band of rows has its own star, which rises in the east" {
  expect heading_east(:star, each("A1", "Z3")) == :rising(:heron, :ahead)
  expect heading_east(:star, "A4") == :rising(:fishhook, :ahead)
  expect observe(small_ocean(), :star, at("M18"), :n) == :rising(:pearl, :starboard_beam)
}

test "birds fly toward the nearest island within three squares" {
  expect heading_east(:birds, "H10") == :birds_flying(:ahead)
  expect heading_east(:birds, "F10") == :birds_flying(:astern)
  expect heading_east(:birds, "M13") == :birds_flying(:port_quarter)
  expect heading_east(:birds, "N13") == :no_birds
  expect heading_east(:birds, "J10") == :birds_nesting
}

test "turning the canoe moves a sign the other way" (sense: Sense, place: Square, heading: Point) {
  expected: Observation = match observe(small_ocean(), sense, place, heading) {
    :open_swell(side) => :open_swell(clockwise(side))
    :bent_swell(side) => :bent_swell(clockwise(side))
    :rising(star, side) => :rising(star, clockwise(side))
    :birds_flying(side) => :birds_flying(clockwise(side))
    unchanged => unchanged
  }

  expect observe(small_ocean(), sense, place, heading.turned(:left)) == expected
}

fn clockwise(side: Side) -> Side { Side.all[(Int(side) + 1) % 8] }
