import ./fixtures { at, small_ocean }

fn heading_east(sense: Sense, label: Str) -> Observation {
  observe(small_ocean(), sense, at(label), :e)
}

test "an island blocks a swell for five squares behind it" {
  expect heading_east(:long_swell, each("J9", "J5")) == :blocked_swell
  expect heading_east(:long_swell, each("J4", "J10", "J11")) == :open_swell(:starboard_beam)
  expect heading_east(:cross_swell, each("I11", "E15")) == :blocked_swell
  expect heading_east(:cross_swell, each("D16", "K9", "J9")) == :open_swell(:port_bow)
}

test "a swell bends inward on both sides of a lee" {
  expect heading_east(:long_swell, "I7") == :bent_swell(:starboard_quarter)
  expect heading_east(:long_swell, "K7") == :bent_swell(:starboard_bow)
  expect heading_east(:long_swell, "L7") == :open_swell(:starboard_beam)
  expect heading_east(:cross_swell, "H11") == :bent_swell(:port_beam)
  expect heading_east(:cross_swell, "I12") == :bent_swell(:ahead)
}

// The claims speak of left and right. These cases tie them to the chart, for an island at M9.
test "a swell from any point wraps in behind an island" {
  (from, label, felt) = each(
    (Point.n, "L11", Point.nw),
    (Point.ne, "L11", Point.e),
    (Point.e, "K8", Point.ne),
    (Point.se, "K8", Point.s),
    (Point.s, "N7", Point.se),
    (Point.sw, "N7", Point.w),
    (Point.w, "O10", Point.sw),
    (Point.nw, "O10", Point.n),
  )
  expect feel_swell([at("M9")], from, at(label), heading: felt) == :bent_swell(:ahead)
}

test "opposite bends cancel, and a lee outweighs a bend" {
  expect feel_swell([at("I8"), at("K12")], :s, at("J7"), :s) == :open_swell(:ahead)
  expect feel_swell([at("I8"), at("J12")], :s, at("J7"), :s) == :blocked_swell
}

test "each band of rows has its own star, which rises in the east" {
  expect heading_east(:star, each("A1", "Z3")) == :rising(:heron, :ahead)
  expect heading_east(:star, "A4") == :rising(:fishhook, :ahead)
  expect observe(small_ocean(), :star, at("M18"), :n) == :rising(:pearl, :starboard_beam)
}

test "birds fly toward the nearest island within three squares" {
  expect heading_east(:birds, "H10") == :birds_flying(:ahead)
  expect heading_east(:birds, "F10") == :birds_flying(:astern)
  expect heading_east(:birds, "M13") == :birds_flying(:port_quarter)
  expect heading_east(:birds, "N13") == :no_birds
  expect heading_east(:birds, "J10") == :birds_nesting
}

test "birds pick the northernmost of the nearest islands, and then the westernmost" {
  (chosen, other, flight) = each(
    ("P6", "J12", Point.ne),  // North outweighs west.
    ("J12", "P12", Point.sw),
    ("P6", "M12", Point.ne),  // A diagonal step counts as one.
    ("O11", "M6", Point.se),  // Nearness outweighs north.
  )
  islands = each([at(chosen), at(other)], [at(other), at(chosen)])
  expect watch_birds(islands, at("M9"), heading: flight) == :birds_flying(:ahead)
}

test "birds close in on an island from all sides" {
  rows = List.filled_by(7, south => {
    List
      .filled_by(7, east => {
        sighting = watch_birds([at("D4")], at("A1").moved(east, south), :n)
        (if sighting is :birds_flying(side) { side.point(:n).label() } else { "#" }).pad_start(3)
      })
      .join("")
  })

  expect rows == [
    " SE SE  S  S  S SW SW",
    " SE SE SE  S SW SW SW",
    "  E SE SE  S SW SW  W",
    "  E  E  E  #  W  W  W",
    "  E NE NE  N NW NW  W",
    " NE NE NE  N NW NW NW",
    " NE NE  N  N  N NW NW",
  ]
}

test "turning the canoe moves a sign the other way" (sense: Sense, place: Square, heading: Point) {
  expected: Observation = match observe(small_ocean(), sense, place, heading) {
    :open_swell(side) => :open_swell(clockwise(side))
    :bent_swell(side) => :bent_swell(clockwise(side))
    :rising(star, side) => :rising(star, clockwise(side))
    :birds_flying(side) => :birds_flying(clockwise(side))
    unchanged => unchanged
  }

  expect observe(small_ocean(), sense, place, heading.turned(:left)) == expected
}

fn clockwise(side: Side) -> Side { Side.all[(Int(side) + 1) % 8] }
