test "each side of the canoe is named, with the point that lies there" {
  points = ["N", "NE", "E", "SE", "S", "SW", "W", "NW"]
  sides = [
    "dead ahead",
    "on the starboard bow",
    "on the starboard beam",
    "on the starboard quarter",
    "dead astern",
    "on the port quarter",
    "on the port beam",
    "on the port bow",
  ]

  (bow, turns) = (each(0..8), each(0..8))
  (heading, point) = (named(points[bow]), points[(bow + turns) % 8])
  side = named(point).side(heading)
  expect observation(:long_swell, :open_swell(side), heading)
    == "the long swell runs true, {sides[turns]} (from {point})"
  expect observation(:cross_swell, :bent_swell(side), heading)
    == "the cross swell is bent, {sides[turns]} (from {point})"
  expect observation(:star, :rising(:pearl, side), heading) == "the Pearl star rises {sides[turns]}"
  expect observation(:birds, :birds_flying(side), heading)
    == "birds make for land {sides[turns]} (to {point})"
}

fn named(label: Str) -> Point {
  Point.from_name(label.lower_ascii()) else panic("it's a point")
}
