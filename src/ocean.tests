test "an ocean has scattered islands, a distant goal and swells that cross" (seed: u64) {
  var rng = random.new(seed)
  sea = invent(edit rng)
  expect sea.islands.size == 8 and sea.islands.has(sea.home) and sea.islands.has(sea.goal)
  expect sea.islands.all(island => sea.islands.count(other => other.distance(island) < 4) == 1)
  expect sea.islands.all(island => 2 <= island.column <= 23 and 2 <= island.row <= 15)
  expect sea.home.distance(sea.goal) >= 14
  expect sea.cross_swell_from.side(sea.long_swell_from) is not (:ahead | :astern)
}
