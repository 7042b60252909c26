import ./fixtures { at, small_ocean }

fn steady_voyage(current: Point) -> Voyage {
  Voyage(small_ocean(), current, List.filled(12, Turn.straight))
}

test "a following current brings landfall in six watches" {
  var voyage = steady_voyage(:e)
  expect voyage.canoe().place == at("G10")
  voyage.sail(:e)
  expect voyage.observe(:birds) == :birds_nesting
  for _ in 0..4 { voyage.sail(:e) }
  expect voyage.outcome() == :landfall
  expect voyage.share("ann", :star) fails :not_at_sea
}

test "the water runs out after twelve watches" {
  var voyage = steady_voyage(:w)
  for _ in 0..11 { voyage.sail(:e) }
  expect voyage.canoe().place == at("P10") and voyage.outcome() == :lost
}

test "landfall in the last watch counts" {
  var voyage = Voyage(Ocean { ..small_ocean(), goal: at("Q10") }, :w, List.filled(12, :straight))
  for _ in 0..11 { voyage.sail(:e) }
  expect voyage.outcome() == :landfall
}

test "a crew has ten shares, and a repeat doesn't use one" {
  var voyage = steady_voyage(:w)
  for _ in 0..10 {
    expect voyage.share("ann", :star).observation == :rising(:turtle, :ahead)
    expect voyage.share("bo", :star) fails :already_shared
    if voyage.shares_left() > 0 { voyage.sail(:e) }
  }

  expect voyage.share("ann", :birds) fails :no_shares_left
}

test "every voyage begins at sea, and some course wins it" (seed: u64) {
  var voyages: List<Voyage> = [invent(seed)]
  expect voyages[0].outcome() is none
  while not voyages.any(voyage => voyage.outcome() == :landfall) {
    expect voyages[0].log.size < 10
    var by_place = Map<Text, Voyage>()
    for voyage in voyages {
      for heading in Point.all {
        var next = copy voyage
        next.sail(heading)
        by_place[next.canoe().place.label()] = next
      }
    }

    voyages = by_place.values()
  }
}
