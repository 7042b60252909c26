import ./fixtures { at, small_ocean, steady_voyage }

test "a following current brings landfall in six watches" {
  var voyage = steady_voyage(:e)
  expect voyage.canoe().place == at("G10")
  voyage.sail(:e)
  expect voyage.observe(:birds) == :birds_nesting
  for _ in 0..4 { voyage.sail(:e) }
  expect voyage.outcome() == :landfall
  expect voyage.share("ann", :star) fails :not_at_sea
}

test "the water runs out after twelve watches" {
  var voyage = steady_voyage(:w)
  for _ in 0..11 { voyage.sail(:e) }
  expect voyage.canoe().place == at("P10") and voyage.outcome() == :lost
}

test "landfall in the last watch counts" {
  var voyage = steady_voyage(:w, Ocean { ..small_ocean(), goal: at("Q10") })
  for _ in 0..11 { voyage.sail(:e) }
  expect voyage.outcome() == :landfall
}

test "a crew has ten shares, and a repeat doesn't use one" {
  var voyage = steady_voyage(:w)
  for _ in 0..10 {
    expect voyage.share("ann", :star).observation == :rising(:turtle, :ahead)
    expect voyage.share("bo", :star) fails :already_shared
    if voyage.shares_left() > 0 { voyage.sail(:e) }
  }

  expect voyage.share("ann", :birds) fails :no_shares_left
}

test "every voyage begins at sea, and some course wins it" (seed: u64) {
  var voyages: List<Voyage> = [invent(seed)]
  expect voyages[0].outcome() is none
  while not voyages.any(voyage => voyage.outcome() == :landfall) {
    expect voyages[0].log.size < 10
    var by_place = Map<Text, Voyage>()
    for voyage in voyages {
      for heading in Point.all {
        var next = copy voyage
        next.sail(heading)
        by_place[next.canoe().place.label()] = next
      }
    }

    voyages = by_place.values()
  }
}

test "the current may flow any way, whatever the swells, and it usually holds" {
  voyages = List.filled_by(1000, seed => invent(u64(seed)))
  for current in Point.all {
    seas = voyages.filter(voyage => voyage.track[0].current == current).map(voyage => voyage.sea)
    expect Set.of(seas.map(sea => sea.long_swell_from)).size == 8
    expect Set.of(seas.map(sea => sea.cross_swell_from)).size == 8
  }

  for watch in 0..12 {
    expect 500 < voyages.count(voyage => voyage.turns[watch] == :straight) < 700
    for turn in [Turn.left, Turn.right] {
      expect voyages.count(voyage => voyage.turns[watch] == turn) > 100
    }
  }
}

data Plan { shared: List<Sense>, heading: Point }

// Follows the plans, and then sails north in silence until the voyage ends.
fn played(take voyage: Voyage, plans: [Plan]) -> Voyage {
  for plan in plans {
    if voyage.outcome() is not none { break }
    expect voyage.review() is none
    for sense in plan.shared {
      _ = voyage.share("ann", sense) catch _ { continue }
    }

    voyage.sail(plan.heading)
  }

  while voyage.outcome() is none { voyage.sail(:n) }
  voyage
}

// A slow model, which sails a separate voyage for each of the 648 ways that the current could run
// in four watches, and drops those whose crews would have sensed something else.
test "the review keeps the places of all voyages with the same log" (seed: u64, plans: [Plan; 4]) {
  voyage = played(invent(seed), plans)
  stages = voyage.review() else panic("the voyage has ended")
  var rivals = List.filled_by(8 * 81, n => {
    turns = List.filled_by(12, watch => Turn.all[n / 8 / 3.pow(watch) % 3])
    Voyage(voyage.sea, Point.all[n % 8], turns)
  })

  for i, stage in stages[..4] {
    if i > 0 {
      for edit rival in rivals { rival.sail(stage.watch.heading) }
    }

    expect_same_places(stage.possible[0], rivals)
    for n, clue in stage.watch.clues {
      rivals.retain(rival => rival.observe(clue.sense) == clue.observation)
      expect_same_places(stage.possible[n + 1], rivals)
    }
  }
}

fn expect_same_places(squares: [Square], rivals: [Voyage]) {
  places = Set.of(rivals.map(rival => rival.canoe().place))
  expect Set.of(squares) == places and squares.size == places.size
}

test "crews that share nothing get the same positions, wherever they really were" {
  first = played(steady_voyage(:e), []).review() else panic("the voyage has ended")
  second = played(steady_voyage(:sw), []).review() else panic("the voyage has ended")
  expect first.map(stage => stage.canoe) != second.map(stage => stage.canoe)
  expect first.map(stage => stage.possible) == second.map(stage => stage.possible)
}
