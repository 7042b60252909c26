import ./fixtures { small_ocean }

// Runs east with a following current. From G10, the birds fly back west to home.
fn easy_voyage(watches: Int) -> Voyage {
  var voyage = Voyage(small_ocean(), :e, List.filled(12, :straight))
  _ = voyage.share("bo", :star)
  _ = voyage.share("ann", :long_swell)
  _ = voyage.share("cy", :birds)
  for _ in 1..watches { voyage.sail(:e) }
  voyage
}

test "the summary has the track, and what each clue left" {
  lines = summary(easy_voyage(6)).lines()
  expect lines[10] == "10  . . . H . . a . .b# . . c . . d . . e . .fG . . . .  Turtle"
  expect lines[20..24] == [
    "########                  8  Watch 1 (a): sailed E, drifted E, to G10",
    "#####---             8 -> 5    bo: the Turtle star rises dead ahead",
    "#####                5 -> 5    ann: the long swell runs true, on the starboard beam (from S)",
    "###--                5 -> 3    cy: birds make for land dead astern (to W)",
  ]
  expect lines.has("LANDFALL! Oruvel rises from the sea after 6 watches.")
}

expect bar(40, 10, 80) == "##------        "

test "a watch's chart marks each square with the clue that ruled it out" {
  lines = one_watch(easy_voyage(6), 1).lines()
  expect lines[9..12].map(line => line[..19])
    == [" 9  . . . . 1 1 1 .", "10  . . . H o . @ .", "11  . . . . 3 3 o ."]
  expect lines[20] == "  1  3 squares ruled out by bo: the Turtle star rises dead ahead"
  expect lines[23] == "  o  3 squares still possible, including @, where we really were"
}

expect summary(easy_voyage(5)) fails :still_at_sea
expect one_watch(easy_voyage(5), 1) fails :still_at_sea

test "only a watch that was sailed can be charted" {
  expect one_watch(easy_voyage(6), each(0, 7, Int.min_value())) fails :bad_watch
}
