import ./fixtures { at }

test "a canoe sails two squares and drifts one" {
  canoe = Canoe { place: at("D10"), current: :n }
  expect canoe.sailed(:e, :straight) == Canoe { place: at("F9"), current: :n }
  expect canoe.sailed(:e, :right) == Canoe { place: at("G9"), current: :ne }
  expect canoe.sailed(:se, :left) == Canoe { place: at("E11"), current: :nw }
}

test "landfall is on the goal or beside it" {
  expect Canoe { place: at(each("V10", "U9", "W10")), current: :n }.has_reached(at("V10"))
  expect not Canoe { place: at(each("T10", "V12")), current: :n }.has_reached(at("V10"))
}
