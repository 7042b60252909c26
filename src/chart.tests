import random
import ./fixtures { at, cell, mark_at, small_ocean }
import ./words

test "the chart has the islands, the stars and the swells" {
  lines = islands(small_ocean()).lines()
  expect lines[0] == "    A B C D E F G H I J K L M N O P Q R S T U V W X Y Z  rising star"
  expect lines[9] == " 9  . . . . . . . . . . . . . . . . . . . . . . . . . .  Ember"
  expect lines[10] == "10  . . . H . . . . . # . . . . . . . . . . . G . . . .  Turtle"
  expect lines[19] == "H home (D10)   G Oruvel (V10)   # other islands   North is up."
  expect lines[20] == "The long swell comes from S, and the cross swell from NE."
}

test "a swell's chart shows each lee between its bends" {
  lines = signs(small_ocean(), :long_swell).lines()
  expect lines[7] == " 7  . . > = < . . . > = < . . . . . . . . . > = < . . .  Ember"
  expect lines[19] == ". the long swell, from S   = blocked   < bent, from SE   > bent, from SW"
  expect signs(small_ocean(), :cross_swell).lines()[11].starts_with("11  . < = > . . . < = > .")
}

test "a mark doesn't hide an island" {
  text = draw(small_ocean(), square => if square == at("J10") { '@' } else { none })
  expect text.lines()[10].starts_with("10  . . . H . . . . .@# .")
}

test "the birds' chart has a flock for three squares around each island" {
  lines = signs(small_ocean(), :birds).lines()
  expect lines[6] == " 6  . . . . . . . . . . . . . . . . . . . . . . . . . .  Fishhook"
  expect lines[7] == " 7  v v v v v v v v v v v v v . . . . . v v v v v v v .  Ember"
  expect lines[10] == "10  v v v H v v v v v # v v v . . . . . v v v G v v v .  Turtle"
  expect lines[19] == "v birds, flying toward the nearest island"
}

test "every chart shows each island in its own square, and no others" (seed: u64) {
  var rng = random.new(seed)
  sea = ocean.invent(edit rng)
  for text in Sense.all.map(sense => signs(sea, sense)) + [islands(sea)] {
    lines = text.lines()
    expect cell(lines, sea.home)[1] == 'H' and cell(lines, sea.goal)[1] == 'G'
    expect Set.of(charted_land(lines)) == Set.of(sea.islands)
  }
}

// The islands come in reading order, from north to south and then from west to east.
fn charted_land(lines: [Str]) -> List<Square> {
  grid.squares.filter(square => cell(lines, square)[1] is 'H' | 'G' | '#')
}

test "each sign's chart agrees, in every square, with what a player is told there" (
  seed: u64,
  heading: Point,
) {
  var rng = random.new(seed)
  expect_true_charts(ocean.invent(edit rng), heading)
}

test "the charts are true for swells from every point" {
  from = each(Point.all)
  across = from.turned(:right).turned(:right)
  expect_true_charts(Ocean { ..small_ocean(), long_swell_from: from, cross_swell_from: across }, :e)
}

fn expect_true_charts(sea: Ocean, heading: Point) {
  for sense in Sense.all {
    text = signs(sea, sense)
    lines = text.lines()
    land = charted_land(lines)
    for square in grid.squares {
      told = words.observation(sense, senses.observe(sea, sense, square, heading), heading)
      (start, end) = foretell(lines, land, sense, square)
      expect told.starts_with(start) and told.ends_with(end)
    }
  }
}

// How an observation in this square should start and end, going only by the chart and its legend.
fn foretell(lines: [Str], land: [Square], sense: Sense, square: Square) -> (Text, Text) {
  mark = mark_at(lines, square)
  legend = lines[19]
  match (sense, mark[..]) {
    (:star, "") => ("the {lines[square.row + 1][57..]} star rises", "")
    (:birds, "v") => ("birds make for land", "(to {flight_from(square, land)})")
    (:birds, "") if cell(lines, square) == " ." => ("there are no birds", "")
    (:birds, "") => ("birds are nesting", "")
    (_, "=") => ("{sense.title} is gone", "")
    (_, "<" | ">") => ("{sense.title} is bent", source_in(legend, "{mark} bent"))
    (_, "") => ("{sense.title} runs true", source_in(legend, ". {sense.title}"))
    else => panic("no legend has this mark")
  }
}

// Works as a player would, by counting outward and then laying a compass rose on the chart.
fn flight_from(square: Square, land: [Square]) -> Str {
  for steps in 1..=3 {
    island = land.first_where(each => each.distance(square) == steps) else continue
    degrees = F64(island.column - square.column).atan2(F64(square.row - island.row)).to_degrees()
    eighths = (degrees / 45.0).round().to_int() else panic("an angle is finite")
    return ["N", "NE", "E", "SE", "S", "SW", "W", "NW"][eighths.floor_mod(8)]
  }

  panic("birds are charted only near land")
}

fn source_in(legend: Str, key: Str) -> Text {
  rest = legend.cut_text("{key}, from ").1 else panic("the legend explains each mark")
  "(from {rest.cut(' ').0})"
}
