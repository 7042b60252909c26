import ./fixtures { at, small_ocean }

test "the chart has the islands, the stars and the swells" {
  lines = islands(small_ocean()).lines()
  expect lines[0] == "    A B C D E F G H I J K L M N O P Q R S T U V W X Y Z  rising star"
  expect lines[9] == " 9  . . . . . . . . . . . . . . . . . . . . . . . . . .  Ember"
  expect lines[10] == "10  . . . H . . . . . # . . . . . . . . . . . G . . . .  Turtle"
  expect lines[19] == "H home (D10)   G Oruvel (V10)   # other islands   North is up."
  expect lines[20] == "The long swell comes from S, and the cross swell from NE."
}

test "a swell's chart shows each lee between its bends" {
  lines = signs(small_ocean(), :long_swell).lines()
  expect lines[7] == " 7  . . > = < . . . > = < . . . . . . . . . > = < . . .  Ember"
  expect lines[19] == ". the long swell, from S   = blocked   < bent, from SE   > bent, from SW"
  expect signs(small_ocean(), :cross_swell).lines()[11].starts_with("11  . < = > . . . < = > .")
}

test "a mark doesn't hide an island" {
  text = draw(small_ocean(), square => if square == at("J10") { '@' } else { none })
  expect text.lines()[10].starts_with("10  . . . H . . . . .@# .")
}
