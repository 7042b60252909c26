// Draws the ocean in plain ASCII.
import ./compass { Point }
import ./grid { Square }
import ./ocean { Ocean }
import ./senses { Sense }

// Each square is two characters wide, so that a mark on an island can stand just to its left.
pub fn draw(sea: Ocean, mark: fn(Square) -> Char?) -> Text {
  var text = "   "
  for column in 0..grid.width { text.add(" {grid.column_letter(column)}") }
  text.add("  rising star")
  for row in 0..grid.height {
    text.add("\n{"{row + 1}".pad_start(2)} ")
    for column in 0..grid.width {
      square = Square { column, row }
      text.add(match (mark(square), island_symbol(sea, square)) {
        (some(first), some(second)) => "{first}{second}"
        (some(only), none) | (none, some(only)) => " {only}"
        (none, none) => " ."
      })
    }

    text.add("  {senses.star_over(row).title}")
  }

  text
}

pub fn watch_letter(at: Size) -> Char { Char('a' + u8(at)) }

fn island_symbol(sea: Ocean, square: Square) -> Char? {
  if square == sea.home { return 'H' }
  if square == sea.goal { return 'G' }
  if sea.islands.has(square) { '#' } else { none }
}

pub fn islands(sea: Ocean) -> Text {
  goal = "{sea.goal_name} ({sea.goal.label()})"
  (long, cross) = (sea.long_swell_from.label(), sea.cross_swell_from.label())
  """
    {draw(sea, _ => none)}
    H home ({sea.home.label()})   G {goal}   # other islands   North is up.
    The long swell comes from {long}, and the cross swell from {cross}.
    """
}

// Shows what one sense would find in each square.
pub fn signs(sea: Ocean, sense: Sense) -> Text {
  legend = match sense {
    :long_swell => swell_legend(sense, sea.long_swell_from)
    :cross_swell => swell_legend(sense, sea.cross_swell_from)
    :birds => birds_legend
    :star => "Each star is seen from the three rows that bear its name."
  }

  "{draw(sea, square => sign_symbol(sea, sense, square))}\n{legend}"
}

const birds_legend = """
    v birds, flying toward the nearest island
    Among equally near islands, they make for the northernmost, and among those
    the westernmost. Diagonal steps count as 1, and H and G are islands too.
    """

fn swell_legend(sense: Sense, from: Point) -> Text {
  bends = "< bent, from {from.turned(:left).label()}   > bent, from {from.turned(:right).label()}"
  ". {sense.title}, from {from.label()}   = blocked   {bends}"
}

fn sign_symbol(sea: Ocean, sense: Sense, square: Square) -> Char? {
  // The mark agrees with what's sensed in that square, on any heading.
  claim every heading: Point {
    from = if sense == :long_swell { sea.long_swell_from } else { sea.cross_swell_from }
    match senses.observe(sea, sense, square, heading) {
      :blocked_swell => result == '='
      :bent_swell(side) => (result == '<' and side.point(heading) == from.turned(:left))
        or (result == '>' and side.point(heading) == from.turned(:right))
      :birds_flying(_) => result == 'v'
      else => result is none
    }
  }

  // Heading into a swell puts its two bends on the two bows.
  heading = if sense == :cross_swell { sea.cross_swell_from } else { sea.long_swell_from }
  match senses.observe(sea, sense, square, heading) {
    :blocked_swell => '='
    :bent_swell(side) => if side == :port_bow { '<' } else { '>' }
    :birds_flying(_) => 'v'
    :open_swell(_) | :rising(_, _) | :birds_nesting | :no_birds => none
  }
}
