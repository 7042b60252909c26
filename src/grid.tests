expect Square.from_label("c12") == Square { column: 2, row: 11 }
expect squares.all(square => Square.from_label(square.label()) == square)

test "a label off the chart is refused" {
  label = each("", "a", "a0", "a19", "a-1", "11", "é1", "a99999999999999999999999")
  expect Square.from_label(label) is none
}

test "the reef stops only the part of a move that would cross it" {
  expect Square { column: 1, row: 5 }.moved(-3, 2) == Square { column: 0, row: 7 }
  expect Square { column: 24, row: 17 }.moved(3, 1) == Square { column: 25, row: 17 }
}
