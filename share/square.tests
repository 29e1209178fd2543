fn written_out(side: Side) -> List<Text> {
  List.filled_by(side, order => sequence(side, order).map(letter).join(""))
}

expect written_out(2) == ["AB", "BA"]
expect written_out(3) == ["ABC", "BCA", "CAB"]
expect written_out(4) == ["ABDC", "BCAD", "CDBA", "DACB"]

test "each row and each column has every prototype once" {
  side = each(2..=max_prototypes)
  each_once = List.filled_by(side, prototype => prototype)
  for line in 0..side {
    expect List.filled_by(side, position => Int(prototype_at(side, line, position))).sorted()
      == each_once
    expect List.filled_by(side, order => Int(prototype_at(side, order, line))).sorted() == each_once
  }
}

test "with an even side, each prototype comes straight after each other one once" {
  side = each(2, 4, 6, 8)
  var neighbors = Set<Text>()
  for row in written_out(side) {
    for position in 1..side { neighbors.add(row[position - 1..position + 1]) }
  }

  expect neighbors.size == side * (side - 1)
}
