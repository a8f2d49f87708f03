test "a sliver is circled whole, with a little room to spare" {
  // These are the stones at (21, 21) and (41, 21).
  expect around([1010, 1020]) == Ring { middle: Point { x: 31, y: 21 }, radius: 13 }
}

test "a patch that bends round a corner is ringed on itself, and not in the crook" {
  along_top = List.filled_by(60, i => Stone(i))
  down_side = List.filled_by(50, i => Stone((i + 1) * 100))
  ring = around(along_top + down_side)
  expect ring == Ring { middle: Point { x: 33, y: 1 }, radius: 10 }
}

test "a wide patch is ringed where there's room for the whole ring" {
  // This is a strip one stone wide along the top, with a square of 15 stones hanging from its end.
  strip = List.filled_by(85, i => Stone(i))
  square = List.filled_by(15 * 15, i => Stone(i / 15 * 100 + 85 + i % 15))
  expect around(strip + square).middle == Point { x: 185, y: 15 }
}
