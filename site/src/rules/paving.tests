expect middle_of(0) == Point { x: 1, y: 1 }
expect middle_of(102) == Point { x: 5, y: 3 }

test "a row's last stone doesn't touch the next row's first" {
  expect neighbors(99) == [98, 198, 199]
  expect neighbors(101) == [0, 1, 2, 100, 102, 200, 201, 202]
}
