import ./samples { at, block, courtyard, rig_of }
import ./wedge { Bearing }
import ./geometry

test "with no lamps up, all the streets are one patch" {
  dark = patches(courtyard(), Rig(3))
  expect street_stone_count(courtyard()) == 10_000 - 400
  expect dark.map(patch => patch.stones.size) == [9600]
  expect percent_lit(9600, dark) == 0
}

test "lamps in opposite corners light each other's shadows" {
  plan = courtyard()
  expect patches(plan, rig_of(plan, [(0, 135)])).size == 1
  expect patches(plan, rig_of(plan, [(0, 135), (1, 315)])).is_empty()
}

// All of this district is built on, apart from a yard in its northwest corner.
fn yard(width: geometry.Coordinate, height: geometry.Coordinate) -> Plan {
  buildings: List<geometry.Building> = [block(width, 0, 200, 200), block(0, height, width, 200)]
  Plan { buildings, poles: [], lamps: [] }
}

test "one dark stone is forgiven, but two that touch aren't" {
  expect patches(yard(2, 2), Rig(0)).is_empty()
  expect patches(yard(4, 2), Rig(0)).map(patch => patch.stones.size) == [2]
  expect percent_lit(5000, patches(yard(4, 2), Rig(0))) == 99
}

test "a wedge that splits the dark leaves a patch on each side" {
  plan = Plan { buildings: [], poles: [at(100, 0)], lamps: [120] }
  dark = patches(plan, rig_of(plan, [(0, 180)]))
  expect dark.map(patch => patch.ring.middle.x < 100) == [true, false]
}

test "stones that meet at a corner are one patch, and a gap of one stone makes two" {
  // Stone 101 is southeast of stone 0, and stone 103 is two to the east of that.
  expect group_touching([0, 101, 103, 104]) == [[0, 101], [103, 104]]

  // The arms of a U are only found to be one patch by going round the bottom.
  expect group_touching([0, 2, 100, 102, 201]).size == 1
}

fn is_joined_up(stones: [Stone]) -> Bool {
  members = Set.of(stones)
  var reached = Set.of(stones[..1]), edge: List<Stone> = [stones[0]]
  while edge.pop() is some(stone) {
    for other in neighbors(stone) {
      if members.has(other) and not reached.has(other) {
        reached.add(other)
        edge.push(other)
      }
    }
  }

  reached.size == members.size
}

test "each patch is all in one piece, and touches no other" (aims: (Bearing, Bearing, Bearing)) {
  plan = Plan { ..courtyard(), poles: [at(30, 40), at(170, 150), at(150, 60)] }
  dark = patches(plan, rig_of(plan, [(0, aims.0), (1, aims.1), (2, aims.2)]))
  all_dark = Set.of(dark.flat_map(patch => patch.stones))
  for patch in dark {
    expect is_joined_up(patch.stones)
    own = Set.of(patch.stones)
    for stone in patch.stones {
      expect neighbors(stone).all(other => own.has(other) == all_dark.has(other))
    }
  }
}
