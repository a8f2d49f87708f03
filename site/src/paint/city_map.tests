// Reads the map's canvases back. board.tests holds a district's own picture to the rules.
import test_tabs { BrowserTab, TestColor, css, wait }
import ../city/atlas
import ../rules/geometry { Point }
import ../rules/plan { Plan }
import ../rules/samples { rig_of }
import ../testing/opening { Device, open_with, with_lit }
import ../testing/picture { whole_view }
import ./probes { Look, is_plainly }

with test_tabs

// The map's color at a point of a district, which is set a little askew there.
fn color_on_map(tab: BrowserTab, number: Size, point: Point) -> TestColor {
  tilt = townscape.tilt_of(number)
  east = Vector.along(90.0 + tilt) * F64(point.x - 100)
  south = Vector.along(180.0 + tilt) * F64(point.y - 100)
  scale = tab.bounding_box(css("#map")).width / townscape.width
  spot = (townscape.middle_of(number) + east + south) * scale
  tab.color_at(css("#map"), spot.x, spot.y)
}

fn are_alike(a: TestColor, b: TestColor) -> Bool {
  (a.r - b.r).abs() + (a.g - b.g).abs() + (a.b - b.b).abs() <= 15
}

test "a won district has the same beams and shadows on the map as on its board" {
  set_time_limit(3m)
  number = each(8, 9, 11)
  district = atlas.districts[number]
  points = probes.one_in_each_mix(district.plan, district.solution)
  expect points.size > 2 * district.plan.lamps.size

  tab = open_with("/?district={number + 1}", with_lit([number]))
  whole = whole_view(tab)
  tab.set_frame_rate(4)
  wait(3s)
  on_board = points.map(point => whole.color_at(Vector.of(point)))
  tab.click("See it on the map")
  wait(300ms)
  for i, point in points {
    on_map = color_on_map(tab, number, point)
    expect are_alike(on_map, on_board[i])
  }
}

test "each district glows on the map if it's been won, and not otherwise" {
  set_time_limit(3m)
  won: List<Int> = each([0, 2, 5, 7, 8, 10], [1, 3, 4, 6, 9, 11])
  tab = open_with("/", with_lit(won))
  wait(100ms)
  for number, district in atlas.districts {
    point = probes.one_in_each_mix(district.plan, district.solution)[0]
    color = color_on_map(tab, number, point)
    expect (number, max(color.r, max(color.g, color.b)) > 120) == (number, won.has(number))
  }
}

// If stillness is preferred, they just face the middle, from the first pole and the last.
test "a waiting district's searchlights stop at its buildings" {
  set_time_limit(2m)
  tab = open_with("/", with_lit([10]), device: Device { prefers_stillness: true })
  wait(100ms)

  plan = Plan { ..atlas.districts[11].plan, lamps: [24, 24] }
  rig = rig_of(plan, [(0, 225), (13, 30)])
  canvas = css("[href='?district=12'] canvas")
  box = tab.bounding_box(canvas)
  bare = Plan { ..plan, buildings: [] }
  faced = probes.scattered().filter(point => is_plainly(bare, rig, point, :lit))
  for look in [Look.lit, :dotted] {
    points = faced.filter(point => is_plainly(plan, rig, point, look))
    expect points.size > 20
    for i in 0..points.size by 4 {
      spot = Vector.of(points[i]) * (box.width / 200.0)
      expect (points[i], tab.color_at(canvas, spot.x, spot.y).a > 0) == (points[i], look == :lit)
    }
  }
}
