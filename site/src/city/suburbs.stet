// Makes up new districts, for someone who wants more than the old city has.
import random { Rng }
import ../rules/district { District }
import ../rules/geometry { Building, Point, side }
import ../shapes/polygon { Polygon }
import ../shapes/vector { Vector }
import ./draft { Draft }
import ./planner { Order }

const first_words = ["Alder", "Fuller's", "Heron", "Mill", "Tallow", "Vesper", "Wick", "Cinder"]
const last_words = ["Green", "Cross", "End"]

// There's a name for each, since the lists' sizes have no common factor.
pub const most = first_words.size * last_words.size

fn name_of(index: Size) -> Text {
  "{first_words[index % first_words.size]} {last_words[index % last_words.size]}"
}

// Makes one try at the suburb with that index. Some tries come to nothing, so call it until one
// works.
pub fn survey(index: Size, edit rng: Rng) -> Draft? {
  // Its lighting leaves no ground dark at any whole meter, between the stones' middles or on them.
  claim if result is some(draft) {
    draft.checked() is some(district)
      and every point: Point { not district.plan.is_dark(district.solution, point) }
  }

  lamp_count = 4 + rng.below(3)
  order = Order { name: name_of(index), lamp_count, pole_count: lamp_count * 2 + 1, steps: 100 }
  draft = try planner.propose(street_plan(edit rng), order, edit rng)
  district = try draft.checked()
  if is_lit_throughout(district) and needs_every_lamp(district) { draft } else { none }
}

// The planner sees only the stones' middles, so it can miss a thin shadow or a narrow alley.
fn is_lit_throughout(district: District) -> Bool {
  claim result == every point: Point { not district.plan.is_dark(district.solution, point) }

  for y in 0..=side {
    invariant every point: Point {
      point.y >= y or not district.plan.is_dark(district.solution, point)
    }

    for x in 0..=side {
      invariant every point: Point {
        point.y != y or point.x >= x or not district.plan.is_dark(district.solution, point)
      }

      if district.plan.is_dark(district.solution, Point { x, y }) { return false }
    }
  }

  true
}

pub fn needs_every_lamp(district: District) -> Bool {
  for lamp in 0..district.plan.lamps.size {
    var rig = district.solution
    rig.take_down(lamp)
    if district.is_won_by(rig) { return false }
  }

  true
}

// Drives a few broad streets through solid houses, each across the largest block that's left.
fn street_plan(edit rng: Rng) -> List<Building> {
  var blocks: List<Polygon> = [Polygon.whole_district()]
  for _ in 0..3 + rng.below(2) {
    blocks.sort_by(block => block.area())
    largest = blocks.pop() else break
    through = largest.middle() + Vector.along(360.0 * rng.float()) * 25.0
    lengthwise = largest.longest_edge().direction().degrees()
    direction = Vector.along(lengthwise + 90.0 * (rng.float() - 0.5))
    blocks.extend(largest.cut(through, direction, gap: 28.0 + 16.0 * rng.float()))
  }

  blocks.filter(block => block.area() > 400.0).filter_map(building_on)
}

// Rounding can bring two corners together, or dent a block, which is then left as an open square.
fn building_on(block: Polygon) -> Building? {
  long_edges = block.edges().filter(edge => edge.length() > 3.0)
  Building.of(long_edges.map(edge => edge.start.rounded()))
}
