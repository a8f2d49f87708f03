// What a district is made of, and where its lamps' light falls.
import ./geometry { Building, Point }
import ./rig { Rig }
import ./wedge { Spread, Wedge }

// `lamps` has the spread of each lamp that the district is given.
pub data Plan { buildings: List<Building>, poles: List<Point>, lamps: List<Spread> }

pub fn Plan.is_street(self, point: Point) -> Bool {
  not @buildings.any(building => building.covers(point))
}

pub fn Plan.is_clear(self, from: Point, to: Point) -> Bool {
  not @buildings.any(building => building.blocks(from, to))
}

// Whether a rig is made of just this plan's lamps and poles.
pub fn Plan.fits(self, rig: Rig) -> Bool {
  claim result
    == (rig.mounts.size == @lamps.size
      and every pole: Size { pole < @poles.size or rig.lamp_on(pole) is none })

  rig.mounts.size == @lamps.size
    and rig.mounts.all(mount => mount is not some(hung) or hung.pole < @poles.size)
}

// This is none for a lamp that's in the tray.
pub fn Plan.wedge_of(self, rig: Rig, lamp: Size) -> Wedge? {
  claim if @fits(rig) and lamp < @lamps.size {
    match rig.mounts[lamp] {
      some(mount) => result
        == Wedge { tip: @poles[mount.pole], aim: mount.aim, spread: @lamps[lamp] }
      none => result is none
    }
  }

  mount = try try rig.mounts.get(lamp)
  Wedge { tip: try @poles.get(mount.pole), aim: mount.aim, spread: try @lamps.get(lamp) }
}

// Light never passes through a building: some lamp faces the point, with nothing in between.
pub spec fn is_in_beam(plan: Plan, rig: Rig, point: Point) -> Bool {
  any lamp in 0..plan.lamps.size {
    plan.wedge_of(rig, lamp) is some(wedge)
      and wedge.contains(point)
      and every building in plan.buildings { geometry.is_missed(building, wedge.tip, point) }
  }
}

pub fn Plan.is_lit(self, rig: Rig, point: Point) -> Bool {
  claim result == is_in_beam(self, rig, point)

  for lamp in 0..@lamps.size {
    wedge = @wedge_of(rig, lamp) else continue
    if wedge.contains(point) and @is_clear(wedge.tip, point) { return true }
  }

  false
}

pub fn Plan.is_dark(self, rig: Rig, point: Point) -> Bool {
  claim result
    == (not is_in_beam(self, rig, point)
      and every building in @buildings { geometry.is_missed(building, point, point) })

  @is_street(point) and not @is_lit(rig, point)
}
