// Which lamp hangs on which pole, and where it points. Lamps and poles are numbered from 0.
import json { Json }
import ./wedge { Bearing }

pub data Mount { pole: Size, aim: Bearing }
pub Mount is Json

// There's an entry for each lamp, which is none while that lamp is in the tray.
pub type Rig { pub readonly mounts: List<Mount?> }
  // Each pole holds at most one lamp.
  // allow(slow-guard): A district has only a handful of lamps.
  claim every lamp in 0..@mounts.size {
    every other in 0..lamp { not share_pole(@mounts[lamp], @mounts[other]) }
  }

pub Rig is Json

fn share_pole(first: Mount?, second: Mount?) -> Bool {
  first is some(a) and second is some(b) and a.pole == b.pole
}

pub fn Rig.new(lamp_count: Size) -> Rig {
  claim result.mounts.size == lamp_count and result.mounts.all(mount => mount is none)

  Rig { mounts: List.filled(lamp_count, none) }
}

pub fn Rig.lamp_on(self, pole: Size) -> Size? {
  claim match result {
    some(lamp) => @mounts[lamp]?.pole == pole
    none => @mounts.all(mount => mount?.pole != pole)
  }

  @mounts.find_where(mount => mount?.pole == pole)
}

pub fn Rig.first_spare(self) -> Size? { @mounts.find_where(mount => mount is none) }

// If another lamp is on that pole, the two trade places, so it may go back to the tray.
pub fn Rig.hang(edit self, lamp: Size, mount: Mount) {
  require lamp < @mounts.size
  claim @mounts.size == old @mounts.size and @mounts[lamp] == mount
  claim every other in 0..@mounts.size {
    if other != lamp {
      was_there = (old @mounts)[other]?.pole == mount.pole
      @mounts[other] == (old @mounts)[if was_there { lamp } else { other }]
    }
  }

  if @lamp_on(mount.pole) is some(holder) { @mounts.swap(holder, lamp) }
  @mounts[lamp] = mount
}

// Turns one lamp where it hangs, and does nothing to one that's in the tray.
pub fn Rig.swivel(edit self, lamp: Size, aim: Bearing) {
  require lamp < @mounts.size
  claim @mounts.size == old @mounts.size
  claim @mounts[lamp] == (old @mounts)[lamp].map(mount => Mount { ..mount, aim })
  claim every other in 0..@mounts.size { other == lamp or @mounts[other] == (old @mounts)[other] }

  if edit @mounts[lamp] is some(mount) { mount.aim = aim }
}

pub fn Rig.take_down(edit self, lamp: Size) {
  require lamp < @mounts.size
  claim @mounts.size == old @mounts.size and @mounts[lamp] is none
  claim every other in 0..@mounts.size { other == lamp or @mounts[other] == (old @mounts)[other] }

  @mounts[lamp] = none
}
