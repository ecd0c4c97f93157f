// All that follows from a survey, which is its layout, and the overlaps and spaces among its
// floors.
part proofs/plan

import ./floor
import ./geometry { Point, Rect }
import ./heading { Heading }
import ./layout { Layout }
import ./shapes { Floor }
import ./spaces { Space, Wall }
import ./strips { Patch }
import ./survey { Spot, Survey }

// Any space between rooms that's thicker than this is pointed out, unless it's a measured wall.
pub const thickest_wall_cm = 50

pub data Overlap { rooms: (Size, Size), patches: List<Patch> }

pub data Plan { paced: Survey, layout: Layout, overlaps: List<Overlap>, spaces: List<Space> }

pub fn Plan.of(take paced: Survey) -> Plan {
  claim result.paced == old paced and result.layout == Layout.of(old paced)
  claim has_all_overlaps(result.layout, result.overlaps)

  laid_out = Layout.of(paced)
  var plan = Plan { paced, layout: laid_out, overlaps: [], spaces: [] }
  plan.overlaps = plan.find_overlaps()
  plan.spaces = plan.find_spaces()
  plan
}

pub fn Plan.floor(self, room: Size) -> read Floor? {
  if @layout.rooms[room].shape is :known(found) { found } else { none }
}

fn Plan.find_overlaps(self) -> List<Overlap> {
  claim has_all_overlaps(@layout, result)

  var overlaps = List<Overlap>()
  for second in 0..@layout.rooms.size {
    invariant every overlap in overlaps { is_real(@layout, overlap) }

    later = @floor(second) else continue
    for first in 0..second {
      invariant every done in 0..second { has_overlaps_before(@layout, overlaps, done, done) }
      invariant has_overlaps_before(@layout, overlaps, second, first)

      earlier = @floor(first) else continue
      patches = strips.overlap(earlier.strips, later.strips)
      if not patches.is_empty() { overlaps.push(Overlap { rooms: (first, second), patches }) }
    }
  }

  overlaps
}

fn Plan.find_spaces(self) -> List<Space> {
  var floors = List.filled(@layout.rooms.size, List<Rect>()), floorless = List<Rect>()
  for index, room in @layout.rooms {
    if @floor(index) is some(found) {
      floors[index] = found.rects
    } else {
      floorless.push(Rect.around(room.points))
    }
  }

  // A room that has no floor yet may well explain the space that it's drawn in.
  spaces.find(floors, @paced.units.about_cm(thickest_wall_cm), @measured_walls())
    .filter(space => floor.overlap(space.rects, floorless).is_empty())
}

// Returns how far apart the typed thicknesses let two floors be. Sharing out a gap can move a floor
// away from its wall, and that doesn't make a space.
fn Plan.measured_walls(self) -> Map<Wall, Int> {
  var walls = Map<Wall, Int>()
  for index, doorway in @paced.doorways {
    typed = @paced.depth_ticks(index) else continue
    widening = @shift(doorway.to, doorway.toward) - @shift(doorway.from, doorway.toward)
    wall = Wall.between(doorway.from.room, doorway.to.room, doorway.toward.is_horizontal())
    edit thickness = walls.get_or_insert(wall, typed)
    thickness = max(thickness, typed + max(widening, 0))
  }

  walls
}

// Returns how far that way the edge of a room's floor is from where this door was walked.
fn Plan.shift(self, door: Spot, toward: Heading) -> Int {
  found = @floor(door.room) else return 0
  (walked, shared) = (@layout.rooms[door.room].points[door.leg], found.points[door.leg])
  (shared.x - walked.x) * toward.dx + (shared.y - walked.y) * toward.dy
}

pub fn Plan.name(self, room: Size) -> Str { @paced.rooms[room].name }

// The sum of the areas that are known, whether any of them is rough, and how many rooms have none.
pub data Total { area: Int = 0, is_rough: Bool = false, left_out: Int = 0 }

pub fn Plan.total(self) -> Total {
  var total = Total {}
  for room in 0..@layout.rooms.size {
    if @floor(room) is some(found) {
      total.area += found.area
      total.is_rough = total.is_rough or found.is_rough
    } else {
      total.left_out += 1
    }
  }

  total
}
