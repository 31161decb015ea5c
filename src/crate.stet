// One crate, on deck or in the sea.
import json { Json }
import ./geometry { Bounds, point }
import ./mass { Part, Tonnes }
import ./motion { Movement, step_seconds }
import ./sea { Sea }
import ./ship { Extent, Name, Offset }
import ./water { gravity }

pub type SlipAngle = F64 where 0.0 <= it <= 80.0, "must be from 0 to 80 degrees"

// A cube that stands on the deck, and starts with its middle at `x`.
pub data Crate is Json {
  name: Name,
  tonnes: Tonnes,
  x: Offset,
  size: Extent = 1.2,
  lashed: Bool = false,
  slips_at: SlipAngle = 15.0,
}

// Once a crate is moving, it has this share of the friction that held it still.
const sliding_friction = 0.8

// How quickly the sea drags a lost crate along with it, as a rate per second.
const water_drag = 2.5

// The wind pushes a lost crate this many metres per second along with the waves.
const leeway = 0.5

pub fn Crate.part_at(self, x: F64, deck_height: F64) -> Part {
  Part.block(@tonnes, point(x, deck_height + @size / 2.0), @size, @size)
}

// Returns a loose crate's speed along the deck, after one more step at this tilt.
pub fn Crate.next_speed(self, speed: F64, tilt: F64) -> F64 {
  slip = @slips_at.to_radians()
  if speed == 0.0 and tilt.abs() <= slip { return 0.0 }

  pulled = speed - gravity * tilt.sin() * step_seconds
  friction = sliding_friction * slip.tan() * gravity * tilt.cos() * step_seconds
  if pulled.abs() <= friction { 0.0 } else { pulled - friction.copysign(pulled) }
}

// Returns how much more friction can hold a crate at rest than this tilt needs, as a weight in
// kilograms. It's negative for a crate that would slide if nothing were in its way.
pub fn Crate.spare_grip(self, tilt: F64) -> F64 {
  F64(@tonnes.units) * (@slips_at.to_radians().tan() * tilt.cos() - tilt.abs().sin())
}

// Returns a lost crate's movement one step later. It falls, and then floats or sinks.
pub fn Crate.drifted(self, adrift: Movement, sea: Sea, time: F64) -> Movement {
  var next = adrift
  x = adrift.pose.origin.x
  level = sea.height(x, time)
  block = Bounds.around(adrift.pose.origin, @size, @size)
  wet_share = min((level - block.bottom) / @size, 1.0)
  if wet_share <= 0.0 {
    next.velocity.y -= gravity * step_seconds
    return next.advanced()
  }

  drag = water_drag * step_seconds
  current = sea.flow(block, time).velocity.x - sea.swell.from.sign * leeway
  next.velocity.x += (current - next.velocity.x) * drag
  next.spin *= 1.0 - drag

  // The water lifts it as the surface rises along its path, in the last step and in this one. The
  // flow's own upward speed wouldn't do, since it falls behind the surface of a steep wave.
  before = sea.height(x - adrift.velocity.x * step_seconds, time - step_seconds)
  after = sea.height(x + next.velocity.x * step_seconds, time + step_seconds)
  felt = sea.share_felt_at(max(level - block.top, 0.0)) / step_seconds
  through_water = adrift.velocity.y - (level - before) * felt

  // Half as much water as the crate displaces has to move with it.
  kilograms = F64(@tonnes.units)
  displaced = water.density * @size.powi(3) * wet_share
  lift = gravity * (displaced - kilograms) / (kilograms + displaced / 2.0)
  next.velocity.y = (after - level) * felt + (through_water + lift * step_seconds) * (1.0 - drag)
  next.advanced()
}
