// How a hull floats in still water, whose surface is at y = 0.
import math { pi }
import ./geometry { Bounds, Point, Pose, point }
import ./hull { Hull }
import ./mass { Loading }
import ./water { Surface }

// The displaced water matches the ship's weight to within this share of it.
pub const tolerance = 0.0001

// Halving an interval this often leaves nothing but rounding.
const halvings = 60

const search_step = 0.5.to_radians()

pub data TooHeavy { kilograms: Int, capacity: F64 }

pub fn wet_section(hull: Hull, pose: Pose) -> List<Point> {
  Surface.still().submerged(pose.place_all(hull.outline))
}

// Returns the kilograms of still water that the hull displaces.
pub fn displaced(hull: Hull, pose: Pose) -> F64 { hull.displacement(wet_section(hull, pose)) }

// Returns how the hull floats if it's held at an angle, but is free to rise and sink. It has to be
// light enough to float.
pub fn float_at(hull: Hull, kilograms: Int, roll: F64) -> Pose {
  claim (displaced(hull, result) - F64(kilograms)).abs() <= 0.0001 * F64(kilograms)

  weight = F64(kilograms)
  wet_area = weight / (water.density * hull.length)
  outline = Pose { origin: point(0.0, 0.0), angle: roll }.place_all(hull.outline)
  bounds = Bounds.of(outline)
  var low = -bounds.top, high = -bounds.bottom
  for _ in 0..halvings {
    middle = (low + high) / 2.0
    is_too_deep = geometry.area_below(outline, -middle) > wet_area
    if is_too_deep { low = middle } else { high = middle }
  }

  // The search took a shortcut, so its answer is checked by the clipping that moves the ship.
  pose = Pose { origin: point(0.0, low), angle: roll }
  if not ((displaced(hull, pose) - weight).abs() <= tolerance * weight) {
    panic("a hull that can float has a waterline")
  }

  pose
}

pub fn center_of_buoyancy(hull: Hull, pose: Pose) -> Point {
  geometry.centroid(wet_section(hull, pose)) else panic("a floating hull displaces water")
}

// Returns how far the buoyancy acts to the right of the weight. Where that's positive, the two turn
// the hull counterclockwise.
pub fn lever(hull: Hull, loading: Loading, pose: Pose) -> F64 {
  center_of_buoyancy(hull, pose).x - pose.place(loading.center).x
}

// Returns where the ship comes to rest if it's let go upright. That may be upside down.
pub fn settle(hull: Hull, loading: Loading) -> Pose {
  claim fails == (F64(loading.kilograms) >= hull.capacity())
  claim if succeeds {
    (displaced(hull, result) - F64(loading.kilograms)).abs() <= 0.0001 * F64(loading.kilograms)
  }

  if F64(loading.kilograms) >= hull.capacity() {
    fail TooHeavy { kilograms: loading.kilograms, capacity: hull.capacity() }
  }

  balance(hull, loading)
}

// Returns how a ship that can float begins a film. One that can only rest capsized starts upright,
// so that the film shows her going over.
pub fn starting_pose(hull: Hull, loading: Loading) -> Pose {
  at_rest = balance(hull, loading)
  if is_capsized(at_rest) { float_at(hull, loading.kilograms, 0.0) } else { at_rest }
}

fn balance(hull: Hull, loading: Loading) -> Pose {
  // A ship that's balanced, but can't stay upright, falls to the right.
  step = if is_turning(hull, loading, 0.0, 1.0) { search_step } else { -search_step }
  var before = 0.0
  while is_turning(hull, loading, before + step, step) {
    before += step
    if before.abs() > 7.0 { panic("a ship can't roll downhill for a whole turn") }
  }

  var after = before + step
  for _ in 0..halvings {
    middle = (before + after) / 2.0
    if is_turning(hull, loading, middle, step) { before = middle } else { after = middle }
  }

  float_at(hull, loading.kilograms, before)
}

// Whether the hull, at this angle, is pushed on in the direction that the sign of `toward` gives.
fn is_turning(hull: Hull, loading: Loading, roll: F64, toward: F64) -> Bool {
  lever(hull, loading, float_at(hull, loading.kilograms, roll)) * toward.sign() > 1e-9 * hull.beam
}

pub fn is_capsized(pose: Pose) -> Bool { geometry.within_half_turn(pose.angle).abs() > pi / 2.0 }
