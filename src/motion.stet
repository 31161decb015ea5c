// Moves a hull through one small step of time, under its weight and the buoyancy of its wet part.
import math { pi, tau }
import ./cable
import ./geometry { Bounds, Point, Pose, point, rotate }
import ./hull { Hull }
import ./mass { Loading }
import ./sea { Flow, Sea }
import ./stability
import ./water { Surface, gravity }

pub const steps_per_second = 120
pub const step_seconds = 1.0 / F64(steps_per_second)

// Dampings are shares of the critical damping, at which a ship would settle without swinging.
pub type Damping = F64 where 0.01 <= it <= 1.0, "must be from 0.01 to 1"
const heave_damping = 0.25

// Eddies add damping to a fast roll. This is the added rate of decay for each radian per second.
const eddy_drag = 0.3

// The anchor's pull, in m/s² for each metre of drift. It's too soft to snub a wave, and leaves that
// to the cable.
const mooring = 0.02

// A hull that displaces fewer kilograms than this is clear of the water, and falls.
const least_displacement = 0.01

// These are shares of the mean freeboard that a ship has when she displaces her weight. Her mean
// freeboard is eased back up to the first, a step late. Her driest corner never goes below the
// second, and that's what rules out a hull that's wholly under.
const least_freeboard = 0.5
const least_corner = 0.2

// A body's pose, the velocity of its origin, and its spin in radians per second.
pub data Movement { pose: Pose, velocity: Point = point(0.0, 0.0), spin: F64 = 0.0 }

// Returns the same movement, as that of a body whose origin is at `local`.
pub fn Movement.about(self, local: Point) -> Movement {
  arm = rotate(local, @pose.angle)
  Movement {
    pose: Pose { origin: @pose.origin + arm, angle: @pose.angle },
    velocity: @velocity + point(-arm.y, arm.x).scale(@spin),
    spin: @spin,
  }
}

// Returns where the body is after one step, or after `seconds`, at its present speeds.
pub fn Movement.advanced(self, seconds: F64 = step_seconds) -> Movement {
  origin = @pose.origin + @velocity.scale(seconds)
  Movement { ..self, pose: Pose { origin, angle: @pose.angle + @spin * seconds } }
}

// What stays the same about a hull's response, for as long as she keeps the same crates.
pub type Dynamics {
  hull: Hull,
  hull_center: Point,
  capacity: F64,
  size: F64,        // the larger of the beam and the depth
  added_mass: F64,  // kilograms of water that have to move with the hull
  anchor: F64,      // the x at which the center of gravity starts
  metacentric_height: F64,
  roll_damping: F64,
}

pub fn Dynamics.new(
  hull: Hull,
  loading: Loading,
  at_rest: Pose,
  roll_damping: Damping,
) -> Dynamics {
  // A cylinder's added mass, at the hull's larger dimension, also keeps the lightest hull slow
  // enough for the time step, whichever way up it is.
  size = max(hull.beam, hull.deck.height)
  Dynamics {
    hull,
    hull_center: hull.center(),
    capacity: hull.capacity(),
    size,
    added_mass: water.density * hull.length * size * size * pi / 8.0,
    anchor: at_rest.place(loading.center).x,
    metacentric_height: stability.metacentric_height(hull, loading, at_rest),
    roll_damping,
  }
}

fn Dynamics.inertia(self, loading: Loading) -> F64 {
  offset = loading.center - @hull_center
  loading.inertia + @added_mass * (@size * @size / 32.0 + offset.length_squared())
}

// Returns the radians per second of a small roll, for a ship of this metacentric height.
fn Dynamics.roll_frequency(self, loading: Loading, metacentric_height: F64) -> F64 {
  (F64(loading.kilograms) * gravity * metacentric_height / @inertia(loading)).sqrt()
}

// Returns the seconds that a small roll takes in still water, unless the ship has no stiffness.
pub fn Dynamics.roll_period(self, loading: Loading) -> F64? {
  if @metacentric_height <= 0.0 { return none }
  tau / @roll_frequency(loading, @metacentric_height)
}

// Returns the waves from one side of the bounds to the other.
fn surface_across(bounds: Bounds, sea: Sea, time: F64) -> Surface {
  pieces = (bounds.width() / sea.sample_spacing()).ceil().to_int(1, 1 << 20)
    else panic("a hull keeps its size")
  sea.surface(bounds.left, bounds.right, max(pieces, 8), time)
}

// Returns the center of the hull's submerged shape, unless it's clear of the water.
pub fn Dynamics.center_of_buoyancy(self, pose: Pose, sea: Sea, time: F64) -> Point? {
  outline = pose.place_all(@hull.outline)
  @lifting_center(surface_across(Bounds.of(outline), sea, time).submerged(outline))
}

fn Dynamics.lifting_center(self, wet: [Point]) -> Point? {
  if @hull.displacement(wet) > least_displacement { geometry.centroid(wet) } else { none }
}

// Returns the ship's movement one step after `time`, on a voyage that began at `start`. She may lie
// `slack` kilograms deeper than her weight calls for, before she's raised to her least freeboard.
pub fn Dynamics.step(
  self,
  ship: Movement,
  start: Pose,
  loading: Loading,
  sea: Sea,
  time: F64,
  slack: F64 = 0.0,
) -> Movement {
  outline = ship.pose.place_all(@hull.outline)
  bounds = Bounds.of(outline)
  surface = surface_across(bounds, sea, time)
  wet = surface.submerged(outline)
  flow = sea.flow(bounds, time)

  // She heaves on top of the surface's rise along her path, which takes the place of the flow's own
  // upward motion, since that falls behind the surface of a steep wave. So the last step's rise is
  // taken out of her speed here, and `carried` puts in this one's.
  share = @share_carried(sea)
  kept = point(1.0, 1.0 - share)
  felt = Flow { velocity: flow.velocity.times(kept), acceleration: flow.acceleration.times(kept) }
  var body = ship.about(loading.center)
  level = @level(body, loading, sea, time)
  before = @level(body.advanced(-step_seconds), loading, sea, time - step_seconds)
  body.velocity.y -= (level - before) / step_seconds

  displaced = @hull.displacement(wet)
  var next = if @lifting_center(wet) is some(center) {
    // The pressure that would have held up and moved the displaced water acts on the hull instead.
    // So on the face of a wave, buoyancy is square to the surface and not straight up.
    buoyancy = (point(0.0, gravity) + flow.acceleration).scale(displaced)

    // Forces move the center of gravity, and turn the ship about it.
    body.velocity = @next_velocity(body, loading, displaced, felt)
    body.spin = @next_spin(body.spin, loading, (center - body.pose.origin).cross(buoyancy))
    @carried(body, start, loading, level, sea, time)
  } else {
    @fall(body, start, loading, felt, level, sea, time)
  }

  // Heeled on a steep face, she could still be buried faster than buoyancy brings her up, so she's
  // raised to her least freeboard. That gives her no speed, or it would throw her out of the wave.
  freeboard = share * @mean_freeboard(F64(loading.kilograms) + slack, bounds)
  next.pose.origin.y += max(least_freeboard * freeboard - @mean_freeboard(displaced, bounds), 0.0)

  // A larger hull can have a crest over every corner, and be dry in between.
  if share == 1.0 {
    corner = driest_corner(next.pose.place_all(@hull.outline), surface)
    lowest = sea.height(corner.x, time + step_seconds) + least_corner * freeboard
    next.pose.origin.y += max(lowest - corner.y, 0.0)
  }

  next
}

// Returns the mean height of what's dry, across the hull's bounds, when she displaces this much.
fn Dynamics.mean_freeboard(self, kilograms: F64, bounds: Bounds) -> F64 {
  (@capacity - kilograms) / (water.density * @hull.length * bounds.width())
}

fn driest_corner(outline: [Point], surface: Surface) -> Point {
  outline.max_by(corner => corner.y - surface.height_at(corner.x)) else panic("a hull has corners")
}

// The surface carries a hull of up to a sixth of the swell's length. From a third, she's too large
// to bob with it, and only the flow and her buoyancy move her.
fn Dynamics.share_carried(self, sea: Sea) -> F64 {
  (sea.swell.wavelength() / @size / 3.0 - 1.0).clamp(0.0, 1.0)
}

// Returns the x of the hull's center. Here and below, `body` has its origin at the center of
// gravity.
fn Dynamics.middle(self, body: Movement, loading: Loading) -> F64 {
  body.pose.place(@hull_center - loading.center).x
}

// Returns how far the surface has carried her up, which is her share of its mean height about her.
fn Dynamics.level(self, body: Movement, loading: Loading, sea: Sea, time: F64) -> F64 {
  @share_carried(sea) * sea.mean_height(@middle(body, loading), @size, time)
}

// Returns the ship's movement after a step at the body's speeds, as the sea lifts her from `level`.
fn Dynamics.carried(
  self,
  body: Movement,
  start: Pose,
  loading: Loading,
  level: F64,
  sea: Sea,
  time: F64,
) -> Movement {
  var held = @held_by_cable(body, start, loading, sea)
  after = @level(held.advanced(), loading, sea, time + step_seconds)
  held.velocity.y += (after - level) / step_seconds
  held.advanced().about(loading.center.scale(-1.0))
}

// Returns the body with the sideways speed that her cable allows it in this step. The cable holds
// the hull, which may swing far from a center of gravity that's high up a mast.
fn Dynamics.held_by_cable(
  self,
  body: Movement,
  start: Pose,
  loading: Loading,
  sea: Sea,
) -> Movement {
  wavelength = sea.swell.wavelength()
  if @size > wavelength / 10.0 { return body }

  home = start.place(@hull_center).x
  to = (@middle(body.advanced(), loading) - home) / wavelength
  if to.abs() <= cable.slack_length { return body }

  from = (@middle(body, loading) - home) / wavelength
  pull = gravity * step_seconds * step_seconds / wavelength
  var held = body
  held.velocity.x += (cable.brought_up(from, to, pull) - to) * wavelength / step_seconds
  held
}

// Takes one step for a hull that's clear of the water. It's still carried, or the rise of a steep
// face would throw it far above the crest.
fn Dynamics.fall(
  self,
  body: Movement,
  start: Pose,
  loading: Loading,
  flow: Flow,
  level: F64,
  sea: Sea,
  time: F64,
) -> Movement {
  var falling = body
  falling.velocity.y -= gravity * step_seconds
  var next = @carried(falling, start, loading, level, sea, time)

  // As it lands, it shares its momentum with the added mass. Without that loss, a light hull would
  // bounce higher on every wave.
  if @center_of_buoyancy(next.pose, sea, time + step_seconds) is not none {
    water_share = @added_mass / (F64(loading.kilograms) + @added_mass)
    falling.velocity = falling.velocity.mix(flow.velocity, water_share)
    next.velocity = @carried(falling, start, loading, level, sea, time).velocity
  }

  next
}

// Upward speeds here leave out what the surface carries her by.
fn Dynamics.next_velocity(
  self,
  body: Movement,
  loading: Loading,
  displaced: F64,
  flow: Flow,
) -> Point {
  kilograms = F64(loading.kilograms)
  moving_mass = kilograms + @added_mass
  buoyancy = (point(0.0, gravity) + flow.acceleration).scale(displaced)
  force = buoyancy + point(0.0, -gravity * kilograms) + flow.acceleration.scale(@added_mass)
  acceleration =
    force.scale(1.0 / moving_mass) + point(mooring * (@anchor - body.pose.origin.x), 0.0)

  heave_frequency = (water.density * gravity * @hull.beam * @hull.length / moving_mass).sqrt()
  drag = 2.0 * heave_damping * heave_frequency * step_seconds
  (body.velocity + acceleration.scale(step_seconds)).mix(flow.velocity, drag / (1.0 + drag))
}

fn Dynamics.next_spin(self, spin: F64, loading: Loading, torque: F64) -> F64 {
  // A tender ship is damped as if it had a little stiffness, or nothing would slow it.
  frequency = @roll_frequency(loading, max(@metacentric_height, 0.05 * @hull.beam))
  drag = (2.0 * @roll_damping * frequency + eddy_drag * spin.abs()) * step_seconds
  (spin + torque / @inertia(loading) * step_seconds) / (1.0 + drag)
}
