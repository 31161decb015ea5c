// Moves a hull through one small step of time, under its weight and the buoyancy of its wet part.
import math { pi, tau }
import ./cable { Cable }
import ./geometry { Bounds, Point, Pose, point, rotate }
import ./hull { Hull }
import ./mass { Loading }
import ./sea { Flow, Sea }
import ./stability
import ./water { Surface, gravity }

pub const steps_per_second = 120
pub const step_seconds = 1.0 / F64(steps_per_second)

// Dampings are shares of the critical damping, at which a ship would settle without swinging.
pub type Damping = F64 where 0.01 <= it <= 1.0, "must be from 0.01 to 1"
const heave_damping = 0.25

// Eddies add damping to a fast roll. This is the added rate of decay for each radian per second.
const eddy_drag = 0.3

// The anchor's pull, in m/s² for each metre of drift. It's too soft to snub a wave, and leaves that
// to the cable.
const anchor_pull = 0.02

// A hull that displaces fewer kilograms than this is clear of the water, and falls.
const least_displacement = 0.01

// These are shares of the mean freeboard that a ship has when she displaces her weight. Her mean
// freeboard is eased back up to the first, a step late. Her driest corner never goes below the
// second, and that's what rules out a hull that's wholly under.
const least_freeboard = 0.5
const least_corner = 0.2

// A body's pose, the velocity of its origin, and its spin in radians per second.
pub data Movement { pose: Pose, velocity: Point = point(0.0, 0.0), spin: F64 = 0.0 }

// Returns the same movement, as that of a body whose origin is at `local`.
pub fn Movement.about(self, local: Point) -> Movement {
  arm = rotate(local, @pose.angle)
  Movement {
    pose: Pose { origin: @pose.origin + arm, angle: @pose.angle },
    velocity: @velocity + point(-arm.y, arm.x).scale(@spin),
    spin: @spin,
  }
}

// Returns where the body is after one step, or after `seconds`, at its present speeds.
pub fn Movement.advanced(self, seconds: F64 = step_seconds) -> Movement {
  origin = @pose.origin + @velocity.scale(seconds)
  Movement { ..self, pose: Pose { origin, angle: @pose.angle + @spin * seconds } }
}

// What stays the same about a hull's response, for as long as she keeps the same crates and masts.
pub type Dynamics {
  hull: Hull,
  hull_center: Point,
  capacity: F64,
  size: F64,        // the larger of the beam and the depth
  added_mass: F64,  // kilograms of water that have to move with the hull

  // The anchor eases her center of gravity back to this x, where it is when she's at rest. After a
  // loss, that's where it would have been on a ship that never had the load, so that she moves just
  // like one. Only her cable goes by where she really started.
  resting_x: F64,
  metacentric_height: F64,
  roll_damping: F64,
}

pub fn Dynamics.new(
  hull: Hull,
  loading: Loading,
  at_rest: Pose,
  roll_damping: Damping,
) -> Dynamics {
  // A cylinder's added mass, at the hull's larger dimension, also keeps the lightest hull slow
  // enough for the time step, whichever way up it is.
  size = max(hull.beam, hull.deck.height)
  Dynamics {
    hull,
    hull_center: hull.center(),
    capacity: hull.capacity(),
    size,
    added_mass: water.density * hull.length * size * size * pi / 8.0,
    resting_x: at_rest.place(loading.center).x,
    metacentric_height: stability.metacentric_height(hull, loading, at_rest),
    roll_damping,
  }
}

fn Dynamics.inertia(self, loading: Loading) -> F64 {
  offset = loading.center - @hull_center
  loading.inertia + @added_mass * (@size * @size / 32.0 + offset.length_squared())
}

// Returns the radians per second of a small roll, for a ship of this metacentric height.
fn Dynamics.roll_frequency(self, loading: Loading, metacentric_height: F64) -> F64 {
  (F64(loading.kilograms) * gravity * metacentric_height / @inertia(loading)).sqrt()
}

// Returns the seconds that a small roll takes in still water, unless the ship has no stiffness.
pub fn Dynamics.roll_period(self, loading: Loading) -> F64? {
  if @metacentric_height <= 0.0 { return none }
  tau / @roll_frequency(loading, @metacentric_height)
}

// How the hull lies in the sea at one moment.
type Immersion {
  bounds: Bounds,
  surface: Surface,  // from one side of the bounds to the other
  displaced: F64,    // in kilograms
  center: Point?,    // of the submerged shape, unless she's clear of the water
}

fn Dynamics.immersion(self, pose: Pose, sea: Sea, time: F64) -> Immersion {
  outline = pose.place_all(@hull.outline)
  bounds = Bounds.of(outline)
  pieces = (bounds.width() / sea.sample_spacing()).ceil().to_int(1, 1 << 20)
    else panic("a hull keeps its size")
  surface = sea.surface(bounds.left, bounds.right, max(pieces, 8), time)
  wet = surface.submerged(outline)
  displaced = @hull.displacement(wet)
  center = if displaced > least_displacement { geometry.centroid(wet) } else { none }
  Immersion { bounds, surface, displaced, center }
}

// Returns the center of the hull's submerged shape, unless it's clear of the water.
pub fn Dynamics.center_of_buoyancy(self, pose: Pose, sea: Sea, time: F64) -> Point? {
  @immersion(pose, sea, time).center
}

// The surface carries a hull of up to a sixth of the swell's length. From a third, she's too large
// to bob with it, and only the flow and her buoyancy move her.
fn Dynamics.share_carried(self, sea: Sea) -> F64 {
  (sea.swell.wavelength() / @size / 3.0 - 1.0).clamp(0.0, 1.0)
}

// Returns the ship's movement one step after `time`, on a voyage that began at `start`. Her least
// freeboard is that of a ship that's heavier by `lost_kilograms`.
pub fn Dynamics.step(
  self,
  ship: Movement,
  start: Pose,
  loading: Loading,
  sea: Sea,
  time: F64,
  lost_kilograms: F64 = 0.0,
) -> Movement {
  cable = Cable.of(@size, start.place(@hull_center).x, sea.swell.wavelength())
  step = Step { dynamics: self, loading, sea, time, cable, share: @share_carried(sea) }
  immersion = @immersion(ship.pose, sea, time)
  body = step.body(ship)
  flow = sea.flow(immersion.bounds, time)
  moved = if immersion.center is some(center) {
    step.float(body, flow, immersion.displaced, center)
  } else {
    step.fall(body, flow)
  }

  step.held_up(moved, immersion, lost_kilograms)
}

// What all the parts of one step go by. It begins at `time`.
type Step {
  dynamics: read Dynamics,
  loading: Loading,
  sea: read Sea,
  time: F64,
  cable: Cable?,
  share: F64,  // of the surface's rise, by which it carries her
}

// The ship as the forces see her. `movement` has its origin at her center of gravity, and its
// upward speed leaves out the surface's carrying, which has so far raised her by `level`.
type Body { movement: Movement, level: F64 }

// She heaves on top of the surface's rise along her path. So the last step's rise is taken out of
// her speed here, and `carried` puts in this one's.
fn Step.body(self, ship: Movement) -> Body {
  var movement = ship.about(@loading.center)
  level = @level(movement, @time)
  before = @level(movement.advanced(-step_seconds), @time - step_seconds)
  movement.velocity.y -= (level - before) / step_seconds
  Body { movement, level }
}

// Returns the ship's movement after a step at the body's speeds, as the surface carries her and her
// cable holds her.
fn Step.carried(self, body: Body) -> Movement {
  var movement = body.movement
  if @cable is some(cable)
      and cable.tug(@middle(movement), @middle(movement.advanced()), step_seconds) is some(tug) {
    movement.velocity.x += tug
  }

  after = @level(movement.advanced(), @time + step_seconds)
  movement.velocity.y += (after - body.level) / step_seconds
  movement.advanced().about(@loading.center.scale(-1.0))
}

// Returns the x of the hull's center, from the movement of her center of gravity.
fn Step.middle(self, movement: Movement) -> F64 {
  movement.pose.place(@dynamics.hull_center - @loading.center).x
}

// Returns how far the surface has carried her up, which is her share of its mean height about her.
fn Step.level(self, movement: Movement, time: F64) -> F64 {
  @share * @sea.mean_height(@middle(movement), @dynamics.size, time)
}

// The surface's carrying takes the place of the flow's own upward motion, since that falls behind
// the surface of a steep wave. This returns what's left of the flow.
fn Step.felt(self, flow: Flow) -> Flow {
  kept = point(1.0, 1.0 - @share)
  Flow { velocity: flow.velocity.times(kept), acceleration: flow.acceleration.times(kept) }
}

// The pressure that would have held up and moved the displaced water acts on the hull instead. So
// on the face of a wave, buoyancy is square to the surface and not straight up.
fn buoyancy(displaced: F64, flow: Flow) -> Point {
  (point(0.0, gravity) + flow.acceleration).scale(displaced)
}

// Takes the step for a hull in the water. Forces move her center of gravity, and turn her about it.
fn Step.float(self, body: Body, flow: Flow, displaced: F64, center: Point) -> Movement {
  var movement = body.movement
  torque = (center - movement.pose.origin).cross(buoyancy(displaced, flow))
  movement.velocity = @dynamics.next_velocity(movement, @loading, displaced, @felt(flow))
  movement.spin = @dynamics.next_spin(movement.spin, @loading, torque)
  @carried(Body { ..body, movement })
}

// Takes the step for a hull that's clear of the water. It's still carried, or the rise of a steep
// face would throw it far above the crest.
fn Step.fall(self, body: Body, flow: Flow) -> Movement {
  var falling = body
  falling.movement.velocity.y -= gravity * step_seconds
  var next = @carried(falling)

  // As it lands, it shares its momentum with the added mass. Without that loss, a light hull would
  // bounce higher on every wave.
  if @dynamics.center_of_buoyancy(next.pose, @sea, @time + step_seconds) is not none {
    water_share = @dynamics.added_mass / (F64(@loading.kilograms) + @dynamics.added_mass)
    falling.movement.velocity = falling.movement.velocity.mix(@felt(flow).velocity, water_share)
    next.velocity = @carried(falling).velocity
  }

  next
}

// Heeled on a steep face, she could still be buried faster than buoyancy brings her up, so she's
// raised to her least freeboard. That gives her no speed, or it would throw her out of the wave.
fn Step.held_up(self, ship: Movement, immersion: Immersion, lost_kilograms: F64) -> Movement {
  kilograms = F64(@loading.kilograms) + lost_kilograms
  freeboard = @share * @dynamics.mean_freeboard(kilograms, immersion.bounds)
  actual = @dynamics.mean_freeboard(immersion.displaced, immersion.bounds)
  var raised = ship
  raised.pose.origin.y += max(least_freeboard * freeboard - actual, 0.0)

  // A larger hull can have a crest over every corner, and be dry in between.
  if @share == 1.0 {
    corner = driest_corner(raised.pose.place_all(@dynamics.hull.outline), immersion.surface)
    lowest = @sea.height(corner.x, @time + step_seconds) + least_corner * freeboard
    raised.pose.origin.y += max(lowest - corner.y, 0.0)
  }

  raised
}

// Returns the mean height of what's dry, across the hull's bounds, when she displaces this much.
fn Dynamics.mean_freeboard(self, kilograms: F64, bounds: Bounds) -> F64 {
  (@capacity - kilograms) / (water.density * @hull.length * bounds.width())
}

fn driest_corner(outline: [Point], surface: Surface) -> Point {
  outline.max_by(corner => corner.y - surface.height_at(corner.x)) else panic("a hull has corners")
}

// Takes the movement of a `Body`, and the flow that she feels.
fn Dynamics.next_velocity(
  self,
  movement: Movement,
  loading: Loading,
  displaced: F64,
  flow: Flow,
) -> Point {
  kilograms = F64(loading.kilograms)
  moving_mass = kilograms + @added_mass
  force = buoyancy(displaced, flow)
    + point(0.0, -gravity * kilograms)
    + flow.acceleration.scale(@added_mass)
  acceleration =
    force.scale(1.0 / moving_mass) + point(anchor_pull * (@resting_x - movement.pose.origin.x), 0.0)

  heave_frequency = (water.density * gravity * @hull.beam * @hull.length / moving_mass).sqrt()
  drag = 2.0 * heave_damping * heave_frequency * step_seconds
  (movement.velocity + acceleration.scale(step_seconds)).mix(flow.velocity, drag / (1.0 + drag))
}

fn Dynamics.next_spin(self, spin: F64, loading: Loading, torque: F64) -> F64 {
  // A tender ship is damped as if it had a little stiffness, or nothing would slow it.
  frequency = @roll_frequency(loading, max(@metacentric_height, 0.05 * @hull.beam))
  drag = (2.0 * @roll_damping * frequency + eddy_drag * spin.abs()) * step_seconds
  (spin + torque / @inertia(loading) * step_seconds) / (1.0 + drag)
}
