import ./drawing
import ./rest
import ./samples { Shape, barge, loaded }
import ./sea { Swell }

const calm = Swell { height: 0.0, period: 8.0 }
const laden = loaded(615_000, point(0.0, 3.0))

// Returns the pose after each step, from a start that's `roll` and `lift` away from rest.
fn poses(
  hull: Hull,
  loading: Loading,
  swell: Swell,
  seconds: Int,
  roll: F64 = 0.0,
  lift: F64 = 0.0,
) -> List<Pose> {
  at_rest = rest.settle(hull, loading)
  dynamics = Dynamics(hull, loading, at_rest, 0.05)
  sea = Sea(swell)
  start = Pose { origin: at_rest.origin + point(0.0, lift), angle: at_rest.angle + roll }
  var ship = Movement { pose: start }, all = List<Pose>()
  for step in 0..seconds * steps_per_second {
    ship = dynamics.step(ship, start, loading, sea, F64(step) * step_seconds)
    all.push(ship.pose)
  }

  all
}

fn largest_roll(all: [Pose]) -> F64 {
  (all.max_by(pose => pose.angle.abs()) else panic("time has passed")).angle.abs()
}

test "a ship at rest in a calm stays where it is" {
  for pose in poses(barge(), laden, calm, 20) {
    expect (pose.origin - point(0.0, -3.0)).length() < 1e-6 and pose.angle.abs() < 1e-9
  }
}

test "a ship that's pushed settles back to displacing its own weight" {
  last = poses(barge(), laden, calm, 200, roll: 0.5, lift: 4.0).last() else panic("time has passed")
  expect last.angle.abs() < 0.001
  expect (rest.displaced(barge(), last) / 615_000.0).is_near(1.0, rest.tolerance)
}

test "a small roll takes the period that's reported" {
  all = poses(barge(), laden, calm, 40, roll: 0.02)
  var crossings = List<Int>()
  for step in 1..all.size {
    if all[step - 1].angle > 0.0 and all[step].angle <= 0.0 { crossings.push(step) }
  }

  period = Dynamics(barge(), laden, rest.settle(barge(), laden), 0.05).roll_period(laden)
  expect (F64(crossings[2] - crossings[1]) * step_seconds).is_near(period else 0.0, 0.05)
}

test "on a long swell, the ship rides the surface and leans with it" {
  swell = Swell { height: 20.0, period: 30.0, chop: 0.0 }
  sea = Sea(swell)
  for step, pose in poses(barge(), laden, swell, 120) {
    time = F64(step + 1) * step_seconds
    if time < 60.0 { continue }
    waterline = pose.place(point(0.0, 3.0))
    slope = sea.height(waterline.x + 0.5, time) - sea.height(waterline.x - 0.5, time)
    expect waterline.y.is_near(sea.height(waterline.x, time), 0.15)
    expect pose.angle.is_near(slope, 0.01)  // The slope reaches 0.045.
  }
}

test "waves that are short beside a hull hardly lift it, even as they wash over its deck" {
  hull = Hull(drawing.read_outline("M 0 0 H 10 V 1 H 0"), 40.0, 100.0)
  loading = loaded(14_760_000, hull.center())  // She draws 3.6 m, and has 0.4 m to spare.
  for pose in poses(hull, loading, Swell { height: 1.9, period: 3.0, seed: each(1..4) }, 30) {
    expect pose.origin.y < -3.6 + 0.1
  }
}

test "a heavy barge doesn't bob like a cork in a short swell" {
  swell = Swell { height: 2.0, period: each(3.0, 3.5, 4.0), chop: 0.0 }
  middles =
    poses(barge(), laden, swell, 60)[30 * steps_per_second..].map(pose => pose.place(laden.center))
  expect Bounds.of(middles).height() < swell.height / 2.0
}

test "a swell at the ship's own period rolls her most" {
  own = Dynamics(barge(), laden, rest.settle(barge(), laden), 0.05).roll_period(laden) else 0.0
  rolls = [0.6, 1.0, 1.6].map(ratio => {
    period = own * ratio
    equally_steep = Swell { height: 0.02 * period * period, period, chop: 0.0 }
    largest_roll(poses(barge(), laden, equally_steep, 90))
  })

  expect rolls[1] > 2.0 * max(rolls[0], rolls[2])
}

test "no hull is thrown far from the steepest sea, however light or top-heavy it is" {
  set_time_limit(120s)
  hull = Hull(drawing.read_outline(each(Shape.all).path), each(1.0, 30.0), 10.0)
  most = hull.capacity().ceil().to_int() else panic("the capacity is a number")
  loading = loaded(each(1, most / 2), point(0.1, each(0.0, 20.0)))
  period = each(2.0, 9.0)
  height = Swell { height: 0.0, period }.breaking_height()
  for pose in poses(hull, loading, Swell { height, period, chop: 1.0 }, 20) {
    expect pose.place(hull.center()).y.abs() < 2.0 * height + max(hull.beam, hull.deck.height)
  }
}

test "a light hull that's thrown clear doesn't bounce higher and higher" {
  hull = Hull(drawing.read_outline(Shape.slab.path), 1.0, 3.434)
  swell = Swell { height: 2.35, period: 3.25, chop: 1.0, seed: each(370..380) }
  for pose in poses(hull, loaded(200, hull.center()), swell, 60) {
    expect pose.place(hull.center()).y.abs() < 10.0
  }
}

test "however hard a small hull is thrown into the sea, a corner of it stays dry" {
  at_rest = rest.settle(barge(), laden)
  dynamics = Dynamics(barge(), laden, at_rest, 0.05)
  pose = Pose { origin: point(0.0, each(-3.0, 1.0)), angle: each(0.0, 0.1, 3.0) }
  var ship = Movement { pose, velocity: point(0.0, -each(30.0, 3000.0)) }
  for _ in 0..steps_per_second {
    ship = dynamics.step(ship, pose, laden, Sea(calm), 0.0)
    expect Bounds.of(ship.pose.place_all(barge().outline)).top > 0.2
  }
}

test "a ship with no stiffness has no roll period" {
  top_heavy = loaded(615_000, point(0.0, 4.4))
  upright = rest.float_at(barge(), 615_000, 0.0)
  expect Dynamics(barge(), top_heavy, upright, 0.05).roll_period(top_heavy) is none
}
