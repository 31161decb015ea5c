import ./geometry { Pose, Side }
import ./sea { Swell }

const books = Crate { name: "books", tonnes: 4.1, x: 0.0, size: 2.0, slips_at: 20.0 }

test "a crate stays put until the deck tilts past its angle, and then goes downhill" {
  for tenths in -899..=899 {
    speed = books.next_speed(0.0, (F64(tenths) / 10.0).to_radians())
    expect (speed < 0.0) == (tenths > 200)
    expect (speed > 0.0) == (tenths < -200)
  }
}

test "friction stops a crate on a level deck, and doesn't send it back" {
  var speed = 2.0, distance = 0.0
  for _ in 0..240 {
    speed = books.next_speed(speed, 0.0)
    distance += speed * step_seconds
  }

  expect speed == 0.0
  expect distance.is_near(4.0 / (2.0 * 0.8 * 0.364 * 9.81), 0.02)
}

fn height_after_drifting(crate: Crate) -> F64 {
  calm = Sea(Swell { height: 0.0, period: 8.0 })
  var adrift = Movement { pose: Pose { origin: point(0.0, 5.0), angle: 0.0 } }
  for _ in 0..20 * 120 { adrift = crate.drifted(adrift, calm, 0.0) }
  adrift.pose.origin.y
}

test "a lost crate floats if it's lighter than water, and otherwise sinks" {
  expect height_after_drifting(books).is_near(0.0, 0.01)  // It's half as dense as the sea.
  expect height_after_drifting(Crate { ..books, tonnes: 0.001 }).is_near(1.0, 0.01)
  expect height_after_drifting(Crate { ..books, tonnes: 12 }) < -10.0
}

// These are tenths of the height at which waves break, and of the density of water.
type Steepness = u8 where it <= 10
type Density = u8 where 1 <= it <= 9

test "in any sea, a crate that's lighter than water is never wholly under it, or clear of it" (
  steepness: Steepness,
  tenths: Density,
  is_short_sea: Bool,
  is_small: Bool,
  seed: Int,
  from: Side,
) {
  swell = Swell { height: 0.0, period: if is_short_sea { 3.0 } else { 13.0 }, seed, from }
  sea = Sea(Swell { ..swell, height: swell.breaking_height() * F64(steepness) / 10.0 })
  (size, tenth) = if is_small { (0.46, Tonnes(0.01)) } else { (2.0, Tonnes(0.82)) }
  crate = Crate { ..books, size, tonnes: tenth * Int(tenths) }

  // It starts as it would float in the calm that every sea rises from.
  height = size * (0.5 - F64(tenths) / 10.0)
  var adrift = Movement { pose: Pose { origin: point(0.0, height), angle: 0.0 } }
  for step in 0..30 * 120 {
    time = F64(step) * step_seconds
    expect adrift.pose.origin.y.is_near(sea.height(adrift.pose.origin.x, time), size / 2.0)
    adrift = crate.drifted(adrift, sea, time)
  }
}

test "a crate that has sunk deep is no longer lifted by the waves" {
  sea = Sea(Swell { height: 8.0, period: 8.0 })
  anvil = Crate { ..books, tonnes: 40 }
  var adrift = Movement { pose: Pose { origin: point(0.0, -100.0), angle: 0.0 } }
  var speeds = List<F64>()
  for step in 0..30 * 120 {
    adrift = anvil.drifted(adrift, sea, F64(step) * step_seconds)
    speeds.push(adrift.velocity.y)
  }

  expect speeds[600..].all(speed => speed < 0.0 and speed.is_near(speeds[speeds.size - 1], 0.05))
}
