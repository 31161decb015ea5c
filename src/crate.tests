import ./geometry { Pose }
import ./sea { Swell }

const books = Crate { name: "books", tonnes: 4.1, x: 0.0, size: 2.0, slips_at: 20.0 }

test "a crate stays put until the deck tilts past its angle, and then goes downhill" {
  for tenths in -899..=899 {
    speed = books.next_speed(0.0, (F64(tenths) / 10.0).to_radians())
    expect (speed < 0.0) == (tenths > 200)
    expect (speed > 0.0) == (tenths < -200)
  }
}

test "friction stops a crate on a level deck, and doesn't send it back" {
  var speed = 2.0, distance = 0.0
  for _ in 0..240 {
    speed = books.next_speed(speed, 0.0)
    distance += speed * step_seconds
  }

  expect speed == 0.0
  expect distance.is_near(4.0 / (2.0 * 0.8 * 0.364 * 9.81), 0.02)
}

fn height_after_drifting(crate: Crate) -> F64 {
  calm = Sea(Swell { height: 0.0, period: 8.0 })
  var adrift = Movement { pose: Pose { origin: point(0.0, 5.0), angle: 0.0 } }
  for _ in 0..20 * 120 { adrift = crate.drifted(adrift, calm, 0.0) }
  adrift.pose.origin.y
}

test "a lost crate floats if it's lighter than water, and otherwise sinks" {
  expect height_after_drifting(books).is_near(0.0, 0.01)  // It's half as dense as the sea.
  expect height_after_drifting(Crate { ..books, tonnes: 0.001 }).is_near(1.0, 0.01)
  expect height_after_drifting(Crate { ..books, tonnes: 12 }) < -10.0
}
