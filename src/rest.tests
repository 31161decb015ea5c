import ./drawing
import ./samples { Shape, barge, loaded }

test "a barge floats upright at the textbook's draft" {
  pose = settle(barge(), loaded(615_000, point(0.0, 3.0)))
  expect pose.angle == 0.0
  expect pose.origin.y.is_near(-3.0, 1e-9)
}

test "a ship that weighs as much as the whole hull displaces is too heavy" {
  expect settle(barge(), loaded(1_230_000, point(0.0, 1.0))) fails TooHeavy {
    kilograms: 1_230_000,
    ..,
  }

  expect settle(barge(), loaded(1_229_999, point(0.0, 1.0))).origin.y.is_near(-6.0, 1e-4)
}

// At a draft of 3 m, the barge's metacenter is this far above the center of buoyancy, which is at
// 1.5 m. The formulas below hold for upright sides, while the deck is dry.
const metacentric_radius = 100.0 / (12.0 * 3.0)

test "a weight to one side lists a barge by the textbook's angle" {
  offset = each(-0.3, 0.01, 0.3)
  slope = (-settle(barge(), loaded(615_000, point(offset, 3.0))).angle).tan()
  height = 1.5 + metacentric_radius - 3.0
  expect (slope * (height + metacentric_radius * slope * slope / 2.0)).is_near(offset, 1e-6)
}

test "a barge that's a little top-heavy lolls at the textbook's angle" {
  pose = settle(barge(), loaded(615_000, point(0.0, 1.5 + metacentric_radius + 0.1)))
  expect (-pose.angle).tan().is_near((2.0 * 0.1 / metacentric_radius).sqrt(), 1e-6)
}

test "a barge that's very top-heavy turns over" {
  expect settle(barge(), loaded(615_000, point(0.0, 9.0))).angle.to_degrees().is_near(-180.0, 1e-3)
}

test "any hull that can float comes to rest, balanced, from one kilogram to nearly sunk" {
  (beam, length) = each((1.0, 1.0), (100.0, 1000.0))
  hull = Hull(drawing.read_outline(each(Shape.all).path), beam, length)
  most = hull.capacity().ceil().to_int() else panic("the capacity is a number")
  center = each(point(0.0, 0.0), point(0.2 * beam, hull.deck.height))
  loading = loaded(each(1, most / 3, most - 1), center)

  pose = settle(hull, loading)
  expect (displaced(hull, pose) / F64(loading.kilograms)).is_near(1.0, 0.0001)
  expect lever(hull, loading, pose).abs() < 0.001 * beam
}

test "a ship is capsized past a right angle, however many times she has turned over" {
  turns = each(-2..=2)
  capsized = [-91.0, -89.0, 0.0, 89.0, 91.0, 180.0].map(degrees => {
    is_capsized(Pose {
      origin: point(0.0, 0.0),
      angle: (degrees + 360.0 * F64(turns)).to_radians(),
    })
  })

  expect capsized == [true, false, false, false, true, true]
}
