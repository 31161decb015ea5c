import math
import ./geometry { point }
import ./samples { radio_ship_in }
import ./sketches { CrateSketch, MastSketch, Sketch, SwellSketch, barge_with_lead, lead }

test "in a calm, the ship stays at rest, and her deck stays dry" {
  study = radio_ship_in(0.0)
  for frame in study.frames {
    expect (frame.pose.origin - study.at_rest.origin).length() < 1e-6
    expect frame.awash.is_empty() and frame.cargo == study.scene.cargo
  }
}

test "the seed alone decides the voyage" {
  expect radio_ship_in(5.0, seed: 3).frames == radio_ship_in(5.0, seed: 3).frames
  expect radio_ship_in(5.0, seed: 3).last_frame().pose
    != radio_ship_in(5.0, seed: 4).last_frame().pose
}

test "in a storm, water comes over where the deck's edge is under it, and crates are lost" {
  study = radio_ship_in(10.0, seed: each(1..6))
  deck = study.scene.ship.hull.deck
  for index, frame in study.frames {
    for (side, x) in [(Side.left, deck.left), (Side.right, deck.right)] {
      edge = frame.pose.place(point(x, deck.height))
      expect frame.awash.has(side) == (study.sea.height(edge.x, F64(index) / 24.0) > edge.y)
    }

    aboard = frame.cargo.items.filter(item => item.is_aboard())
    expect frame.loading.kilograms == 1_600_000 + aboard.sum(item => item.crate.tonnes.units)
  }

  expect study.frames.any(frame => not frame.awash.is_empty())
  expect study.last_frame().cargo.overboard_count() > 0
}

// The crate is a tenth of the whole weight, and lists the barge enough to slide off.
const overloaded = Sketch {
  ..barge_with_lead,
  crates: [CrateSketch { ..lead, x: 4.0, slips_at: 5.0 }],
  seconds: 120,
}

test "a ship that loses a crate rises, and comes upright" {
  study = overloaded.study()
  expect study.at_rest.angle.to_degrees() < -5.0
  expect study.last_frame().pose.origin.y.is_near(-2.0, 0.001)
  expect study.last_frame().pose.angle.abs() < 0.001
}

test "after a loss, the roll dies away by the scene's damping" {
  damping = each(0.05, 0.1)
  var sketch = overloaded
  sketch.hull.roll_damping = damping
  study = sketch.study()
  angles = study.frames[60 * 24..].map(frame => frame.pose.angle)
  var peaks = List<F64>()
  for at in 1..angles.size - 1 {
    if angles[at] > max(angles[at - 1], angles[at + 1]) { peaks.push(angles[at]) }
  }

  // This is the textbook's logarithmic decrement.
  expected = 2.0 * math.pi * damping / (1.0 - damping * damping).sqrt()
  expect ((peaks[0] / peaks[1]).ln() / expected).is_near(1.0, 0.03)
}

test "a light crate that's lost rides the waves" {
  study = radio_ship_in(10.0, seed: each(1, 1964))
  tea = study.scene.cargo.items.size - 1
  lost = study.frames.find_where(frame => not frame.cargo.items[tea].is_aboard())
    else panic("the tea is lost")
  expect lost < 20 * 24
  heights = study.frames[lost + 5 * 24..].map(frame => {
    :overboard(adrift) = frame.cargo.items[tea].place else panic("it stays lost")
    adrift.pose.origin.y - study.sea.height(adrift.pose.origin.x, frame.time)
  })

  expect heights.all(height => height.is_near(0.21, 0.05))  // That's where it floats in a calm.
}

test "a ship that has lost a heavy crate goes on to roll like one that never had it" {
  set_time_limit(120s)

  // In the end, a regular swell leaves no trace of how she started.
  swell = SwellSketch { height: 1.0, period: 6.0, chop: 0.0 }
  engine = CrateSketch { name: "engine", tonnes: 9, x: -2.0, lashed: true }
  barge = Sketch { ..barge_with_lead, swell, seconds: 400 }
  lightened = Sketch { ..barge, crates: [engine, CrateSketch { ..lead, tonnes: 60 }] }.study()
  without = Sketch { ..barge, crates: [engine] }.study()
  expect lightened.frames[10 * 24].cargo.overboard_count() == 1
  expect without.largest_heel(:right) > 5.0
  for index in 380 * 24..=400 * 24 {
    (one, other) = (lightened.frames[index].pose, without.frames[index].pose)
    expect one.angle.is_near(other.angle, 1e-5)
    expect (one.origin - other.origin).length() < 1e-4
  }
}

test "a ship that's too top-heavy starts upright, and goes over" {
  study = Sketch { ..overloaded, masts: [MastSketch { height: 40.0, tonnes: 150 }] }.study()
  expect rest.is_capsized(study.at_rest) and study.roll_period is none
  expect study.frames[0].pose.angle == 0.0 and rest.is_capsized(study.last_frame().pose)
}
