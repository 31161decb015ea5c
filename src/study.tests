import math
import ./geometry { point }
import ./samples { radio_ship_in }

test "in a calm, the ship stays at rest, and her deck stays dry" {
  study = radio_ship_in(0.0)
  for frame in study.frames {
    expect (frame.pose.origin - study.at_rest.origin).length() < 1e-6
    expect frame.awash.is_empty() and frame.cargo == study.scene.cargo
  }
}

test "the seed alone decides the voyage" {
  expect radio_ship_in(5.0, seed: 3).frames == radio_ship_in(5.0, seed: 3).frames
  expect radio_ship_in(5.0, seed: 3).last_frame().pose
    != radio_ship_in(5.0, seed: 4).last_frame().pose
}

test "in a storm, water comes over where the deck's edge is under it, and crates are lost" {
  study = radio_ship_in(10.0, seed: each(1..6))
  deck = study.scene.ship.hull.deck
  for index, frame in study.frames {
    for (side, x) in [(Side.left, deck.left), (Side.right, deck.right)] {
      edge = frame.pose.place(point(x, deck.height))
      expect frame.awash.has(side) == (study.sea.height(edge.x, F64(index) / 24.0) > edge.y)
    }

    aboard = frame.cargo.items.filter(item => item.is_aboard())
    expect frame.loading.kilograms == 1_600_000 + aboard.sum(item => item.crate.tonnes.units)
  }

  expect study.frames.any(frame => not frame.awash.is_empty())
  expect study.last_frame().cargo.overboard_count() > 0
}

// The crate is a tenth of the whole weight, and lists the barge enough to slide off.
const overloaded = `
  {
    "hull": {"outline": "M 0 0 H 10 V 6 H 0 Z", "beam": 10, "length": 20, "tonnes": 410, "rail_holds": 0},
    "crates": [{"name": "lead", "tonnes": 41, "x": 4, "size": 2, "slips_at": 5}],
    "swell": {"height": 0, "period": 8},
    "seconds": 120
  }
  `

test "a ship that loses a crate rises, and comes upright" {
  study = Study(Scene.read(overloaded))
  expect study.at_rest.angle.to_degrees() < -5.0
  expect study.last_frame().pose.origin.y.is_near(-2.0, 0.001)
  expect study.last_frame().pose.angle.abs() < 0.001
}

test "after a loss, the roll dies away by the scene's damping" {
  damping = each(0.05, 0.1)
  study = Study(
    Scene.read(overloaded.replace(`"rail_holds"`, `"roll_damping": ` + "{damping}, \"rail_holds\""))
  )
  angles = study.frames[60 * 24..].map(frame => frame.pose.angle)
  var peaks = List<F64>()
  for at in 1..angles.size - 1 {
    if angles[at] > max(angles[at - 1], angles[at + 1]) { peaks.push(angles[at]) }
  }

  // This is the textbook's logarithmic decrement.
  expected = 2.0 * math.pi * damping / (1.0 - damping * damping).sqrt()
  expect ((peaks[0] / peaks[1]).ln() / expected).is_near(1.0, 0.03)
}

test "a light crate that's lost rides the waves" {
  study = radio_ship_in(10.0, seed: each(1, 1964))
  tea = study.scene.cargo.items.size - 1
  lost = study.frames.find_where(frame => not frame.cargo.items[tea].is_aboard())
    else panic("the tea is lost")
  expect lost < 20 * 24
  heights = study.frames[lost + 5 * 24..].map(frame => {
    :overboard(adrift) = frame.cargo.items[tea].place else panic("it stays lost")
    adrift.pose.origin.y - study.sea.height(adrift.pose.origin.x, frame.time)
  })

  expect heights.all(height => height.is_near(0.21, 0.05))  // That's where it floats in a calm.
}

// Sails a barge in a regular swell, which in the end leaves no trace of how she started.
fn barge_with(crates: [Str]) -> Study {
  Study(Scene.read("""
    \{
      "hull": \{"outline": "M 0 0 H 10 V 6 H 0 Z", "beam": 10, "length": 20, "tonnes": 410, "rail_holds": 0},
      "crates": [{crates.join(", ")}],
      "swell": \{"height": 1, "period": 6, "chop": 0},
      "seconds": 400
    }
    """))
}

const lead = `{"name": "lead", "tonnes": 60, "x": 3, "size": 2, "slips_at": 2}`
const engine = `{"name": "engine", "tonnes": 9, "x": -2, "lashed": true}`

test "a ship that has lost a heavy crate goes on to roll like one that never had it" {
  set_time_limit(120s)
  lightened = barge_with([engine, lead])
  without = barge_with([engine])
  expect lightened.frames[10 * 24].cargo.overboard_count() == 1
  expect without.largest_heel(:right) > 5.0
  for index in 380 * 24..=400 * 24 {
    (one, other) = (lightened.frames[index].pose, without.frames[index].pose)
    expect one.angle.is_near(other.angle, 1e-5)
    expect (one.origin - other.origin).length() < 1e-4
  }
}

test "a ship that's too top-heavy starts upright, and goes over" {
  mast = `"masts": [{"height": 40, "tonnes": 150}], "crates"`
  study = Study(Scene.read(overloaded.replace(`"crates"`, mast)))
  expect rest.is_capsized(study.at_rest) and study.roll_period is none
  expect study.frames[0].pose.angle == 0.0 and rest.is_capsized(study.last_frame().pose)
}
