import ./player { Mark, Picture }
import ./samples { radio_ship_in }
import ./sketches { CrateSketch, CueSketch, Sketch, barge_with_lead, lead, rigged_barge }

test "the chart names the limits of each side's curve" {
  study = radio_ship_in(0.0)
  picture = draw(study)
  for curve in study.curves {
    recovery = curve.recovery() else panic("she's stable")
    expect picture.contains(" m at {recovery.strongest}°<")
    expect picture.contains(">capsizes past {(recovery.limit else 0.0).to_fixed(0)}°<")
  }
}

test "a righting arm is drawn upward, on its own side, and inside the plot" {
  study = radio_ship_in(0.0)
  scale = Scale.fitting(study.curves)
  for curve in study.curves {
    for degrees, at in points_of(curve, scale) {
      expect plot.bottom < at.y < plot.top and plot.left <= at.x <= plot.right
      if degrees == 40 {
        expect at.y < scale.down(0.0) and (at.x < 660.0) == (curve.side is :left)
      }
    }
  }
}

test "there's a second curve only if the cargo has moved" {
  expect not draw(radio_ship_in(0.0)).contains("as the film ends")
  expect draw(radio_ship_in(8.0)).contains("as the film ends")
}

fn chart_of(sketch: Sketch) -> Picture { Picture(draw(sketch.study())) }

const barge_with_lashed_lead = Sketch {
  ..barge_with_lead,
  crates: [CrateSketch { ..lead, lashed: true }],
}

// Reads a point of the chart off its labeled axes, as degrees to the right and metres of arm.
fn read_off(marks: [Mark], at: Point) -> Point {
  heels = marks.filter(mark => mark.words == "180°").map(label => label.points[0].x)
  arms = marks.filter_map(mark => {
    point(try (try mark.words.strip_suffix(" m")).to_float(), mark.points[0].y - 5.0)
  })

  (low, high) = (arms[0], arms[arms.size - 1])
  point(
    360.0 * (at.x - heels[0]) / (heels[1] - heels[0]) - 180.0,
    low.x + (high.x - low.x) * (at.y - low.y) / (high.y - low.y),
  )
}

// Returns the arm at each whole degree, to the left and then to the right, of this color's curves.
fn arms_in(picture: Picture, color: Str) -> List<F64> {
  marks = picture.marks()
  var arms = List<F64>()
  for index, curve in marks.filter(mark => mark.paint.stroke == color and mark.points.size == 181) {
    for degrees, at in curve.points {
      reading = read_off(marks, at)
      expect reading.x.is_near(F64(if index == 0 { -degrees } else { degrees }), 0.05)
      arms.push(reading.y)
    }
  }

  arms
}

// A tenth of a pixel is at most 2 mm in these charts.
fn expect_same_arms(one: [F64], other: [F64]) {
  expect one.size == 2 * 181 and other.size == 2 * 181
  for index, arm in one { expect arm.is_near(other[index], 0.004) }
}

test "read off its axes, a barge's curve follows the textbook's formula" {
  arms = arms_in(chart_of(barge_with_lashed_lead), ink)

  // Her own 410 t are 3 m above the keel. With the crate she weighs 451 t, and draws 2.2 m. Her
  // bilge leaves the water at 23.7°.
  center = point(41.0 * 3.0, 410.0 * 3.0 + 41.0 * 7.0).scale(1.0 / 451.0)
  radius = 100.0 / (12.0 * 2.2)
  for degrees in 0..=23 {
    heel = F64(degrees).to_radians()
    balanced = heel.sin() * (1.1 + radius - center.y + radius * heel.tan().powi(2) / 2.0)
    expect arms[degrees].is_near(balanced + center.x * heel.cos(), 0.002)
    expect arms[181 + degrees].is_near(balanced - center.x * heel.cos(), 0.002)
  }
}

test "after a loss, the dashed curve is that of a ship that never had the crate" {
  lightened = chart_of(barge_with_lead)
  never_had_it = chart_of(Sketch { ..barge_with_lead, crates: [] })
  expect_same_arms(arms_in(lightened, ending_color), arms_in(never_had_it, ink))

  as_stowed = chart_of(barge_with_lashed_lead)
  expect_same_arms(arms_in(lightened, ink), arms_in(as_stowed, ink))
  expect arms_in(as_stowed, ending_color) == []
}

test "after a mast has fallen, the dashed curve is that of a ship that never had it" {
  cue = CueSketch { at: 0.95, mast: 2, falls: "left" }
  var scene = Sketch { ..rigged_barge, seconds: 1, cues: [cue] }.scene()
  dismasted = draw(Study(scene))
  expect dismasted.contains(">with the masts and crates as the film ends<")

  scene.cues = []
  expect_same_arms(arms_in(Picture(dismasted), ink), arms_in(Picture(draw(Study(scene))), ink))
  scene.ship.masts.truncate(1)
  never_had_it = Picture(draw(Study(scene)))
  expect_same_arms(arms_in(Picture(dismasted), ending_color), arms_in(never_had_it, ink))
}

test "after a slide, the dashed curve has the crate where it stopped" {
  var shifted = barge_with_lead, at_the_rail = barge_with_lashed_lead
  shifted.hull.rail_holds = 100.0
  at_the_rail.crates[0].x = 4.0
  expect_same_arms(arms_in(chart_of(shifted), ending_color), arms_in(chart_of(at_the_rail), ink))
}

test "the chart's dots, shading and sketches stand at the heels that they describe" {
  study = radio_ship_in(8.0)
  picture = Picture(draw(study))
  marks = picture.marks()
  for curve in study.curves {
    sign = curve.side.sign
    recovery = curve.recovery() else panic("she's stable")
    for (color, degrees) in [
      (water_color, F64(curve.deck_under() else 0)),
      (righting_color, F64(recovery.strongest)),
      (upsetting_color, recovery.limit else 0.0),
    ] {
      dot = filled(marks, "circle", color)[Int(curve.side)][0]
      expect dot.x.is_near(sign * degrees, 0.05)
      expect dot.y.is_near(curve.heeled[degrees.round().to_int_clamped(0, 180)].arm, 0.02)
    }

    band = Bounds.of(filled(marks, "path", "#f5e3ad")[0])
    reach = if curve.side is :left { -band.left } else { band.right }
    expect reach.is_near(study.largest_heel(curve.side), 0.05)
  }

  expect filled(marks, "path", righting_color).all(shape => Bounds.of(shape).bottom > -0.002)
  expect filled(marks, "path", upsetting_color).all(shape => Bounds.of(shape).top < 0.002)

  // A heel to the right is clockwise, as the page's own angles are.
  decks = marks.filter(mark => mark.paint.stroke == ink and mark.points.size == 2)
  expect decks.size == 13
  for deck in decks {
    degrees = (read_off(marks, deck.points[0].mix(deck.points[1], 0.5)).x / 30.0).round() * 30.0
    along = (deck.points[1] - deck.points[0]).normalize_or_zero()
    expect (along - geometry.rotate(point(1.0, 0.0), degrees.to_radians())).length() < 0.01
  }
}

// Returns the points of each mark of one kind and color, as they read off the axes.
fn filled(marks: [Mark], tag: Str, color: Str) -> List<List<Point>> {
  marks
    .filter(mark => mark.tag == tag and mark.paint.fill == color)
    .map(mark => mark.points.map(at => read_off(marks, at)))
}

test "the plot has room for a dashed curve that's higher than the solid one" {
  // The crate is so tall that she has hardly any stability until it's gone.
  tower = CrateSketch { name: "tower", tonnes: 100, x: 0.1, size: 8.0, slips_at: 2.0 }
  picture = chart_of(Sketch { ..barge_with_lead, crates: [tower] })
  dashed = picture.marks().filter(mark => mark.paint.stroke == ending_color)
  expect dashed.size == 2
  expect dashed.all(curve => curve.points.all(at => plot.bottom < at.y < plot.top))
}

test "a ship that lists all through the film isn't shaded as having been upright" {
  picture = chart_of(barge_with_lashed_lead)
  band = Bounds.of(filled(picture.marks(), "path", "#f5e3ad")[0])
  expect band.left.is_near(9.79, 0.05) and band.right.is_near(9.79, 0.05)
}

test "a heel is shaded just if the ship passes through it, even if she rolls right over" {
  var study = radio_ship_in(0.0)
  (from, to) = (each(-60.0, 0.0, 25.0), each(-400.0, -213.0, -10.0, 40.0, 190.0, 300.0))
  study.frames.truncate(400)
  for index in 0..400 {
    study.frames[index].pose.angle = -(from + (to - from) * F64(index) / 399.0).to_radians()
  }

  corners = filled(Picture(draw(study)).marks(), "path", "#f5e3ad")[0]
  bands = corners.chunks(4).map(band => Bounds.of(band))
  expect bands.all(band => -180.1 < band.left and band.right < 180.1)
  for degrees in -178..180 by 7 {
    toward = geometry.rotate(point(1.0, 0.0), -F64(degrees).to_radians())
    is_reached = study.frames.any(frame => {
      (geometry.rotate(point(1.0, 0.0), frame.pose.angle) - toward).length() < 0.6.to_radians()
    })

    expect bands.any(band => band.left - 0.6 < F64(degrees) < band.right + 0.6) == is_reached
  }
}
