import ./geometry { Pose, area, centroid }

const box = [point(-2.0, -1.0), point(2.0, -1.0), point(2.0, 1.0), point(-2.0, 1.0)]

// Two floats, each 1 m wide, under a bridge from y = 0.5 to 1.
const catamaran = [
  point(-2.0, -1.0),
  point(-1.0, -1.0),
  point(-1.0, 0.5),
  point(1.0, 0.5),
  point(1.0, -1.0),
  point(2.0, -1.0),
  point(2.0, 1.0),
  point(-2.0, 1.0),
]

fn level_at(height: F64) -> Surface { Surface { left: 0.0, spacing: 1.0, heights: [height] } }

test "still water covers none, half or all of a box" {
  expect area(level_at(-3.0).submerged(box)) == 0.0
  expect area(Surface.still().submerged(box)) == 4.0
  expect centroid(Surface.still().submerged(box)) == point(0.0, -0.5)
  expect area(level_at(3.0).submerged(box)) == 8.0
}

test "the gap between two floats displaces nothing" {
  expect area(Surface.still().submerged(catamaran)) == 2.0
}

test "a crest wets only the part of a box that it reaches" {
  crest = Surface { left: -2.0, spacing: 2.0, heights: [-2.0, 0.0, -2.0] }
  expect area(crest.submerged(box)) == 1.0
}

// A slow model: adds up thin columns, each of which is wet where it's both in the shape and under
// the surface. Returns the area, and its moments about the two axes.
fn wet_columns(surface: Surface, shape: [Point]) -> (F64, Point) {
  width = 0.001
  var size = 0.0, moment = point(0.0, 0.0)
  for column in -3000..3000 {
    x = (F64(column) + 0.5) * width
    var crossings = List<F64>()
    for index, a in shape {
      b = shape[(index + 1) % shape.size]
      if (a.x < x) != (b.x < x) { crossings.push(a.y + (b.y - a.y) * (x - a.x) / (b.x - a.x)) }
    }

    crossings.sort_by(y => y)
    for pair in crossings.chunks(2) {
      top = min(pair[1], surface.height_at(x))
      if top <= pair[0] { continue }
      size += (top - pair[0]) * width
      moment += point(x, (top + pair[0]) / 2.0).scale((top - pair[0]) * width)
    }
  }

  (size, moment)
}

test "clipping agrees with adding up columns" (heights: [i8; 7], turn: u8, is_catamaran: Bool) {
  surface = Surface { left: -1.9, spacing: 0.7, heights: heights.map(n => F64(n) / 50.0) }
  pose = Pose { origin: point(0.1, 0.2), angle: F64(turn) / 40.0 }
  shape = if is_catamaran { pose.place_all(catamaran) } else { pose.place_all(box) }
  (size, moment) = wet_columns(surface, shape)

  wet = surface.submerged(shape)
  expect area(wet).is_near(size, 0.005)
  if size > 0.01 {
    center = centroid(wet) else panic("it has an area")
    expect (center.scale(area(wet)) - moment).length() < 0.01
  }
}

test "the area below a level is that of the clipped shape" (level: i8, turn: u8) {
  pose = Pose { origin: point(0.1, 0.2), angle: F64(turn) / 40.0 }
  shape = pose.place_all(catamaran)
  height = F64(level) / 50.0
  expect geometry.area_below(shape, height).is_near(area(level_at(height).submerged(shape)), 1e-12)
}
