// Plane shapes. Lengths are in metres, x runs to the right, y runs up, and angles are in radians,
// counterclockwise.
import math { tau }
import vectors { Vec2 }

pub type Point = Vec2<F64>

pub fn point(x: F64, y: F64) -> Point { Vec2 { x, y } }

pub fn rotate(arm: Point, angle: F64) -> Point {
  sine = angle.sin()
  cosine = angle.cos()
  point(arm.x * cosine - arm.y * sine, arm.x * sine + arm.y * cosine)
}

// Returns the same direction, as an angle from -pi to pi.
pub fn within_half_turn(angle: F64) -> F64 { angle - tau * (angle / tau).round() }

// The sides are named as the camera sees them. `sign` is the direction of x on that side.
pub table Side | sign: F64 {
  left         | -1.0
  right        | 1.0
}

pub fn Side.lowered_by(roll: F64) -> Side {
  if roll > 0.0 { :left } else { :right }
}

// Where a body is: it's turned about its own origin, which is then moved to `origin`.
pub data Pose { origin: Point, angle: F64 }

// Returns where a point of the body is in the world.
pub fn Pose.place(self, local: Point) -> Point { @origin + rotate(local, @angle) }

pub fn Pose.place_all(self, shape: [Point]) -> List<Point> {
  across = rotate(point(1.0, 0.0), @angle)
  up = point(-across.y, across.x)
  shape.map(local => @origin + across.scale(local.x) + up.scale(local.y))
}

pub data Bounds { left: F64, right: F64, bottom: F64, top: F64 }

pub fn Bounds.of(points: [Point]) -> Bounds {
  require not points.is_empty()

  var low = points[0], high = points[0]
  for corner in points {
    low = low.min(corner)
    high = high.max(corner)
  }

  Bounds { left: low.x, right: high.x, bottom: low.y, top: high.y }
}

pub fn Bounds.around(middle: Point, width: F64, height: F64) -> Bounds {
  half = point(width, height).scale(0.5)
  Bounds.of([middle - half, middle + half])
}

pub fn Bounds.corners(self) -> List<Point> {
  [point(@left, @bottom), point(@right, @bottom), point(@right, @top), point(@left, @top)]
}

pub fn Bounds.width(self) -> F64 { @right - @left }
pub fn Bounds.height(self) -> F64 { @top - @bottom }
pub fn Bounds.middle(self) -> Point { point((@left + @right) / 2.0, (@bottom + @top) / 2.0) }

// Returns the ends of the edge that starts at corner `index`. The last edge closes the polygon.
pub fn edge(polygon: [Point], index: Size) -> (Point, Point) {
  (polygon[index], polygon[if index + 1 == polygon.size { 0 } else { index + 1 }])
}

// Returns a polygon's area, which is negative if its corners run clockwise.
pub fn area(polygon: [Point]) -> F64 {
  var doubled = 0.0
  for index in 0..polygon.size {
    (start, end) = edge(polygon, index)
    doubled += start.cross(end)
  }

  doubled / 2.0
}

// Returns the area of a counterclockwise polygon's part that's below a level, without building it.
pub fn area_below(polygon: [Point], level: F64) -> F64 {
  var doubled = 0.0
  for index in 0..polygon.size {
    (start, end) = edge(polygon, index)
    start_depth = level - start.y
    end_depth = level - end.y
    if start_depth > 0.0 and end_depth > 0.0 {
      doubled += (end.x - start.x) * (start_depth + end_depth)
    } else if start_depth > 0.0 or end_depth > 0.0 {
      depth = max(start_depth, end_depth)
      doubled += (end.x - start.x) * depth * depth / (start_depth - end_depth).abs()
    }
  }

  doubled / 2.0
}

// Returns the center of a counterclockwise polygon's area, or none if it has no area.
pub fn centroid(polygon: [Point]) -> Point? {
  size = area(polygon)
  if size <= 0.0 { return none }

  var moment = point(0.0, 0.0)
  for index in 0..polygon.size {
    (start, end) = edge(polygon, index)
    moment += (start + end).scale(start.cross(end))
  }

  moment.scale(1.0 / (6.0 * size))
}

// Returns the mean of the squared distance from `center`, over the area of a polygon.
pub fn mean_squared_radius(polygon: [Point], center: Point) -> F64 {
  var moment = 0.0
  for index in 0..polygon.size {
    (start, end) = edge(polygon, index)
    a = start - center
    b = end - center
    moment += a.cross(b) * (a.dot(a) + a.dot(b) + b.dot(b))
  }

  moment / (12.0 * area(polygon))
}
