// The water's surface at one moment, and the part of a shape that's under it.
import ./geometry { Point, edge, point }

pub const gravity = 9.81    // m/s²
pub const density = 1025.0  // kg/m³, of seawater

// Heights at even steps to the right of `left`, joined by straight lines. The surface is level
// beyond the first and the last.
pub data Surface { left: F64, spacing: F64, heights: List<F64> } where heights.size > 0

pub fn Surface.still() -> Surface { Surface { left: 0.0, spacing: 1.0, heights: [0.0] } }

pub fn Surface.sample(self, index: Size) -> Point {
  point(@left + F64(index) * @spacing, @heights[index])
}

// Returns how many of the samples are at `x` or to its left.
fn Surface.samples_up_to(self, x: F64) -> Int {
  (((x - @left) / @spacing).floor() + 1.0).to_int_clamped(0, @heights.size)
}

pub fn Surface.height_at(self, x: F64) -> F64 {
  next = @samples_up_to(x)
  if next == 0 { return @heights[0] }
  before = @sample(next - 1)
  if next == @heights.size { return before.y }
  before.y + (@heights[next] - before.y) * (x - before.x) / @spacing
}

// Clips a polygon to its part under the surface.
//
// Each dry stretch of the outline is pressed down onto the surface, where it encloses nothing. So
// the result is one polygon with the right area and centroid, even when the wet part is in several
// pieces, as under a catamaran or between two crests.
pub fn Surface.submerged(self, polygon: [Point]) -> List<Point> {
  var wet = List<Point>()
  for index in 0..polygon.size {
    (start, end) = edge(polygon, index)

    // The edge is cut at each sample that it passes, so that the surface is straight over a piece.
    from = @samples_up_to(start.x)
    to = @samples_up_to(end.x)
    var piece_start = start
    for passed in 0..(to - from).abs() {
      x = @sample(if from < to { from + passed } else { from - 1 - passed }).x
      piece_end = start.mix(end, (x - start.x) / (end.x - start.x))
      @add_piece(edit wet, piece_start, piece_end)
      piece_start = piece_end
    }

    @add_piece(edit wet, piece_start, end)
  }

  wet
}

// Adds a piece's start, and the point where it goes through the surface if it does.
fn Surface.add_piece(self, edit wet: List<Point>, start: Point, end: Point) {
  start_level = @height_at(start.x)
  wet.push(point(start.x, min(start.y, start_level)))

  start_depth = start_level - start.y
  end_depth = @height_at(end.x) - end.y
  if (start_depth > 0.0) != (end_depth > 0.0) {
    x = start.x + (end.x - start.x) * start_depth / (start_depth - end_depth)
    wet.push(point(x, @height_at(x)))
  }
}
