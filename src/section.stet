// Repairs a drawing into a hull's cross section, with a level deck, or says why it can't be one.
import ./deck { Deck }
import ./geometry { Bounds, Point, Side, edge, point }

// A drawn deck is seldom quite level, so the top is all that's within this share of her depth.
const top_share = 0.02

// Beyond the deck's end, a line that faces up at a gentler slope than this would pass for more
// deck. That makes it a sloping deck if it leaves the top, and a ledge if it's lower down.
const least_slope = 15.0.to_radians()

// Ledges that span more than this share of the beam, on one side, could be the real deck.
const widest_ledges = 0.05

// Distances and areas below this are put down to rounding.
const negligible = 1e-10

pub table HullProblem | message: Str {
  no_area             | "the outline encloses nothing"
  out_of_proportion   | "the hull's depth must be from a hundredth of its beam to ten times its beam"
  no_deck             | "the top of the outline must be one level line, which is the deck"
  sloping_deck        | "the top slopes away from the deck at less than 15°, so draw the deck level"
  ledge               | "a ledge beside the top could be the real deck, so draw a hatch or deckhouse as a weight"
  crosses_itself      | "the outline crosses or touches itself"
}

// Returns the outline, which runs counterclockwise, and its deck. In the drawing, y runs down.
pub fn from_drawing(drawn: [Point], beam: F64) -> (List<Point>, Deck) {
  var drawing = Drawing(drawn, beam)
  drawing.drop_repeats()
  if drawing.corners.size < 3 { fail HullProblem.no_area }
  if crosses_itself(drawing.corners) { fail HullProblem.crosses_itself }
  if geometry.area(drawing.corners) < 0.0 { drawing.corners.reverse() }

  (outline, deck) = drawing.leveled()
  if crosses_itself(outline) { fail HullProblem.crosses_itself }
  if geometry.area(outline) < 1e-4 * beam * deck.height { fail HullProblem.no_area }
  for side in Side.all {
    if drawing.ledge_span(deck, side) > widest_ledges * beam + negligible { fail HullProblem.ledge }
  }

  (outline, deck)
}

// A drawing in the hull's own metres, before it's leveled.
//
// Her top and her upper half are measured by `depth`, which is up to the highest corner that was
// drawn. The deck's height can be a little less, since that corner may be dropped as a repeat of a
// lower one. Measuring from the deck would then let leveling raise a corner too far.
type Drawing { corners: List<Point>, beam: F64, depth: F64 }

fn Drawing.new(drawn: [Point], beam: F64) -> Drawing {
  if drawn.size < 3 { fail HullProblem.no_area }
  bounds = Bounds.of(drawn)
  if not (0.01 <= bounds.height() / bounds.width() <= 10.0) { fail HullProblem.out_of_proportion }

  scale = beam / bounds.width()
  middle = bounds.middle().x
  corners = drawn.map(corner => point(corner.x - middle, bounds.top - corner.y).scale(scale))
  if not corners.all(corner => corner.is_finite()) { fail HullProblem.out_of_proportion }
  depth = Bounds.of(corners).top
  Drawing { corners, beam, depth }
}

fn Drawing.is_in_top(self, corner: Point) -> Bool { corner.y >= @depth * (1.0 - top_share) }

// Drops each corner that repeats the one before it. A drawing program rounds its numbers, so a
// closed path often ends very near its start, and not on it.
fn Drawing.drop_repeats(edit self) {
  var kept: List<Point> = [@corners[0]]
  for corner in @corners {
    if not @repeats(corner, kept[kept.size - 1]) { kept.push(corner) }
  }

  while kept.size > 1 and @repeats(kept[kept.size - 1], kept[0]) { _ = kept.pop() }
  @corners = kept
}

// One corner in the top and one below it stay apart, or leveling would raise the lower too far.
fn Drawing.repeats(self, corner: Point, other: Point) -> Bool {
  (corner - other).length() <= min(@beam / 1000.0, top_share * @depth)
    and @is_in_top(corner) == @is_in_top(other)
}

// Replaces the upper face of the top by one level edge, which closes the new outline.
fn Drawing.leveled(self) -> (List<Point>, Deck) {
  is_on_top = @corners.map(corner => @is_in_top(corner))
  var run_ends = List<Size>()
  for index in 0..@corners.size {
    if is_on_top[index] and not is_on_top[(index + 1) % @corners.size] { run_ends.push(index) }
  }

  [run_end] = run_ends else fail HullProblem.no_deck
  from_deck = @corners[run_end + 1..] + @corners[..run_end + 1]
  lower_count = is_on_top.count(is_on => not is_on)
  (lower, top) = (from_deck[..lower_count], from_deck[lower_count..])
  (below_left, below_right) = (lower[0], lower[lower_count - 1])
  crown = top.find_max_by(corner => corner.y) else panic("the highest corner is on top")
  left = leveled_end(top[crown..], below_left, :left)
  right = leveled_end(top[..=crown].reversed(), below_right, :right)
  deck = Deck { left: left[0].x, right: right[0].x, height: top[crown].y }
  if deck.left == deck.right { fail HullProblem.no_deck }

  // The lines that leave the top are judged as they were drawn, since leveling makes them steeper.
  if (below_left.x < deck.left and faces_up_gently(@corners[run_end], below_left))
      or (below_right.x > deck.right and faces_up_gently(below_right, top[0])) {
    fail HullProblem.sloping_deck
  }

  (left + lower + right.reversed(), deck)
}

// Takes the top's corners from the highest one toward this side, and the next corner below them.
// Returns the deck's end, and then the corners past the top's tip, which stay where they were
// drawn.
fn leveled_end(top: [Point], below: Point, side: Side) -> List<Point> {
  tip = top.find_max_by(corner => side.sign * corner.x) else panic("the top has a highest corner")
  var corners: List<Point> = [point(top[tip].x, top[0].y)]

  // The tip stays too if it begins an underside, which faces more down than sideways.
  onward = (top.get(tip + 1) else below) - top[tip]
  if side.sign * onward.x < onward.y and top[0].y - top[tip].y > negligible {
    corners.push(top[tip])
  }

  corners + top[tip + 1..]
}

// Whether a line of a counterclockwise outline could pass for deck. One that faces up runs left.
fn faces_up_gently(start: Point, end: Point) -> Bool {
  (end.y - start.y).abs() < (start.x - end.x) * least_slope.tan()
}

// Returns the metres beyond this end of the deck over which the drawing has a ledge.
fn Drawing.ledge_span(self, deck: Deck, side: Side) -> F64 {
  var stretches = List<(F64, F64)>()
  for index in 0..@corners.size {
    (start, end) = edge(@corners, index)
    (a, b) = @ledge_along(start, end) else continue
    stretches.push((min(side.sign * a, side.sign * b), max(side.sign * a, side.sign * b)))
  }

  var span = 0.0, reached = side.sign * deck.edge(side).x
  for (inner, outer) in stretches.sorted_by(stretch => stretch.0) {
    if outer <= reached { continue }
    span += outer - max(inner, reached)
    reached = outer
  }

  span
}

// Returns the x at each end of a line's part in her upper half, if it faces up gently. One that
// reaches the top isn't a ledge, and was judged as the deck was leveled.
fn Drawing.ledge_along(self, start: Point, end: Point) -> (F64, F64)? {
  (low, high) = if start.y < end.y { (start, end) } else { (end, start) }
  half = @depth / 2.0 + negligible
  if not faces_up_gently(start, end) or high.y <= half or @is_in_top(high) { return none }
  foot = if low.y < half { low.mix(high, (half - low.y) / (high.y - low.y)) } else { low }
  (foot.x, high.x)
}

// Touching counts too, since an outline can cross itself exactly at a corner.
fn crosses_itself(outline: [Point]) -> Bool {
  for first in 0..outline.size {
    (a, b) = edge(outline, first)
    for second in 0..outline.size {
      if second == first or second == (first + 1) % outline.size { continue }
      (c, d) = edge(outline, second)
      if lies_on(c, a, b) or (separates(a, b, c, d) and separates(c, d, a, b)) { return true }
    }
  }

  false
}

fn lies_on(corner: Point, start: Point, end: Point) -> Bool {
  (end - start).cross(corner - start).abs() <= negligible
    and (start - corner).dot(end - corner) <= negligible
}

// Whether `p` and `q` are on opposite sides of the line through `start` and `end`.
fn separates(start: Point, end: Point, p: Point, q: Point) -> Bool {
  p_side = (end - start).cross(p - start)
  q_side = (end - start).cross(q - start)
  min(p_side, q_side) < -negligible and max(p_side, q_side) > negligible
}
