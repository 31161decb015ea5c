// A hull is one cross section, which is the same along its whole length. Its origin is level with
// the keel, and halfway across the beam.
import ./geometry { Bounds, Point, Side, edge, point }
import ./water

// The motion's time step is only short enough for a hull that's at least this big.
pub type Beam = F64 where 1.0 <= it <= 100.0, "must be from 1 to 100 metres"
pub type Length = F64 where 1.0 <= it <= 1000.0, "must be from 1 to 1000 metres"

// A drawn deck is seldom quite level, so it takes in what's within this share of the hull's depth.
const deck_slack = 0.02

// A gentler slope than this, outward from the deck, would pass for more deck beyond its edge.
const least_shoulder = 15.0.to_radians()

// Ledges that span more than this share of the beam, on one side, could be the real deck.
const widest_ledges = 0.05

// Distances and areas below this are put down to rounding.
const negligible = 1e-10

// The level top of the hull.
pub data Deck { left: F64, right: F64, height: F64 }

pub fn Deck.edge(self, side: Side) -> Point {
  point(if side is :left { @left } else { @right }, @height)
}

pub fn Deck.spans(self, left: F64, right: F64) -> Bool {
  @left - negligible <= left and right <= @right + negligible
}

pub type Hull {
  pub readonly outline: List<Point>,  // It runs counterclockwise, and doesn't cross itself.
  pub readonly deck: Deck,
  pub readonly beam: F64,
  pub readonly length: F64,
}

pub table HullProblem | message: Str {
  no_area             | "the outline encloses nothing"
  out_of_proportion   | "the hull's depth must be from a hundredth of its beam to ten times its beam"
  no_deck             | "the top of the outline must be one level line, which is the deck"
  sloping_deck        | "the top slopes away from the deck at less than 15°, so draw the deck level"
  ledge               | "a ledge beside the top could be the real deck, so draw a hatch or deckhouse as a weight"
  crosses_itself      | "the outline crosses or touches itself"
}

// Makes a hull from a drawing, in which y runs down, by scaling it until it's `beam` wide.
pub fn Hull.new(drawn: [Point], beam: Beam, length: Length) -> Hull {
  var scaled = to_metres(drawn, beam)
  depth = Bounds.of(scaled).top
  scaled = without_repeats(scaled, beam, depth)
  if scaled.size < 3 { fail HullProblem.no_area }
  if crosses_itself(scaled) { fail HullProblem.crosses_itself }
  if geometry.area(scaled) < 0.0 { scaled.reverse() }

  (outline, deck) = level_the_deck(scaled, depth)
  if crosses_itself(outline) { fail HullProblem.crosses_itself }
  if geometry.area(outline) < 1e-4 * beam * deck.height { fail HullProblem.no_area }
  for side in Side.all {
    span = ledge_span(scaled, depth, deck, side)
    if span > widest_ledges * beam + negligible { fail HullProblem.ledge }
  }

  Hull { outline, deck, beam, length }
}

// Returns the mass of the water, in kilograms, that this much of the cross section displaces.
pub fn Hull.displacement(self, section: [Point]) -> F64 {
  water.density * @length * geometry.area(section)
}

// Returns the kilograms that the hull displaces when all of it is under water.
pub fn Hull.capacity(self) -> F64 { @displacement(@outline) }

pub fn Hull.center(self) -> Point { geometry.centroid(@outline) else panic("a hull has an area") }

fn to_metres(drawn: [Point], beam: Beam) -> List<Point> {
  if drawn.size < 3 { fail HullProblem.no_area }
  bounds = Bounds.of(drawn)
  if not (0.01 <= bounds.height() / bounds.width() <= 10.0) { fail HullProblem.out_of_proportion }

  scale = beam / bounds.width()
  middle = bounds.middle().x
  scaled = drawn.map(corner => point(corner.x - middle, bounds.top - corner.y).scale(scale))
  if not scaled.all(corner => corner.is_finite()) { fail HullProblem.out_of_proportion }
  scaled
}

// Drops each corner that repeats the one before it. A drawing program rounds its numbers, so a
// closed path often ends very near its start, and not on it.
fn without_repeats(outline: [Point], beam: Beam, depth: F64) -> List<Point> {
  var kept: List<Point> = [outline[0]]
  for corner in outline {
    if not repeats(corner, kept[kept.size - 1], beam, depth) { kept.push(corner) }
  }

  while kept.size > 1 and repeats(kept[kept.size - 1], kept[0], beam, depth) { _ = kept.pop() }
  kept
}

// One corner in the top and one below it stay apart, or leveling would raise the lower too far.
fn repeats(corner: Point, other: Point, beam: Beam, depth: F64) -> Bool {
  (corner - other).length() <= min(beam / 1000.0, deck_slack * depth)
    and is_in_top(corner, depth) == is_in_top(other, depth)
}

fn is_in_top(corner: Point, depth: F64) -> Bool { corner.y >= depth * (1.0 - deck_slack) }

// Replaces the upper face of the top by one level edge, which closes the new outline.
fn level_the_deck(outline: [Point], depth: F64) -> (List<Point>, Deck) {
  is_on_top = outline.map(corner => is_in_top(corner, depth))
  var run_ends = List<Size>()
  for index in 0..outline.size {
    if is_on_top[index] and not is_on_top[(index + 1) % outline.size] { run_ends.push(index) }
  }

  [run_end] = run_ends else fail HullProblem.no_deck
  from_deck = outline[run_end + 1..] + outline[..run_end + 1]
  lower_count = is_on_top.count(is_on => not is_on)
  (lower, top) = (from_deck[..lower_count], from_deck[lower_count..])
  crown = top.find_max_by(corner => corner.y) else panic("the highest corner is on top")
  left = leveled_end(top[crown..], lower[0], :left)
  right = leveled_end(top[..=crown].reversed(), lower[lower_count - 1], :right)
  deck = Deck { left: left[0].x, right: right[0].x, height: top[crown].y }
  if deck.left == deck.right { fail HullProblem.no_deck }

  if slopes_gently(deck, :left, outline[run_end], lower[0])
      or slopes_gently(deck, :right, top[0], lower[lower_count - 1]) {
    fail HullProblem.sloping_deck
  }

  (left + lower + right.reversed(), deck)
}

// Takes the top's corners from the highest one toward this side, and the next corner below them.
// Returns the deck's end, and then the corners past the top's tip, which stay where they were
// drawn.
fn leveled_end(top: [Point], below: Point, side: Side) -> List<Point> {
  tip = top.find_max_by(corner => side.sign * corner.x) else panic("the top has a highest corner")
  var corners: List<Point> = [point(top[tip].x, top[0].y)]

  // The tip stays too if it begins an underside, which faces more down than sideways.
  onward = (top.get(tip + 1) else below) - top[tip]
  if side.sign * onward.x < onward.y and top[0].y - top[tip].y > negligible {
    corners.push(top[tip])
  }

  corners + top[tip + 1..]
}

// Whether the line that leaves the top on this side runs out past the deck, at too gentle a slope.
// It's taken as it was drawn, since leveling its upper end makes it steeper.
fn slopes_gently(deck: Deck, side: Side, upper: Point, lower: Point) -> Bool {
  side.sign * (lower.x - deck.edge(side).x) > 0.0
    and upper.y - lower.y < side.sign * (lower.x - upper.x) * least_shoulder.tan()
}

// Returns the metres beyond this end of the deck over which the outline has a ledge.
fn ledge_span(outline: [Point], depth: F64, deck: Deck, side: Side) -> F64 {
  var stretches = List<(F64, F64)>()
  for index in 0..outline.size {
    (start, end) = edge(outline, index)
    (a, b) = ledge_along(start, end, depth) else continue
    stretches.push((min(side.sign * a, side.sign * b), max(side.sign * a, side.sign * b)))
  }

  var span = 0.0, reached = side.sign * deck.edge(side).x
  for (inner, outer) in stretches.sorted_by(stretch => stretch.0) {
    if outer <= reached { continue }
    span += outer - max(inner, reached)
    reached = outer
  }

  span
}

// Returns the x at each end of a line's part in her upper half, if it faces up at a gentle slope.
// One that reaches the top is left to `slopes_gently`.
fn ledge_along(start: Point, end: Point, depth: F64) -> (F64, F64)? {
  (low, high) = if start.y < end.y { (start, end) } else { (end, start) }
  faces_up = high.y - low.y < (start.x - end.x) * least_shoulder.tan()
  half = depth / 2.0 + negligible
  if not faces_up or high.y <= half or is_in_top(high, depth) { return none }
  foot = if low.y < half { low.mix(high, (half - low.y) / (high.y - low.y)) } else { low }
  (foot.x, high.x)
}

// Touching counts too, since an outline can cross itself exactly at a corner.
fn crosses_itself(outline: [Point]) -> Bool {
  for first in 0..outline.size {
    (a, b) = edge(outline, first)
    for second in 0..outline.size {
      if second == first or second == (first + 1) % outline.size { continue }
      (c, d) = edge(outline, second)
      if lies_on(c, a, b) or (separates(a, b, c, d) and separates(c, d, a, b)) { return true }
    }
  }

  false
}

fn lies_on(corner: Point, start: Point, end: Point) -> Bool {
  (end - start).cross(corner - start).abs() <= negligible
    and (start - corner).dot(end - corner) <= negligible
}

// Whether `p` and `q` are on opposite sides of the line through `start` and `end`.
fn separates(start: Point, end: Point, p: Point, q: Point) -> Bool {
  p_side = (end - start).cross(p - start)
  q_side = (end - start).cross(q - start)
  min(p_side, q_side) < -negligible and max(p_side, q_side) > negligible
}
