import sim
import ./drawing
import ./hull { Hull }

fn hull_of(path: Str) -> Hull { Hull(drawing.read_outline(path), 10.0, 20.0) }

test "a drawing is scaled to its beam, wherever it starts and whichever way it runs" {
  hull = hull_of(
    each(
      "M 100 50 H 300 V 130 H 100 Z",
      "M 0 4 H 10 V 0 H 0 L 0.001 3.999 Z",
      "M 5 0 H 10 V 4 H 0 V 0 H 2 H 5 Z",
    )
  )
  expect hull.outline == [point(-5.0, 4.0), point(-5.0, 0.0), point(5.0, 0.0), point(5.0, 4.0)]
  expect hull.deck == Deck { left: -5.0, right: 5.0, height: 4.0 }
  expect hull.capacity() == 10.0 * 4.0 * 20.0 * 1025.0
}

test "a deck that was drawn by hand is leveled" {
  hull = hull_of("M 1 0.05 L 4 0 L 9 0.03 L 10 4 L 0 4 Z")
  expect hull.deck == Deck { left: -4.0, right: 4.0, height: 4.0 }
}

// Returns the deck that's found in a drawing, or none if the animator is told to draw it level.
fn deck_in(drawn: [Point]) -> Deck? {
  hull = Hull(drawn, 10.0, 20.0) catch problem {
    expect problem.message.contains("draw the deck level")
    return none
  }

  hull.deck
}

type Centimetres = u8 where it <= 200

test "a cambered deck has its edges where they were drawn, or is refused" (
  camber: Centimetres,
  is_shallow: Bool,
) {
  crown = F64(camber) / 100.0
  depth = if is_shallow { 2.9 } else { 6.0 }
  deck = deck_in(drawing.read_outline("M 0 0 Q 5 {-2.0 * crown} 10 0 V {depth} H 0"))
  expect deck.map(found => (found.left, found.right))
    == if crown <= 0.02 * (depth + crown) { (-5.0, 5.0) } else { none }
}

test "a shoulder is refused just if it's drawn outward, at less than 15° below level" {
  // Past 90°, the side turns inward. Leveling a deck that sags would make the shoulder steeper.
  degrees = each(4.0, 14.9, 15.1, 45.0, 90.0, 135.0, 176.0)
  sag = each(0.0, 0.1)
  end = point(8.0, sag)
  shoulder = end + geometry.rotate(point(2.0, 0.0), degrees.to_radians())
  corners = [point(0.0, 0.0), end, shoulder, point(shoulder.x, 6.0), point(0.0, 6.0)]

  // It may be on either side, and the drawing may start anywhere and run either way.
  for side in Side.all {
    var drawn = corners[..].map(corner => point(side.sign * corner.x, corner.y))
    for _ in 0..corners.size {
      expect (deck_in(drawn) is none) == (degrees < 15.0)
      expect (deck_in(drawn.reversed()) is none) == (degrees < 15.0)
      drawn = drawn[1..] + drawn[..1]
    }
  }
}

test "a gentle slope counts after a step that's leveled away, but not under the deck's own lip" {
  expect deck_in(drawing.read_outline("M 0 0 H 9 V 0.1 L 10 0.2 V 6 H 0")) is none
  expect deck_in(drawing.read_outline("M 0 0 H 10 L 9 0.1 L 9.5 0.2 V 6 H 0"))
    == Deck { left: -5.0, right: 5.0, height: 6.0 }
}

test "an outline that can't be a hull is refused" {
  (path, problem) = each(
    ("M 0 0 H 10", HullProblem.no_area),
    ("M 0 0 H 10 H 5", HullProblem.out_of_proportion),
    ("M 0 0 0 0 0 0", HullProblem.out_of_proportion),
    ("M 0 0 H 1 V 11 H 0", HullProblem.out_of_proportion),
    ("M -1e308 0 H 1e308 V 1e308 H -1e308", HullProblem.out_of_proportion),
    ("M 0 4 L 5 0 L 10 4", HullProblem.no_deck),
    ("M 0 0 H 1 V 1 H 9 V 0 H 10 V 4 H 0", HullProblem.no_deck),
    ("M 0 0 H 10 L 0 4 H 10", HullProblem.crosses_itself),
    ("M 0 0 H 10 L 5 2 L 3 4 H 7 L 5 2", HullProblem.crosses_itself),
    ("M 0 0 H 10 L 0 4 L 5 2 L 10 4 L 5 2", HullProblem.crosses_itself),
  )
  _ = hull_of(path) catch HullProblem(found) {
    expect found == problem
    return
  }

  panic("the outline was accepted")
}

// Returns how far the furthest part of one outline is from the other.
fn furthest_from(one: [Point], other: [Point]) -> F64 {
  var furthest = 0.0
  for index in 0..one.size {
    (start, end) = edge(one, index)
    for twentieth in 0..20 {
      at = start.mix(end, F64(twentieth) / 20.0)
      distances = List.filled_by(other.size, line => {
        (a, b) = edge(other, line)
        along = if a == b { 0.0 } else { (at - a).dot(b - a) / (b - a).length_squared() }
        (at - a.mix(b, along.clamp(0.0, 1.0))).length()
      })

      furthest = max(furthest, distances.min() else panic("an outline has lines"))
    }
  }

  furthest
}

// Makes a hull from corners that are already in its own metres. The drawing may start at any of
// them, and run either way.
fn hull_through(corners: [Point], start: u8, is_reversed: Bool) -> Hull {
  first = Int(start) % corners.size
  var drawn = (corners[first..] + corners[..first]).map(corner => point(corner.x, -corner.y))
  if is_reversed { drawn.reverse() }
  Hull(drawn, Bounds.of(corners).width(), 20.0)
}

fn expect_to_be_as_drawn(hull: Hull, corners: [Point]) {
  most = 0.02 * Bounds.of(corners).height() + 1e-9
  expect furthest_from(corners, hull.outline) <= most
  expect furthest_from(hull.outline, corners) <= most
}

// One end of a deck that's 6 m above the keel. The top 2% is 12 cm.
type Overhang {
  sag: u8,    // of its tip
  lip: u8,    // its thickness there
  reach: u8,  // past her side
  slope: u8,  // of its underside, which may rise a little
}

// Returns the tip, and then both ends of the underside.
fn Overhang.corners(self, side: Side) -> List<Point> {
  tip = point(side.sign * 5.0, 6.0 - F64(@sag % 12) / 100.0)
  outer = tip - point(0.0, F64(@lip % 8) * 0.03)
  reach = 0.1 + F64(@reach % 40) / 10.0
  rises = @slope % 4 == 0 and outer != tip
  drop = if rises { (outer.y - tip.y) / 2.0 } else { reach * F64(1 + @slope % 90) / 100.0 }
  [tip, outer, outer - point(side.sign * reach, drop)]
}

test "an overhang's underside stays where it is, however thin the deck" (
  left: Overhang,
  right: Overhang,
  start: u8,
  is_reversed: Bool,
) {
  (port, starboard) = (left.corners(:left), right.corners(:right))
  bottom: List<Point> = [point(port[2].x, 0.0), point(starboard[2].x, 0.0)]
  corners = [point(0.0, 6.0)] + port + bottom + starboard.reversed()

  // An underside that leaves the top 2%, and climbs back into it, counts as a second top.
  if [port, starboard].any(end => end[1].y < 0.98 * 6.0 <= end[2].y) {
    expect hull_through(corners, start, is_reversed) fails HullProblem.no_deck
    return
  }

  hull = hull_through(corners, start, is_reversed)
  expect hull.deck == Deck { left: -5.0, right: 5.0, height: 6.0 }
  expect_to_be_as_drawn(hull, corners)
  for corner in port[1..] + starboard[1..] {
    expect hull.outline.any(kept => (kept - corner).length() < 1e-9)
  }
}

test "leveling moves no part of any outline by more than 2% of her depth" (
  upper: [(u8, u8); 5],
  bottom: (u8, u8),
  start: u8,
  is_reversed: Bool,
) {
  // Five corners are anywhere in her top 3%, and two are on the keel. Most such outlines cross
  // themselves, so each order of the five is tried.
  var corners = upper[..].map(((x, y)) => point(F64(x % 41), 6.0 - F64(y % 7) * 0.03))
  for _ in 0..40 {
    corners.swap(Sim.below(5), Sim.below(5))
    whole = corners + [point(F64(bottom.0 % 20), 0.0), point(F64(bottom.1 % 20) + 21.0, 0.0)]
    middle = Bounds.of(whole).middle().x
    centered = whole.map(corner => point(corner.x - middle, corner.y))
    hull = hull_through(centered, start, is_reversed) catch HullProblem(_) { continue }
    expect_to_be_as_drawn(hull, centered)
  }
}

test "a corner just below the top isn't raised along with a neighbor that's just in it" {
  corners: List<Point> = [
    point(15.5, 6.0),
    point(0.0, 5.89),
    point(0.0, 5.87),
    point(-15.5, 0.0),
    point(15.5, 0.0),
  ]
  expect_to_be_as_drawn(hull_through(corners, each(0, 2), each(false, true)), corners)
}

test "the top 2% doesn't reach lower when the highest corner is taken as one with its neighbor" {
  // This notch is just below the top 2% as it's drawn, so it divides the top in two.
  corners: List<Point> = [
    point(-15.0, 5.94),
    point(-15.0, 5.97),
    point(-14.0, 5.85),
    point(-14.0, 5.82),
    point(15.0, 5.94),
    point(6.0, 0.0),
    point(-15.0, 0.0),
  ]

  expect hull_through(corners, 0, false) fails HullProblem.no_deck
}

// She's 100 m wide and 1 m deep.
fn raft_under_a_deck(thickness: F64) -> List<Point> {
  under = 1.0 - thickness
  left = [point(-50.0, 1.0), point(-50.0, under), point(-40.0, under), point(-40.0, 0.0)]
  left[..] + left[..].reversed().map(corner => point(-corner.x, corner.y))
}

test "nor is a raft's overhang lost, though its corners are close together beside her beam" {
  corners = raft_under_a_deck(each(0.03, 0.09))
  expect_to_be_as_drawn(hull_through(corners, each(0, 1, 2), each(false, true)), corners)
}

test "an overhang whose tip is thin enough to be taken as one corner tapers, or touches itself" {
  corners = raft_under_a_deck(0.01)
  is_reversed = each(false, true)
  expect_to_be_as_drawn(hull_through(corners, each(0, 2), is_reversed), corners)
  expect hull_through(corners, 1, false) fails HullProblem.crosses_itself
}

// Whether the drawing is refused for its ledges. Nothing else may be wrong with it.
fn has_ledges(drawn: [Point]) -> Bool {
  _ = Hull(drawn, 10.0, 20.0) catch problem {
    expect problem.message.contains("ledge")
    return true
  }

  false
}

// Walks down from the deck's end in hundredths of the depth, and then out and down along a slope.
type Stair { drop: u8, run: u8, degrees: u8, turns_inward: Bool }

// Returns the corners of the right side, for a hull that's 6 deep and has its deck's end at x = 5.
fn side_with(stairs: [Stair]) -> List<Point> {
  var corners: List<Point> = [point(5.0, 0.0)], at = point(5.0, 0.13)
  for stair in stairs {
    run = 0.05 + F64(stair.run % 30) / 40.0
    at.y += 0.02 + F64(stair.drop % 20) * 0.06
    corners.push(at)
    at += point(
      if stair.turns_inward { -run } else { run },
      run * (F64(stair.degrees % 12) * 2.0).to_radians().tan(),
    )

    corners.push(at)
  }

  corners + [point(at.x, 6.0)]
}

// Counts the thin columns beyond the deck in which a ledge is seen, as NOTES.md defines one.
fn width_with_a_ledge(corners: [Point]) -> F64 {
  var columns = 0
  for column in 0..4000 {
    x = 5.0 + (F64(column) + 0.5) / 1000.0
    for index in 1..corners.size {
      (a, b) = (corners[index - 1], corners[index])
      if not (a.x < x < b.x) { continue }
      y = a.y + (b.y - a.y) * (x - a.x) / (b.x - a.x)
      if (b.y - a.y).atan2(b.x - a.x).to_degrees() < 15.0 and 0.12 < y < 3.0 {
        columns += 1
        break
      }
    }
  }

  F64(columns) / 1000.0
}

test "a drawing is refused just if the ledges on one side span more than 5% of the beam" (
  left: [Stair; 3],
  right: [Stair; 3],
  is_reversed: Bool,
) {
  sides = [side_with(left), side_with(right)]
  var drawn = sides[0].map(corner => point(-corner.x, corner.y)).reversed() + sides[1]
  if is_reversed { drawn.reverse() }
  excess = max(width_with_a_ledge(sides[0]), width_with_a_ledge(sides[1]))
    - 0.05 * Bounds.of(drawn).width()

  // The columns can't tell a closer call than this.
  if excess.abs() > 0.003 { expect has_ledges(drawn) == (excess > 0.0) }
}

test "ledges are judged exactly at their limits" {
  (path, is_refused) = each(
    ("M0 0H9.5V1H10V6H0", false),  // just 5% of the beam
    ("M0 0H9.49V1H10V6H0", true),
    ("M0 0H9V3H10V6H0", false),  // just halfway down
    ("M0 0H9V2.99H10V6H0", true),
    ("M0 0H9V2.9L10 3.1V6H0", false),   // half of it is in the lower half
    ("M0 0H9V3.09L10 2.89V6H0", true),  // it rises outward
    ("M0 0H9V0.11H10V6H0", false),      // it's leveled into the deck
    ("M0 0H9V0.13H10V6H0", true),
    ("M0 0H9V1L10 1.27V6H0", false),  // 15.1°
    ("M0 0H9V1L10 1.26V6H0", true),
    ("M0 0H9.4V1H9.7V2H10V6H0", true),          // two together
    ("M0 0H9.7V1H10V1.5H9.7V2H10V6H0", false),  // one above the other
    ("M0 0H9.6V1H5V2H10V6H0", false),           // mostly under the deck
  )
  expect has_ledges(drawing.read_outline(path)) == is_refused
}
