// Watches a saved film a frame at a time, and measures what's in each shot. Things are told apart
// by their colors, as a viewer would tell them.
import ./film
import ./geometry { Bounds, Point, Side, point }
import ./player { Mark, Picture }
import ./study { Study }

const hull_color = "#c2432f"

// The points are in metres, with y running up.
pub data Shot {
  view: Bounds,
  hull: List<Point>,
  deck: (Point, Point),
  sea: List<Point>,  // its surface from left to right, and then its corners
  weight: Point?,
  buoyancy: Point?,
  spray: List<Point>,
  blocks: List<List<Point>>,
  mast_legs: List<Point>,
  stays: Size,
  lights: Size,
  rail_tops: List<Point>,
  crates: List<ShownCrate>,
}

// Its corners start at the top left, as it was stowed, and run clockwise.
pub data ShownCrate {
  name: Text,
  color: Text,
  corners: List<Point>,
  has_straps: Bool,
  is_behind_ship: Bool,
}

pub fn ShownCrate.middle(self) -> Point { @corners[0].mix(@corners[2], 0.5) }

// The wide shot comes first, and then the close-up.
pub data Screen { shots: List<Shot>, captions: List<Text> }

pub fn Screen.says(self, words: Str) -> Bool { @captions.any(caption => caption == words) }

// Returns what's on screen at each frame's time. The last frame's is also the time at which the
// film starts again, so that one is taken just before.
pub fn watch(study: Study) -> List<Screen> {
  picture = Picture(film.draw(study))
  List.filled_by(study.frames.size, index => {
    marks = picture.marks(min(F64(index) / 24.0, F64(study.scene.seconds) - 1e-6))
    decks = marks.filter(mark => mark.paint.stroke == "#f0dcb0")
    expect decks.size == 2
    texts = marks.filter(mark => mark.tag == "text" and mark.paint.clip is none)
    expect texts.all(text => 0.0 < text.points[0].x < 1280.0 and 0.0 < text.points[0].y < 720.0)
    Screen {
      shots: decks.map(deck => Shot(marks, deck, study, index)),
      captions: texts.map(text => Text(text.words)),
    }
  })
}

// Only the scale and the origin are taken from the study, by the deck's length and its left end.
fn Shot.new(page: [Mark], deck: Mark, study: Study, index: Size) -> Shot {
  real = study.scene.ship.hull.deck
  metres = (real.right - real.left) / (deck.points[1] - deck.points[0]).length()
  left_end = study.frames[index].pose.place(point(real.left, real.height))
  ruler = Ruler { on_page: deck.points[0], in_world: left_end, metres }
  panel = deck.paint.clip else panic("a shot has a panel")
  marks = page
    .filter(mark => mark.paint.clip == panel)
    .map(mark => Mark { ..mark, points: ruler.measure(mark.points) })

  [hull] = marks.filter(mark => mark.paint.fill == hull_color) else panic("a shot has one hull")
  [behind, in_front] = marks.filter(mark => mark.tag == "path" and mark.paint.fill == "url(#deep)")
    else panic("the sea is drawn on both sides of the ship")
  expect behind.points == in_front.points

  ends = ruler.measure(deck.points)
  Shot {
    view: Bounds.of(ruler.measure(panel.corners())),
    hull: hull.points,
    deck: (ends[0], ends[1]),
    sea: in_front.points,
    weight: marks.first_where(mark => mark.paint.fill == "#e8772e").map(dot => dot.points[0]),
    buoyancy: marks.first_where(mark => mark.paint.fill == "#2b8fdb").map(dot => dot.points[0]),
    spray: marks.filter(mark => mark.words == "#spray").map(spray => spray.points[0]),
    blocks: marks
      .filter(mark => mark.paint.fill is "#54302e" | "#e4e2d8")
      .map(block => block.points),
    mast_legs: marks.filter(is_mast).flat_map(band => band.points),
    stays: marks.count(mark => mark.paint.stroke == "#141c28"),
    lights: marks.count(mark => mark.words == "#beacon"),
    rail_tops: marks.filter(is_rail).map(rail => rail.points[1]),
    crates: crates_in(marks),
  }
}

fn is_mast(mark: Mark) -> Bool {
  mark.paint.stroke is "#f4f1e8" | "#ef5a45" and mark.paint.fill == "none"
}

fn is_rail(mark: Mark) -> Bool { mark.paint.stroke == "#f4f1e8" and not is_mast(mark) }

fn crates_in(marks: [Mark]) -> List<ShownCrate> {
  var crates = List<ShownCrate>(), is_behind_ship = true
  for index, mark in marks {
    if mark.paint.fill == hull_color { is_behind_ship = false }
    if mark.paint.stroke != "#3b2711" { continue }
    label = marks[index..].first_where(later => later.tag == "text") else panic("it has a name")
    has_straps = marks[index + 1].paint.stroke == "#ffd84d"
    corners = mark.points[..4]
    crates.push(ShownCrate {
      name: label.words,
      color: mark.paint.fill,
      corners,
      has_straps,
      is_behind_ship,
    })
  }

  crates
}

type Ruler { on_page: Point, in_world: Point, metres: F64 }

fn Ruler.measure(self, points: [Point]) -> List<Point> {
  points.map(at => @in_world + point(at.x - @on_page.x, @on_page.y - at.y).scale(@metres))
}

pub fn Shot.edge(self, side: Side) -> Point {
  if side is :left { @deck.0 } else { @deck.1 }
}

// Returns how far a point is along the deck from its left end, and how far above it.
pub fn Shot.on_deck(self, at: Point) -> Point {
  along = (@deck.1 - @deck.0).normalize() else panic("a deck has a length")
  point(along.dot(at - @deck.0), along.cross(at - @deck.0))
}

pub fn Shot.crate(self, name: Str) -> ShownCrate {
  [only] = @crates.filter(crate => crate.name == name) else panic("each crate is drawn just once")
  only
}

pub fn Shot.sea_level(self, x: F64) -> F64 {
  next = @sea.find_where(at => at.x > x) else panic("the sea fills the shot")
  (a, b) = (@sea[next - 1], @sea[next])
  a.y + (b.y - a.y) * (x - a.x) / (b.x - a.x)
}

// Returns the area of the hull that's under the sea, and its center, by adding up thin columns.
pub fn Shot.wet_part(self) -> (F64, Point) {
  columns = 500
  bounds = Bounds.of(@hull)
  width = bounds.width() / F64(columns)
  var area = 0.0, moment = point(0.0, 0.0)
  for column in 0..columns {
    x = bounds.left + (F64(column) + 0.5) * width
    var crossings = List<F64>()
    for index, a in @hull {
      b = @hull[(index + 1) % @hull.size]
      if (a.x < x) != (b.x < x) { crossings.push(a.y + (b.y - a.y) * (x - a.x) / (b.x - a.x)) }
    }

    crossings.sort_by(y => y)
    for pair in crossings.chunks(2) {
      depth = max(min(pair[1], @sea_level(x)) - pair[0], 0.0)
      area += depth * width
      moment += point(x, pair[0] + depth / 2.0).scale(depth * width)
    }
  }

  (area, moment.scale(1.0 / area))
}
