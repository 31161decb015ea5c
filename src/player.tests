// Plays a saved picture as a browser would, so that tests can look at what's on the page. It knows
// just the SVG that the program writes, and shares none of the code that writes it.
import scan { Scanner }
import ./geometry { Bounds, Point, point }

// Something that's drawn. Its points are on the page, where y runs down.
pub data Mark {
  tag: Str,
  words: Str,  // what a <text> says, or what a <use> refers to
  points: List<Point>,
  paint: Paint,
}

// What a mark inherits from the elements around it.
pub data Paint { fill: Str = "", stroke: Str = "", clip: Bounds? = none }

pub type Picture { root: Element, by_id: Map<Text, Element> }

type Element {
  tag: Text,
  attributes: Map<Text, Text>,
  words: Text = "",
  points: List<Point>,
  transform: Transform,
  track: Track? = none,
  children: List<Element> = [],
}

// Takes (x, y) to origin + x × across + y × down.
type Transform {
  origin: Point = point(0.0, 0.0),
  across: Point = point(1.0, 0.0),
  down: Point = point(0.0, 1.0),
}

// A looping animation. `kind` is display, d, translate or rotate, and each value is some numbers.
type Track { kind: Text, seconds: F64, times: List<F64>, values: List<List<F64>> }

const name_characters = ascii_set_where(c => c.is_letter() or c.is_digit() or c == '-')
const number_characters = ascii_set("-.0123456789e")

pub fn Picture.new(source: Str) -> Picture {
  var input = scan.new(source), by_id = Map<Text, Element>()
  root = read_element(edit input, edit by_id)
  input.expect_end()
  Picture { root, by_id }
}

// Returns the marks from back to front. With no time, they're what a viewer that can't animate
// sees.
pub fn Picture.marks(self, time: F64? = none) -> List<Mark> {
  @marks_of(@root, time, Transform {}, Paint {})
}

fn Picture.marks_of(
  self,
  element: Element,
  time: F64?,
  outer: Transform,
  inherited: Paint,
) -> List<Mark> {
  var is_shown = element.get("display") != "none", own = element.transform
  var points = copy element.points
  if time is some(now) and element.track is some(track) {
    value = track.value_at(now)
    match track.kind[..] {
      "display" => is_shown = value[0] == 1.0
      "d" => points = value.chunks(2).map(pair => point(pair[0], pair[1]))
      else => own = Transform.named(track.kind, value)
    }
  }

  if not is_shown or element.tag[..] is "defs" | "clipPath" { return [] }
  transform = outer.around(own)
  var paint = inherited
  if element.get("fill") is some(fill) { paint.fill = fill }
  if element.get("stroke") is some(stroke) { paint.stroke = stroke }
  if element.get("clip-path") is some(url) {
    paint.clip = Bounds.of(@linked(url).children[0].points.map(at => transform.apply(at)))
  }

  var marks = List<Mark>()
  if not points.is_empty() {
    words = element.get("href") else element.words[..]
    marks.push(Mark {
      tag: element.tag,
      words,
      points: points.map(at => transform.apply(at)),
      paint,
    })
  }

  if element.get("href") is some(link) {
    moved = transform.around(Transform { origin: points[0] })
    marks.append(@marks_of(@linked(link), time, moved, paint))
  }

  for child in element.children { marks.append(@marks_of(child, time, transform, paint)) }
  marks
}

fn Picture.linked(self, link: Str) -> read Element {
  @by_id.get(link.trim_prefix("url(").trim_prefix("#").trim_suffix(")"))
    else panic("a link leads somewhere")
}

fn Element.get(self, name: Str) -> Str? { (try @attributes.get(name))[..] }

fn Track.value_at(self, time: F64) -> List<F64> {
  progress = time / @seconds - (time / @seconds).floor()
  key = @times.partition_point(key_time => key_time <= progress) - 1
  if @kind == "display" { return @values[key] }

  (from, to) = (@values[key], @values[key + 1])
  share = (progress - @times[key]) / (@times[key + 1] - @times[key])
  List.filled_by(from.size, at => from[at] + (to[at] - from[at]) * share)
}

fn Transform.named(name: Str, numbers: [F64]) -> Transform {
  first = numbers[0]
  match name {
    "translate" => Transform { origin: point(first, numbers.get(1) else 0.0) }
    "scale" => Transform { across: point(first, 0.0), down: point(0.0, numbers.get(1) else first) }
    "rotate" => {
      (sine, cosine) = (first.to_radians().sin(), first.to_radians().cos())
      Transform { across: point(cosine, sine), down: point(-sine, cosine) }
    }
    else => panic("the player knows every transform in a picture")
  }
}

fn Transform.turn(self, at: Point) -> Point { @across.scale(at.x) + @down.scale(at.y) }
fn Transform.apply(self, at: Point) -> Point { @origin + @turn(at) }

fn Transform.around(self, inner: Transform) -> Transform {
  Transform { origin: @apply(inner.origin), across: @turn(inner.across), down: @turn(inner.down) }
}

fn read_element(edit input: Scanner, edit by_id: Map<Text, Element>) -> Element {
  input.expect_token("<")
  tag = input.eat_word(name_characters)
  var attributes = Map<Text, Text>()
  while input.skip_to_token() is some(next) and next.is_letter() {
    name = input.eat_word(name_characters)
    input.expect_token("=")
    quote = if input.eat("'") {
      "'"
    } else {
      input.expect_token("\"")
      "\""
    }

    attributes[name] = input.eat_until_text(quote)
    input.expect_token(quote)
  }

  points = points_of(tag, attributes)
  var element = Element { tag, attributes, points, transform: transform_of(attributes) }
  if not input.eat_token("/>") {
    input.expect_token(">")
    element.words = input.eat_until('<')
    while not input.eat_token("</{tag}>") {
      child = read_element(edit input, edit by_id)

      // The scenery's own animations have no key times, and are left still.
      if child.attributes.has("keyTimes") {
        element.track = track_of(child.attributes)
      } else {
        element.children.push(child)
      }
    }
  }

  if element.get("id") is some(id) { by_id[id] = element }
  element
}

// A browser ignores an animation that breaks one of the rules that are expected here.
fn track_of(attributes: Map<Text, Text>) -> Track {
  kind = attributes.get("type") else attributes["attributeName"]
  times = numbers_in(attributes["keyTimes"])
  values =
    attributes["values"].replace("none", "0").replace("inline", "1").split(';').map(numbers_in)
  expect times.size == values.size and values.all(value => value.size == values[0].size)
  expect times[0] == 0.0 and times.is_sorted() and times[times.size - 1] <= 1.0
  expect kind == "display" or times[times.size - 1] == 1.0
  expect (kind == "display") == (attributes.get("calcMode") == "discrete")
  expect attributes["repeatCount"] == "indefinite"
  Track { kind, seconds: numbers_in(attributes["dur"])[0], times, values }
}

fn transform_of(attributes: Map<Text, Text>) -> Transform {
  var whole = Transform {}
  for call in (attributes.get("transform") else "").split(')') {
    (name, some(numbers)) = call.cut('(') else continue
    whole = whole.around(Transform.named(name.trim(), numbers_in(numbers)))
  }

  whole
}

fn points_of(tag: Str, attributes: Map<Text, Text>) -> List<Point> {
  [x, y, width, height, cx, cy] = ["x", "y", "width", "height", "cx", "cy"].map(name => {
    (attributes.get(name) else "0").to_float() else panic("a length is a number")
  }) else panic("there are six")

  match tag {
    "path" => corners_of(attributes["d"])
    "rect" => [point(x, y), point(x + width, y + height)]
    "circle" => [point(cx, cy)]
    "text" | "use" => [point(x, y)]
    else => []
  }
}

fn corners_of(path: Str) -> List<Point> {
  var input = scan.new(path), corners = List<Point>(), at = point(0.0, 0.0)
  while input.next() is some(command) {
    numbers = numbers_in(input.eat_until_one_of(ascii_set("MLHVhZ")))
    match command {
      'M' | 'L' => corners.append(numbers.chunks(2).map(pair => point(pair[0], pair[1])))
      'H' => corners.push(point(numbers[0], at.y))
      'h' => corners.push(point(at.x + numbers[0], at.y))
      'V' => corners.push(point(at.x, numbers[0]))
      'Z' => {}
      else => panic("the player knows every path command in a picture")
    }

    at = corners[corners.size - 1]
  }

  corners
}

fn numbers_in(text: Str) -> List<F64> {
  var input = scan.new(text), numbers = List<F64>()
  while not input.is_at_end() {
    word = input.eat_while(number_characters)
    if word.is_empty() {
      _ = input.next()
    } else {
      numbers.push(word.to_float() else panic("a picture's numbers are real"))
    }
  }

  numbers
}

const sample = `
  <svg>
    <defs><path id="tick" d="M0 0H2V1"/></defs>
    <clipPath id="window"><rect x="1" width="8" height="9"/></clipPath>
    <g clip-path="url(#window)" transform="translate(10) scale(2)">
      <g transform="rotate(0)">
        <animateTransform attributeName="transform" type="rotate" dur="4s" repeatCount="indefinite"
          keyTimes="0;0.5;1" values="0;180;180"/>
        <use href="#tick" x="1" stroke="red"/>
      </g>
    </g>
    <g display='none'>
      <animate attributeName="display" calcMode="discrete" dur="4s" repeatCount="indefinite"
        keyTimes="0;0.25;0.5" values="none;inline;none"/>
      <text x="3" y="4">Hello</text>
    </g>
  </svg>
  `

test "the player follows links and transforms, and moves evenly between keys" {
  picture = Picture(sample)
  tick = picture.marks()[1]
  expect tick.points == [point(12.0, 0.0), point(16.0, 0.0), point(16.0, 2.0)]
  expect tick.paint.stroke == "red"
  expect tick.paint.clip == Bounds { left: 12.0, right: 28.0, bottom: 0.0, top: 18.0 }

  // After a second it has made a quarter turn, which is clockwise on the page.
  expect (picture.marks(1.0)[1].points[2] - point(8.0, 6.0)).length() < 1e-9
}

test "the player holds a switch until its next key, and loops" {
  picture = Picture(sample)
  is_shown = [0.0, 0.99, 1.0, 1.99, 2.0, 5.0].map(time => {
    picture.marks(time).any(mark => mark.words == "Hello")
  })

  expect is_shown == [false, false, true, true, false, true]
}
