// Animates SVG with SMIL. Each function takes values that are evenly spaced over the whole film,
// and also writes the first as a plain attribute, for a viewer that doesn't animate.
import markup
import ./geometry { Point }
import ./svg { short }

pub data Reel { seconds: Int }

pub fn Reel.moving(self, positions: [Point], content: Html) -> Html {
  values = positions.map(at => "{short(at.x)} {short(at.y)}")
  motion = @animate(`animateTransform attributeName="transform" type="translate"`, values)
  "<g transform='translate({values[0]})'>{motion}{content}</g>\n"
}

// The angles are the world's: radians, counterclockwise. They're written in degrees, with this many
// decimal places.
pub fn Reel.turning(self, angles: [F64], content: Html, places: Size = 2) -> Html {
  values = angles.map(angle => "{(-angle).to_degrees().round_to(places) + 0.0}")
  motion = @animate(`animateTransform attributeName="transform" type="rotate"`, values)
  "<g transform='rotate({values[0]})'>{motion}{content}</g>\n"
}

// It switches halfway between two values. At a value's own time, rounding would decide which of
// them is seen, and the last would never be, since the film starts again just then.
pub fn Reel.showing(self, is_shown: [Bool], content: Html) -> Html {
  if not is_shown.has(true) { return "" }
  values = is_shown.map(shown => Text(if shown { "inline" } else { "none" }))
  switch = @animate(`animate attributeName="display" calcMode="discrete"`, values, lead: 0.5)
  if is_shown[0] {
    "<g>{switch}{content}</g>\n"
  } else {
    "<g display='none'>{switch}{content}</g>\n"
  }
}

// Returns a path through `count` shapes, which all have to have the same number of points.
pub fn Reel.morphing(self, count: Size, shape: fn(Size) -> List<Point>) -> Html {
  values = List.filled_by(count, index => svg.line(shape(index)))
  morph = @animate(`animate attributeName="d"`, values)
  "<path d='{values[0]}'>{morph}</path>\n"
}

// Html refuses to put data in an animation, which could change a link. Here the tag is a literal,
// and the values are only ever the numbers and keywords from above. Each value after the first
// comes early by `lead`, which is a share of the time between two of them.
fn Reel.animate(self, tag: Literal, values: [Text], lead: F64 = 0.0) -> Html {
  require values.size >= 2

  if values.all(value => value == values[0]) { return "" }

  // A value that's the same as both of its neighbors is implied.
  last = values.size - 1
  var kept = List<Str>(), times = List<Text>()
  for index, value in values {
    if 0 < index < last and values[index - 1] == value and values[index + 1] == value { continue }
    kept.push(value)
    times.push("{(max(F64(index) - lead, 0.0) / F64(last)).round_to(8)}")
  }

  timing = "dur='{@seconds}s' repeatCount='indefinite' keyTimes='{times.join(";")}'"
  markup.any_html("<{tag} {timing} values='{kept.join(";")}'/>")
}
