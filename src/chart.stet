// Draws the righting arm against the heel. Upright is in the middle, with each side on its side.
import markup
import ./geometry { Bounds, Point, Side, point }
import ./rest
import ./stability { Curve, Heeled }
import ./study { Study }
import ./svg { Camera }

const plot = Bounds { left: 90.0, right: 1230.0, bottom: 250.0, top: 620.0 }
const plot_middle = 660.0
const sketch_level = 165.0
const sketch_radius = 42.0

const paper = "#fbf8f1"
const ink = "#22303c"
const faint_ink = "#66737f"
const righting_color = "#2e8b6b"
const upsetting_color = "#c8503c"
const water_color = "#2b7bb9"
const ending_color = "#8a4fb0"

// The righting arms at the foot and the head of the plot, and between its grid lines, in metres.
type Scale { low: F64, high: F64, step: F64 }

// Returns a round scale that has room for every arm, and for labels above the highest.
fn Scale.fitting(curves: [Curve]) -> Scale {
  var low = -0.01, high = 0.01
  for curve in curves {
    for heeled in curve.heeled {
      low = min(low, heeled.arm)
      high = max(high, heeled.arm)
    }
  }

  margin = (high - low) * 0.08
  rough = (high - low) / 8.0
  power = 10.0.pow(rough.log10().floor())
  step = power * ([1.0, 2.0, 5.0].first_where(multiple => multiple * power >= rough) else 10.0)
  Scale { low: low - margin, high: high + margin, step }
}

fn across(side: Side, degrees: F64) -> F64 {
  plot_middle + side.sign * degrees / 360.0 * plot.width()
}

fn Scale.down(self, arm: F64) -> F64 { plot.top - (arm - @low) / (@high - @low) * plot.height() }

fn Scale.at(self, side: Side, degrees: F64, arm: F64) -> Point {
  point(across(side, degrees), @down(arm))
}

pub fn draw(study: Study) -> Text {
  title = "{study.scene.ship.name}: her tendency to right herself"
  scale = Scale.fitting(study.curves + study.ending_curves)
  var body: Html = "<rect width='{svg.width}' height='{svg.height}' fill='{paper}'/>\n"
  body.add(svg.text(point(plot.left, 52.0), title, 28, ink))
  body.add(
    svg.text(
      point(plot.left, 80.0),
      "The righting arm is the level distance from weight (orange) to buoyancy (blue), in still water.",
      16,
      faint_ink,
    )
  )

  body.add(roll_band(study))
  body.add(grid(scale))
  for curve in study.curves {
    body.add(shaded_curve(curve, scale))
    for degrees in (if curve.side is :left { 30 } else { 0 })..=180 by 30 {
      body.add(sketch(study, curve.heeled[degrees], across(curve.side, F64(degrees))))
    }
  }

  for curve in study.ending_curves {
    body.add("""
      <path d="{svg.line(points_of(curve, scale))}" fill="none" stroke="{ending_color}" stroke-width="2" stroke-dasharray="6 5"/>

      """)
  }

  // An outline in the paper's color keeps a label legible where a curve runs through it.
  marks = study.curves.map(curve => landmarks(curve, scale))
  body.add("<g stroke='{paper}' stroke-width='3' paint-order='stroke'>{marks}</g>\n")
  body.add(legend(study))
  svg.document(title, body)
}

// Shades the heels that the ship reaches in the film. A roll that runs off one end of the plot
// comes in at the other.
fn roll_band(study: Study) -> Html {
  reached = Bounds.of(study.frames.map(frame => point(-frame.pose.angle.to_degrees(), 0.0)))
  var bands = ""
  for turn in [-360.0, 0.0, 360.0] {
    (from, to) = (max(reached.left + turn, -180.0), min(reached.right + turn, 180.0))
    if from > to { continue }
    (left, right) = (svg.short(across(:right, from)), svg.short(across(:right, to)))
    bands.add("M{left} {plot.bottom}H{right}V{plot.top}H{left}Z")
  }

  "<path d='{bands}' fill='#f5e3ad' opacity='0.6'/>\n"
}

fn grid(scale: Scale) -> Html {
  var lines: Html = ""
  var arm = (scale.low / scale.step).ceil() * scale.step
  while arm <= scale.high {
    y = svg.short(scale.down(arm))
    lines.add("<path d='M{plot.left} {y}H{plot.right}' stroke='#ddd6c6'/>\n")
    lines.add(
      svg.text(point(plot.left - 10.0, y + 5.0), "{arm.round_to(3) + 0.0} m", 14, faint_ink, "end")
    )
    arm += scale.step
  }

  for degrees in -180..=180 by 30 {
    x = svg.short(across(:right, F64(degrees)))
    lines.add("<path d='M{x} {plot.bottom}V{plot.top}' stroke='#ddd6c6'/>\n")
    lines.add(svg.text(point(x, plot.top + 22.0), "{degrees.abs()}°", 14, faint_ink, "middle"))
  }

  for side in Side.all {
    at = point(across(side, 90.0), plot.top + 46.0)
    lines.add(svg.text(at, "heel to the {side.name}", 16, ink, "middle"))
  }

  zero = svg.short(scale.down(0.0))
  lines.add(
    "<path d='M{plot.left} {zero}H{plot.right}M{plot_middle} {plot.bottom}V{plot.top}' stroke='{faint_ink}'/>\n"
  )
  lines
}

fn points_of(curve: Curve, scale: Scale) -> List<Point> {
  List.filled_by(curve.heeled.size, at => scale.at(curve.side, F64(at), curve.heeled[at].arm))
}

fn shaded_curve(curve: Curve, scale: Scale) -> Html {
  points = points_of(curve, scale)
  zero = scale.down(0.0)
  base: List<Point> = [scale.at(curve.side, 180.0, 0.0), scale.at(curve.side, 0.0, 0.0)]
  above = points.map(at => point(at.x, min(at.y, zero))) + base
  below = points.map(at => point(at.x, max(at.y, zero))) + base
  """
    <path d="{svg.line(above)}" fill="{righting_color}" opacity="0.3"/>
    <path d="{svg.line(below)}" fill="{upsetting_color}" opacity="0.25"/>
    <path d="{svg.line(points)}" fill="none" stroke="{ink}" stroke-width="2.5"/>

    """
}

// Marks the strongest arm, the heel that wets the deck, and the heel that she can't come back from.
fn landmarks(curve: Curve, scale: Scale) -> Html {
  side = curve.side
  outward = if side is :left { "end" } else { "start" }
  var marks: Html = ""
  if curve.deck_under() is some(degrees) {
    marks.add(svg.dot(scale.at(side, F64(degrees), curve.heeled[degrees].arm), 6.0, water_color))
  }

  recovery = curve.recovery() else return marks
  arm = curve.heeled[recovery.strongest].arm
  peak = scale.at(side, F64(recovery.strongest), arm)
  marks.add(svg.dot(peak, 5.0, righting_color))
  marks.add(
    svg.text(
      peak - point(0.0, 12.0),
      "{arm.to_fixed(2)} m at {recovery.strongest}°",
      15,
      righting_color,
      outward,
    )
  )

  if recovery.limit is some(degrees) {
    at = scale.at(side, degrees, 0.0)
    label = "capsizes past {degrees.to_fixed(0)}°"

    // Near the edge of the plot, the label has to run inward, where there's room under the line.
    marks.add(svg.dot(at, 5.0, upsetting_color))
    marks.add(
      if degrees < 145.0 {
        svg.text(at + point(8.0 * side.sign, -8.0), label, 15, upsetting_color, outward)
      } else {
        svg.text(at + point(-70.0 * side.sign, 20.0), label, 15, upsetting_color, "middle")
      }
    )
  }

  marks
}

// A small picture of the hull at one heel, with its wet part.
fn sketch(study: Study, heeled: Heeled, x: F64) -> Html {
  hull = study.scene.ship.hull
  outline = heeled.pose.place_all(hull.outline)
  camera = Camera {
    target: Bounds.of(outline).middle(),
    on_page: point(x, sketch_level),
    scale: 2.0 * sketch_radius / hull.beam.hypot(hull.deck.height),
  }

  deck = heeled.pose.place_all([hull.deck.edge(:left), hull.deck.edge(:right)])
  level = svg.short(camera.show(point(0.0, 0.0)).y)

  // A center of gravity that's far outside the hull would land on the rest of the chart.
  weight = camera.show(heeled.pose.place(study.loading.center))
  is_near = (weight - camera.on_page).length() <= 1.5 * sketch_radius
  weight_dot: Html = if is_near { svg.dot(weight, 3.5, svg.weight_color) } else { "" }
  """
    <path d="{camera.line(outline)}Z" fill="#fff"/>
    <path d="{camera.line(rest.wet_section(hull, heeled.pose))}Z" fill="#b5d7ee"/>
    <path d="M{svg.short(x - sketch_radius)} {level}h{2.0 * sketch_radius}" stroke="{water_color}"/>
    <path d="{camera.line(outline)}Z" fill="none" stroke="{ink}" stroke-width="1.2"/>
    <path d="{camera.line(deck)}" stroke="{ink}" stroke-width="3.5"/>
    {weight_dot}{svg.dot(camera.show(rest.center_of_buoyancy(hull, heeled.pose)), 3.5, svg.buoyancy_color)}
    """
}

fn legend(study: Study) -> Html {
  var keys: List<(Str, Str)> = [
    ("rolls back upright", righting_color),
    ("rolls further over", upsetting_color),
    ("the deck's edge goes under", water_color),
    ("heels reached in the film", "#e6c766"),
  ]
  if not study.last_frame().fallen.is_empty() {
    keys.push(("with the masts and crates as the film ends", ending_color))
  } else if not study.ending_curves.is_empty() {
    keys.push(("with the crates as the film ends", ending_color))
  }

  var row: Html = "", x = plot.left
  for (words, color) in keys {
    row.add(svg.dot(point(x, 695.0), 6.0, color))
    row.add(svg.text(point(x + 12.0, 700.0), words, 14, faint_ink))
    x += 60.0 + 6.5 * F64(words.size)
  }

  row
}
