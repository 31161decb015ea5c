// Draws the ship's parts where they stand on the hull, which is always 1,000 units wide.
import markup
import ./crate { Crate }
import ./deck { Deck }
import ./geometry { Bounds, Point, Side, point }
import ./hull { Hull }
import ./ship { Mast, Ship, Weight }
import ./svg { Camera, short }

// Turns metres into the film's units.
pub fn units(hull: Hull) -> Camera {
  Camera { target: point(0.0, 0.0), on_page: point(0.0, 0.0), scale: 1000.0 / hull.beam }
}

// Draws the hull and its weights.
pub fn ship(vessel: Ship) -> Html {
  camera = units(vessel.hull)
  deck = vessel.hull.deck
  outline = camera.line(vessel.hull.outline)
  weights = vessel.weights.map(part => weight(part, deck, camera))
  """
    <path d="{outline}Z" fill="#c2432f" stroke="#2a1414" stroke-width="2"/>
    {weights}<path d="{camera.line([deck.edge(:left), deck.edge(:right)])}" stroke="#f0dcb0" stroke-width="3"/>

    """
}

// Returns the points that a shot of the whole ship has to take in.
pub fn extremes(vessel: Ship) -> List<Point> {
  var points = Bounds.of(vessel.hull.outline).corners()
  for part in vessel.masts {
    points.push(point(part.x, vessel.hull.deck.height + part.height))
  }

  for part in vessel.weights { points.append(block(part).corners()) }
  points
}

const panels = 24

// Draws a standing mast, with its light, and stays to both edges of the deck.
pub fn mast(tower: Mast, deck: Deck, camera: Camera) -> Html {
  var drawing: Html = ""
  for side in Side.all {
    for level in [panels / 2, panels - 2] {
      stay = camera.line([deck.edge(side), leg(tower, deck, side, F64(level) / F64(panels))])
      drawing.add("<path d='{stay}' stroke='#141c28' stroke-width='0.8' opacity='0.7'/>\n")
    }
  }

  drawing.add(lattice(tower, deck, camera))
  top = camera.show(point(tower.x, deck.height + tower.height))
  drawing.add("<use href='#beacon' x='{short(top.x)}' y='{short(top.y)}'/>\n")
  drawing
}

// Draws a mast that has lost its stays and its light, with its foot on the origin.
pub fn fallen_mast(tower: Mast, deck: Deck, camera: Camera) -> Html {
  lattice(tower, deck, Camera { ..camera, target: point(tower.x, deck.height) })
}

// A mast's tower is in red and white bands.
fn lattice(tower: Mast, deck: Deck, camera: Camera) -> Html {
  var drawing: Html = ""
  for panel in 0..panels {
    foot = F64(panel) / F64(panels)
    head = F64(panel + 1) / F64(panels)
    a = leg(tower, deck, :left, foot)
    b = leg(tower, deck, :right, foot)
    c = leg(tower, deck, :left, head)
    d = leg(tower, deck, :right, head)
    color = if panel / 4 % 2 == 0 { "#f4f1e8" } else { "#ef5a45" }
    drawing.add(
      "<path d='{camera.line([a, c, b, d, a, b])}' fill='none' stroke='{color}' stroke-width='1.3'/>\n"
    )
  }

  drawing
}

// Returns the point that's this share of the way up one of a mast's two legs.
fn leg(tower: Mast, deck: Deck, side: Side, share: F64) -> Point {
  foot_width = min(tower.height / 20.0, (deck.right - deck.left) / 4.0)
  half_width = foot_width / 2.0 * (1.0 - 0.8 * share)
  point(tower.x + side.sign * half_width, deck.height + share * tower.height)
}

fn block(load: Weight) -> Bounds {
  Bounds.around(point(load.x, load.y), load.width, load.height)
}

// A weight above the deck is drawn as a deckhouse, with lit portholes.
fn weight(load: Weight, deck: Deck, camera: Camera) -> Html {
  outline = camera.line(block(load).corners())
  center = camera.show(point(load.x, load.y))
  width = load.width * camera.scale
  height = load.height * camera.scale
  if load.y <= deck.height {
    name = label(load.name, center, width, height, "#f3e7df")
    return "<path d='{outline}Z' fill='#54302e' stroke='#2a1414'/>{name}\n"
  }

  radius = short(min(width, height) / 11.0)
  portholes = [-0.28, 0.0, 0.28].map(
    across => svg.dot(center + point(across * width, -0.04 * height), radius, "#ffc44d")
  )
  name = label(load.name, center - point(0.0, 0.3 * height), width, 0.4 * height, "#39424e")
  "<path d='{outline}Z' fill='#e4e2d8' stroke='#39424e'/>{portholes}{name}\n"
}

// Writes a name in the middle of a box, as large as will fit.
fn label(name: Str, center: Point, width: F64, height: F64, color: Str) -> Html {
  size = min(1.6 * width / F64(max(name.char_count(), 1)), 0.6 * height).to_int_clamped(1, 52)
  svg.text(center + point(0.0, 0.33 * F64(size)), name, size, color, "middle")
}

// Draws a crate that's centered on the origin, with any straps under its name.
pub fn packing_case(box: Crate, camera: Camera, tied_with: Html = "") -> Html {
  size = box.size * camera.scale
  half = short(size / 2.0)
  color = if box.lashed { "#7f9a6b" } else { "#e0a85c" }
  slats = "M{-half} {short(-size / 4.0)}H{half}M{-half} {short(size / 4.0)}H{half}"
  var drawing: Html = """
    <path d="M{-half} {-half}H{half}V{half}H{-half}Z{slats}" fill="{color}" stroke="#3b2711" stroke-width="1.2"/>

    """
  drawing.add(tied_with)
  drawing.add(label(box.name, point(0.0, 0.0), size, size / 2.0, "#24170a"))
  drawing
}

pub fn straps(box: Crate, camera: Camera) -> Html {
  size = box.size * camera.scale
  half = short(size / 2.0)
  reach = short(0.7 * size)
  line = "M{-reach} {half}L{-half} {-half}H{half}L{reach} {half}"
  "<path d='{line}' fill='none' stroke='#ffd84d' stroke-width='2.5'/>\n"
}

// Draws a rail that stands on the origin.
pub fn rail() -> Html {
  "<path d='M0 0V-85M-9 -85H9M-7 -45H7' stroke='#f4f1e8' stroke-width='3'/>\n"
}
