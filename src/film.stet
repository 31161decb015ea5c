// Draws the voyage as a looping SVG: a wide shot of the whole ship, and a close-up that follows
// her.
import markup
import ./animation { Reel }
import ./artwork
import ./geometry { Bounds, Point, Pose, point }
import ./hull { Hull }
import ./study { Study }
import ./svg { Camera, short }

const scenery: Html = embed "scenery.svg"

const shot_height = 650.0
const wide_width = 680.0
const close_width = svg.width - wide_width

// The close-up is this many times as wide as the hull is from corner to corner.
const close_span = 1.55

// The distant waves are only scenery, so they get few keyframes.
const distant_keys_per_second = 4

// What the parts of the drawing share. `view` is what the wide shot takes in, in metres.
type Stage { study: read Study, reel: Reel, camera: Camera, view: Bounds }

pub fn draw(study: Study) -> Text {
  stage = Stage {
    study,
    reel: Reel { seconds: study.scene.seconds },
    camera: artwork.units(study.scene.ship.hull),
    view: wide_view(study),
  }

  body: Html = """
    {scenery}<defs>{stage.waves()}{stage.world()}</defs>
    <rect width="{svg.width}" height="{shot_height}" fill="url(#sky)"/><use href="#clouds"/>
    {stage.wide_shot()}{stage.close_up()}
    <path d="M{wide_width} 0V{shot_height}" stroke="#0b131d" stroke-width="4"/>
    """
  svg.document(study.scene.ship.name, body)
}

// Returns what the close-up takes in, in metres, around a ship that's at this pose.
fn close_view(hull: Hull, pose: Pose) -> Bounds {
  width = close_span * hull.beam.hypot(hull.deck.height)
  center = pose.place(point(0.0, hull.deck.height / 2.0)) + point(0.0, 0.12 * width)
  Bounds.around(center, width, width * shot_height / close_width)
}

// Returns a view that has the whole ship and the whole close-up in it, in every frame.
fn wide_view(study: Study) -> Bounds {
  extremes = artwork.extremes(study.scene.ship)
  var seen = List<Point>()
  for frame in study.frames {
    seen.append(Bounds.of(frame.pose.place_all(extremes)).corners())
    seen.append(close_view(study.scene.ship.hull, frame.pose).corners())
  }

  bounds = Bounds.of(seen)
  height = 1.14 * max(bounds.height(), bounds.width() * shot_height / wide_width)
  Bounds.around(bounds.middle(), height * wide_width / shot_height, height)
}

fn Stage.view_box(self, view: Bounds) -> Text {
  corner = @camera.show(point(view.left, view.top))
  size = point(view.width(), view.height()).scale(@camera.scale)
  "{short(corner.x)} {short(corner.y)} {short(size.x)} {short(size.y)}"
}

fn Stage.wide_shot(self) -> Html {
  """
    <svg width="{wide_width}" height="{shot_height}" viewBox="{@view_box(@view)}"><use href="#world"/></svg>

    """
}

fn Stage.close_up(self) -> Html {
  views = @study.frames.map(frame => close_view(@study.scene.ship.hull, frame.pose))
  pan = views.map(view => @camera.show(views[0].middle() - view.middle()))
  shot = @reel.moving(pan, "<use href='#world'/>")
  """
    <svg x="{wide_width}" width="{close_width}" height="{shot_height}" viewBox="{@view_box(views[0])}">{shot}</svg>

    """
}

// The sea is drawn behind the ship, and again thinly in front, so that her wet part shows through.
fn Stage.world(self) -> Html {
  crest = short(-@study.sea.swell.height / 2.0 * @camera.scale)
  deep = short(-@view.bottom * @camera.scale)
  """
    <linearGradient id="deep" gradientUnits="userSpaceOnUse" x2="0" y1="{crest}" y2="{deep}">
    <stop offset="0" stop-color="#2f8088"/><stop offset="1" stop-color="#0a2438"/></linearGradient>
    <g id="world">
    <g fill="#6d8794">{@distant_waves(5.0)}</g><g fill="#476f7e">{@distant_waves(2.2)}</g>
    <use href="#waves" fill="url(#deep)"/>
    {@on_ship(artwork.ship(@study.scene.ship))}
    <use href="#waves" fill="url(#deep)" fill-opacity="0.55" stroke="#e3f4f1" stroke-width="2.5"/>
    </g>
    """
}

// Makes a drawing in the hull's own coordinates ride with the ship.
fn Stage.on_ship(self, drawing: Html) -> Html {
  turned = @reel.turning(@study.frames.map(frame => frame.pose.angle), drawing)
  @reel.moving(@study.frames.map(frame => @camera.show(frame.pose.origin)), turned)
}

fn Stage.waves(self) -> Html {
  // Beyond the upper limit, the pieces would be only a pixel or two wide.
  pieces = (@view.width() / @study.sea.sample_spacing()).to_int_clamped(48, 320)
  path = @reel.morphing(@study.frames.size, index => {
    surface = @study.sea.surface(@view.left, @view.right, pieces, @study.frames[index].time)
    @filled_below(List.filled_by(surface.heights.size, at => surface.sample(at)))
  })

  "<g id='waves'>{path}</g>\n"
}

// Another stretch of the same sea, `distance` times as far from the camera as the ship is.
fn Stage.distant_waves(self, distance: F64) -> Html {
  pieces = 80
  horizon = 0.55 * @study.sea.swell.height + 0.1 * @study.scene.ship.hull.beam
  @reel.morphing(@reel.seconds * distant_keys_per_second + 1, key => {
    time = F64(key) / F64(distant_keys_per_second)
    @filled_below(List.filled_by(pieces + 1, at => {
      x = @view.left + @view.width() * F64(at) / F64(pieces)
      height = @study.sea.height((x + 1000.0) * distance, time)
      point(x, horizon + (height - horizon) / distance)
    }))
  })
}

// Closes a line of waves around the water that's under it, with the corners out of sight.
fn Stage.filled_below(self, take surface: List<Point>) -> List<Point> {
  margin = @view.width() / 20.0
  floor = @view.bottom - @view.height()
  surface.push(point(@view.right + margin, surface[surface.size - 1].y))
  surface.push(point(@view.right + margin, floor))
  surface.push(point(@view.left - margin, floor))
  surface.map(at => @camera.show(at).map(unit => unit.round()))
}
