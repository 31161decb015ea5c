// Draws the voyage as a looping SVG: a wide shot of the whole ship, and a close-up that follows
// her.
import markup
import ./animation { Reel }
import ./artwork
import ./captions
import ./geometry { Bounds, Point, Pose, Side, point }
import ./hull { Hull }
import ./rest { is_capsized }
import ./study { Study }
import ./svg { Camera, short }
import ./wreck { Wreck }

const scenery: Html = embed "scenery.svg"

const shot_height = 650.0
const wide_width = 680.0
const close_width = svg.width - wide_width

// The close-up is this many times as wide as the hull is from corner to corner.
const close_span = 1.55

// Across one shot, more pieces of the sea than this would each be only a pixel or two wide.
const most_wave_pieces = 320

// The straight pieces of the sea may cut a wave's corner by this many of the close-up's pixels.
const close_wave_error = 0.8

// The distant waves are only scenery, so they get few keyframes.
const distant_keys_per_second = 4

// The tallest mast gains under a thousandth of a degree on each frame's turn. With fewer decimal
// places than this, it would be seen to falter.
const wreck_angle_places = 4

// What the parts of the drawing share. `view` is what the wide shot takes in, in metres.
type Stage { study: read Study, reel: Reel, camera: Camera, view: Bounds }

fn Stage.new(study: Study) -> Stage {
  Stage {
    study,
    reel: Reel { seconds: study.scene.seconds },
    camera: artwork.units(study.scene.ship.hull),
    view: wide_view(study),
  }
}

pub fn draw(study: Study) -> Text {
  stage = Stage(study)
  body: Html = """
    {scenery}<defs>{stage.waves()}{stage.world()}</defs>
    <clipPath id="shots"><rect width="{svg.width}" height="{shot_height}"/></clipPath>
    <rect width="{svg.width}" height="{shot_height}" fill="url(#sky)"/>
    <use href="#clouds" clip-path="url(#shots)"/>
    {stage.wide_shot()}{stage.close_up()}
    <path d="M{wide_width} 0V{shot_height}" stroke="#0b131d" stroke-width="4"/>
    {captions.flags(study, stage.reel, wide_width + close_width / 2.0)}
    {captions.strip(study, stage.reel, shot_height)}
    """
  svg.document(study.scene.ship.name, body)
}

// Returns what the close-up takes in, in metres, around a ship that's at this pose.
fn close_view(hull: Hull, pose: Pose) -> Bounds {
  width = close_span * hull.beam.hypot(hull.deck.height)
  center = pose.place(point(0.0, hull.deck.height / 2.0)) + point(0.0, 0.12 * width)
  Bounds.around(center, width, width * shot_height / close_width)
}

// Returns a view that has the whole ship and the whole close-up in it, in every frame. It has a
// fallen mast too, whenever an end of that is out of the water.
fn wide_view(study: Study) -> Bounds {
  ship = study.scene.ship
  var seen = List<Point>()
  for run in study.frames.chunks_by(frame => frame.fallen.size) {
    extremes = artwork.extremes(ship.without(run[0].fallen))
    for frame in run {
      seen.append(Bounds.of(frame.pose.place_all(extremes)).corners())
      seen.append(close_view(ship.hull, frame.pose).corners())
    }
  }

  for wreck in study.wrecks {
    for index, pose in wreck.poses {
      time = study.frames[wreck.first_frame + index].time
      ends = pose.place_all([point(0.0, 0.0), point(0.0, ship.masts[wreck.mast].height)])
      if ends.any(end => end.y >= study.sea.height(end.x, time)) { seen.append(ends) }
    }
  }

  bounds = Bounds.of(seen)
  height = 1.14 * max(bounds.height(), bounds.width() * shot_height / wide_width)
  Bounds.around(bounds.middle(), height * wide_width / shot_height, height)
}

// Shows a view of the content in one panel. A nested <svg> would be simpler, but has a clock of its
// own, which falls out of step when the film is paused or wound on.
fn Stage.panel(self, left: F64, width: F64, view: Bounds, content: Html) -> Html {
  corner = @camera.show(point(view.left, view.top))
  zoom = width / (view.width() * @camera.scale)
  """
    <clipPath id="panel-{left}"><rect x="{left}" width="{width}" height="{shot_height}"/></clipPath>
    <g clip-path="url(#panel-{left})"><g transform="translate({left}) scale({zoom}) translate({short(-corner.x)} {short(-corner.y)})">{content}</g></g>

    """
}

fn Stage.wide_shot(self) -> Html { @panel(0.0, wide_width, @view, "<use href='#world'/>") }

fn Stage.close_up(self) -> Html {
  views = @study.frames.map(frame => close_view(@study.scene.ship.hull, frame.pose))
  pan = views.map(view => @camera.show(views[0].middle() - view.middle()))
  shot = @reel.moving(pan, "<use href='#world'/>{@centers()}")
  @panel(wide_width, close_width, views[0], shot)
}

// The sea is drawn behind the ship, and again thinly in front, so that her wet part shows through.
fn Stage.world(self) -> Html {
  crest = short(-@study.sea.swell.height / 2.0 * @camera.scale)
  deep = short(-@view.bottom * @camera.scale)
  """
    <linearGradient id="deep" gradientUnits="userSpaceOnUse" x2="0" y1="{crest}" y2="{deep}">
    <stop offset="0" stop-color="#2f8088"/><stop offset="1" stop-color="#0a2438"/></linearGradient>
    <g id="world">
    <g fill="#6d8794">{@distant_waves(5.0)}</g><g fill="#476f7e">{@distant_waves(2.2)}</g>
    <use href="#waves" fill="url(#deep)"/>
    {@lost_crates()}{@study.wrecks.map(wreck => @wreck(wreck))}{@on_ship(@ship())}
    <use href="#waves" fill="url(#deep)" fill-opacity="0.55" stroke="#e3f4f1" stroke-width="2.5"/>
    {Side.all.map(side => @spray(side))}</g>
    """
}

// Marks where the weight and the buoyancy act.
fn Stage.centers(self) -> Html {
  weight = @study.frames.map(frame => @camera.show(frame.pose.place(frame.loading.center)))
  buoyancy = @study.frames.map(frame => @camera.show(frame.buoyancy else frame.pose.origin))
  is_afloat = @study.frames.map(frame => frame.buoyancy is not none)
  """
    <g stroke="#fff" stroke-width="1.5">
    {@reel.showing(is_afloat, @reel.moving(buoyancy, svg.dot(point(0.0, 0.0), 18.0, svg.buoyancy_color)))}
    {@reel.moving(weight, svg.dot(point(0.0, 0.0), 18.0, svg.weight_color))}</g>
    """
}

// Spray flies inboard from the surface above an edge of the deck, while that edge is under.
fn Stage.spray(self, side: Side) -> Html {
  path = @study.frames.map(frame => {
    edge = frame.pose.place(@study.scene.ship.hull.deck.edge(side))
    @camera.show(point(edge.x, @study.sea.height(edge.x, frame.time)))
  })

  drops: Html = "<use href='#spray' transform='scale({-side.sign} 1)'/>"
  is_breaking = @study.frames.map(frame => frame.awash.has(side) and not is_capsized(frame.pose))
  @reel.showing(is_breaking, @reel.moving(path, drops))
}

fn Stage.ship(self) -> Html {
  var drawing: Html = ""
  for index in 0..@study.scene.ship.masts.size { drawing.add(@standing_mast(index)) }
  drawing.add(artwork.ship(@study.scene.ship))
  for side in Side.all { drawing.add(@rail(side)) }
  for index in 0..@study.scene.cargo.items.size { drawing.add(@crate_on_deck(index)) }
  drawing
}

fn Stage.standing_mast(self, index: Size) -> Html {
  ship = @study.scene.ship
  stands = @study.frames.map(frame => not frame.fallen.has(index))
  @while_there(stands, artwork.mast(ship.masts[index], ship.hull.deck, @camera))
}

// Until its mast falls, a wreck waits unseen where it will first appear.
fn Stage.wreck(self, wreck: Wreck) -> Html {
  ship = @study.scene.ship
  poses = List.filled(wreck.first_frame, wreck.poses[0]) + wreck.poses
  has_fallen = @study.frames.map(frame => frame.fallen.has(wreck.mast))
  drawing = artwork.fallen_mast(ship.masts[wreck.mast], ship.hull.deck, @camera)
  @reel.showing(has_fallen, @posed(poses, drawing, wreck_angle_places))
}

// A broken rail hangs over the side.
fn Stage.rail(self, side: Side) -> Html {
  angles = @study.frames.map(frame => if frame.cargo.broken_rails.has(side) {
    -side.sign * 2.2
  } else {
    0.0
  })

  svg.placed(
    @camera.show(@study.scene.ship.hull.deck.edge(side)),
    @reel.turning(angles, artwork.rail()),
  )
}

fn Stage.crate_on_deck(self, index: Size) -> Html {
  crate = @study.scene.cargo.items[index].crate
  var x = crate.x, path = List<Point>()
  for frame in @study.frames {
    if frame.cargo.items[index].place is :on_deck(now, _) { x = now }
    path.push(@camera.show(crate.part_at(x, @study.scene.ship.hull.deck.height).center))
  }

  is_aboard = @study.frames.map(frame => frame.cargo.items[index].is_aboard())
  is_lashed = @study.frames.map(frame => frame.cargo.items[index].is_lashed())
  straps = @while_there(is_lashed, artwork.straps(crate, @camera))
  @reel.showing(is_aboard, @reel.moving(path, artwork.packing_case(crate, @camera, straps)))
}

// Shows something in just the frames that have it. If they all do, it needs no switch.
fn Stage.while_there(self, is_there: [Bool], drawing: Html) -> Html {
  if is_there.has(false) { @reel.showing(is_there, drawing) } else { drawing }
}

// Lost crates are drawn behind the ship, since they may drift back past her.
fn Stage.lost_crates(self) -> Html {
  var drawing: Html = ""
  for index, item in @study.scene.cargo.items {
    adrift = @study.frames.filter_map(frame => {
      :overboard(movement) = frame.cargo.items[index].place else return none
      movement.pose
    })

    first = adrift.first() else continue

    // Until it's lost, it waits unseen where it will first appear.
    poses = List.filled(@study.frames.size - adrift.size, first) + adrift
    is_lost = @study.frames.map(frame => not frame.cargo.items[index].is_aboard())
    drawing.add(@reel.showing(is_lost, @posed(poses, artwork.packing_case(item.crate, @camera))))
  }

  drawing
}

fn Stage.posed(self, poses: [Pose], drawing: Html, places: Size = 2) -> Html {
  turned = @reel.turning(poses.map(pose => pose.angle), drawing, places)
  @reel.moving(poses.map(pose => @camera.show(pose.origin)), turned)
}

// Makes a drawing in the hull's own coordinates ride with the ship.
fn Stage.on_ship(self, drawing: Html) -> Html {
  @posed(@study.frames.map(frame => frame.pose), drawing)
}

fn Stage.waves(self) -> Html {
  stations = @wave_stations()
  path = @reel.morphing(@study.frames.size, index => {
    @filled_below(stations.map(x => point(x, @study.sea.height(x, @study.frames[index].time))))
  })

  "<g id='waves'>{path}</g>\n"
}

// Returns each x at which the sea is drawn, from left to right. If the wide shot's stations are too
// far apart for the close-up, the stretch that it sees gets stations of its own.
fn Stage.wave_stations(self) -> List<F64> {
  hull = @study.scene.ship.hull
  pixel = close_view(hull, @study.at_rest).width() / close_width
  fine_enough = @study.sea.spacing_within(close_wave_error * pixel)
  wide = stations_across(@view, @study.sea.sample_spacing())
  if wide.size <= most_wave_pieces and wide[1] - wide[0] <= fine_enough { return wide }

  seen = Bounds.of(@study.frames.flat_map(frame => close_view(hull, frame.pose).corners()))
  close = stations_across(seen, min(@study.sea.sample_spacing(), fine_enough))
  wide.filter(x => x < seen.left) + close + wide.filter(x => x > seen.right)
}

fn stations_across(view: Bounds, spacing: F64) -> List<F64> {
  pieces = (view.width() / spacing).to_int_clamped(48, most_wave_pieces)
  step = view.width() / F64(pieces)
  List.filled_by(pieces + 1, at => view.left + F64(at) * step)
}

// Another stretch of the same sea, `distance` times as far from the camera as the ship is.
fn Stage.distant_waves(self, distance: F64) -> Html {
  pieces = 80
  @reel.morphing(@reel.seconds * distant_keys_per_second + 1, key => {
    time = F64(key) / F64(distant_keys_per_second)
    horizon = 0.55 * @study.sea.swell_height(time) + 0.1 * @study.scene.ship.hull.beam
    @filled_below(List.filled_by(pieces + 1, at => {
      x = @view.left + @view.width() * F64(at) / F64(pieces)
      height = @study.sea.height((x + 1000.0) * distance, time)
      point(x, horizon + (height - horizon) / distance)
    }))
  })
}

// Closes a line of waves around the water that's under it, with the corners out of sight.
fn Stage.filled_below(self, take surface: List<Point>) -> List<Point> {
  margin = @view.width() / 20.0
  floor = @view.bottom - @view.height()
  surface.push(point(@view.right + margin, surface[surface.size - 1].y))
  surface.push(point(@view.right + margin, floor))
  surface.push(point(@view.left - margin, floor))
  surface.map(at => @camera.show(at).map(unit => unit.round()))
}
