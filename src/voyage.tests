import ./geometry { point }
import ./samples
import ./scene { Scene }
import ./sea { Swell }

fn barge_with(crates: [Str]) -> Scene {
  Scene.read("""
    \{
      "hull": \{"outline": "M 0 0 H 10 V 6 H 0 Z", "beam": 10, "length": 20, "tonnes": 410},
      "crates": [{crates.join(", ")}],
      "swell": \{"height": 3, "period": 6}
    }
    """)
}

fn setting_of(scene: Scene) -> Setting {
  Setting {
    hull: scene.ship.hull,
    fixed: scene.ship.fixed_parts(),
    roll_damping: scene.roll_damping,
    sea: Sea(scene.swell),
  }
}

// Lets her go on her beam ends, so that all her loose crates fall off in the first step.
fn poses_after_a_knockdown(scene: Scene) -> List<Pose> {
  start = Pose { origin: point(0.0, 0.0), angle: 1.6 }
  sail(setting_of(scene), start, scene.cargo, 10).map(frame => frame.pose)
}

test "from the step in which crates are lost, she moves exactly as if she'd never had them" {
  engine = `{"name": "engine", "tonnes": 9, "x": -2, "lashed": true}`
  lead = `{"name": "lead", "tonnes": 60, "x": 3, "size": 2}`
  tea = `{"name": "tea", "tonnes": 0.1, "x": -4}`
  expect poses_after_a_knockdown(barge_with([engine, lead, tea]))
    == poses_after_a_knockdown(barge_with([engine]))
  expect poses_after_a_knockdown(barge_with([engine])) != poses_after_a_knockdown(barge_with([]))
}

test "her response doesn't depend on where the crates had slid to when it was worked out" {
  scene = barge_with([`{"name": "lead", "tonnes": 60, "x": 0, "size": 2}`])
  heeled = Movement { pose: Pose { origin: point(0.0, 0.0), angle: 0.3 } }
  var shifted = copy scene.cargo
  for _ in 0..120 { shifted.step(heeled, Sea(scene.swell), 0.0) }
  expect shifted != scene.cargo and shifted.aboard_count() == 1
  expect setting_of(scene).dynamics(shifted) == setting_of(scene).dynamics(scene.cargo)
}

test "a frame has the ship as she is at its own time" {
  scene = barge_with([])
  setting = setting_of(scene)
  loading = scene.cargo.loading(setting.fixed)
  dynamics = setting.dynamics(scene.cargo)
  var ship = Movement { pose: rest.settle(setting.hull, loading) }, steps = 0
  for frame in sail(setting, ship.pose, scene.cargo, 10) {
    while F64(steps) * step_seconds < frame.time - 1e-9 {
      ship = dynamics.step(ship, loading, setting.sea, F64(steps) * step_seconds)
      steps += 1
    }

    expect frame.pose == ship.pose
  }
}

// Her swell is thirty times as long as she is wide.
const boat = `
  {
    "hull": {"outline": "M 0 0 H 4 V 1.2 L 3 2.2 H 1 L 0 1.2 Z", "beam": 4, "length": 12, "tonnes": 25},
    "weights": [{"name": "ballast", "tonnes": 25, "y": 0.4}],
    "swell": {"height": 6, "period": 9, "chop": 0.5},
    "seconds": 45
  }
  `

fn frames_of(scene: Scene) -> List<Frame> {
  setting = setting_of(scene)
  start = rest.starting_pose(setting.hull, scene.cargo.loading(setting.fixed))
  sail(setting, start, scene.cargo, scene.seconds)
}

fn has_a_dry_corner(hull: Hull, frame: Frame, sea: Sea) -> Bool {
  frame.pose.place_all(hull.outline).any(corner => corner.y > sea.height(corner.x, frame.time))
}

test "neither the sample ship nor a boat sinks inside a smooth wave" {
  set_time_limit(120s)
  (source, height) = each((samples.radio_ship, 10.0), (boat.bytes, 6.0))
  var scene = Scene.read(source)
  scene.swell = Swell { ..scene.swell, height, seed: each(1..=40) }
  sea = Sea(scene.swell)
  for frame in frames_of(scene) { expect has_a_dry_corner(scene.ship.hull, frame, sea) }
}
