import ./geometry { point }
import ./scene { Scene }

fn barge_with(crates: [Str]) -> Scene {
  Scene.read("""
    \{
      "hull": \{"outline": "M 0 0 H 10 V 6 H 0 Z", "beam": 10, "length": 20, "tonnes": 410},
      "crates": [{crates.join(", ")}],
      "swell": \{"height": 3, "period": 6}
    }
    """)
}

// Lets her go on her beam ends, so that all her loose crates fall off in the first step.
fn poses_after_a_knockdown(scene: Scene) -> List<Pose> {
  setting = Setting {
    hull: scene.ship.hull,
    fixed: scene.ship.fixed_parts(),
    roll_damping: scene.roll_damping,
    sea: Sea(scene.swell),
  }

  sail(setting, Pose { origin: point(0.0, 0.0), angle: 1.6 }, scene.cargo, 10)
    .map(frame => frame.pose)
}

test "from the step in which crates are lost, she moves exactly as if she'd never had them" {
  engine = `{"name": "engine", "tonnes": 9, "x": -2, "lashed": true}`
  lead = `{"name": "lead", "tonnes": 60, "x": 3, "size": 2}`
  tea = `{"name": "tea", "tonnes": 0.1, "x": -4}`
  expect poses_after_a_knockdown(barge_with([engine, lead, tea]))
    == poses_after_a_knockdown(barge_with([engine]))
  expect poses_after_a_knockdown(barge_with([engine])) != poses_after_a_knockdown(barge_with([]))
}
