import ./geometry { point }
import ./mass { Loading }
import ./sketches { CrateSketch, HullSketch, MastSketch, Sketch, SwellSketch, WeightSketch, box }

const mast = MastSketch { height: 20.0, tonnes: 50, x: 2.0 }
const loose = CrateSketch { name: "a", tonnes: 1, x: -3.0 }
const lashed = CrateSketch { name: "b", tonnes: 2, x: 4.0, lashed: true }

const sample = Sketch {
  name: "Barge",
  hull: HullSketch { ..box, tonnes: 300 },
  masts: [mast],
  weights: [WeightSketch { name: "ballast", tonnes: 150, x: -1.0, y: 1.0 }],
  crates: [loose, lashed],
  swell: SwellSketch { height: 3.0, period: 8.0, from: "right" },
}

test "the hull, the mast and the weights all count toward the center of gravity" {
  loading = Loading.of(sample.scene().ship.fixed_parts())
  expect loading.kilograms == 500_000
  expect (loading.center - point(-50.0, 900.0 + 800.0 + 150.0).scale(1.0 / 500.0)).length() < 1e-9
}

test "a box, a rod and a block each have the textbook's inertia" {
  parts = sample.scene().ship.fixed_parts()
  for index, squares in [10.0 * 10.0 + 6.0 * 6.0, 1.0 + 1.0, 20.0 * 20.0] {
    expect parts[index].spread.is_near(squares / 12.0, 1e-9)
  }
}

test "only the hull and the swell are required" {
  scene = Scene.read(`
    {
      "hull": {"outline": "M 0 0 H 4 L 2 3", "beam": 4, "length": 9, "tonnes": 20},
      "swell": {"height": 1, "period": 8}
    }
    `)
  expect scene.ship.name == "The ship" and scene.seconds == 40 and scene.cues == []
  expect scene.ship.fixed_parts().size == 1 and scene.cargo.items == []
}

fn refusal(file: Str) -> Text {
  _ = Scene.read(file) catch e { return e.message }
  panic("the scene was accepted")
}

test "a field that's missing or misspelled is named" {
  expect refusal(`{"hull": {"outline": "M 0 0 H 4 L 2 3", "beam": 4, "tonnes": 20}}`)
    == `"hull.length": is needed`

  misspelled = """
    \{
      "name": "Barge",
      "hull": \{"outline": "M 0 0 H 4 L 2 3", "beam": 4, "length": 9, "tonnes": 20},
      "mast": [\{"height": 20, "tonnes": 1}],
      "swell": \{"height": 1, "period": 8}
    }
    """
  expect refusal(misspelled) == "line 4: mast isn't allowed here. Did you mean masts?"
}

test "a mistake in the hull is named" {
  (hull, message) = each(
    (HullSketch { ..box, beam: 0.0 }, `"hull.beam": must be from 1 to 100 metres`),
    (HullSketch { ..box, tonnes: -3 }, `"hull.tonnes": must be more than 0 and at most 1000000`),
    (
      HullSketch { ..box, outline: "M 0 0 H 10 V H 0 Z" },
      `"hull.outline": expected a number, at character 14`,
    ),
    (
      HullSketch { ..box, outline: "M 0 0 H 10 L 0 6 H 10 Z" },
      `"hull.outline": the outline crosses or touches itself`,
    ),
  )
  expect refusal(Sketch { ..sample, hull }.file()) == message
}

test "a mistake in the rest of a scene is named" {
  (sketch, message) = each(
    (
      Sketch { ..sample, masts: [MastSketch { ..mast, x: 5.5 }] },
      `the mast at x = 5.5 isn't on the deck`,
    ),
    (
      Sketch { ..sample, crates: [loose, CrateSketch { ..lashed, x: 4.5 }] },
      `the crate "b" isn't all on the deck, which runs from x = -5 to 5`,
    ),
    (
      Sketch { ..sample, crates: [loose, CrateSketch { ..lashed, x: -2.0 }] },
      `the crates "a" and "b" overlap`,
    ),
    (
      Sketch { ..sample, swell: SwellSketch { ..sample.swell, period: 3.0 } },
      `"swell.height": at this period, waves over 2.00 metres would break`,
    ),
    (Sketch { ..sample, name: "Bar\nge" }, `"name": must be one line of text`),
  )
  expect refusal(sketch.file()) == message
}
