import ./geometry { point }
import ./mass { Loading }

const sample = `
  {
    "name": "Barge",
    "hull": {"outline": "M 0 0 H 10 V 6 H 0 Z", "beam": 10, "length": 20, "tonnes": 300},
    "masts": [{"height": 20, "tonnes": 50, "x": 2}],
    "weights": [{"name": "ballast", "tonnes": 150, "x": -1, "y": 1}],
    "crates": [{"name": "a", "tonnes": 1, "x": -3}, {"name": "b", "tonnes": 2, "x": 4, "lashed": true}],
    "swell": {"height": 3, "period": 8, "from": "right"}
  }
  `

test "the hull, the mast and the weights all count toward the center of gravity" {
  loading = Loading.of(Scene.read(sample).ship.fixed_parts())
  expect loading.kilograms == 500_000
  expect (loading.center - point(-50.0, 900.0 + 800.0 + 150.0).scale(1.0 / 500.0)).length() < 1e-9
}

test "a box, a rod and a block each have the textbook's inertia" {
  parts = Scene.read(sample).ship.fixed_parts()
  for index, squares in [10.0 * 10.0 + 6.0 * 6.0, 1.0 + 1.0, 20.0 * 20.0] {
    expect parts[index].spread.is_near(squares / 12.0, 1e-9)
  }
}

test "a mistake in a scene is named" {
  (good, bad, message) = each(
    (`"beam": 10`, `"beam": 0`, `"hull.beam": must be from 1 to 100 metres`),
    (`, "length": 20`, "", `"hull.length": is needed`),
    (`300`, `-3`, `"hull.tonnes": must be more than 0 and at most 1000000`),
    (`V 6`, `V`, `"hull.outline": expected a number, at character 14`),
    (`V 6 H 0`, `L 0 6 H 10`, `"hull.outline": the outline crosses or touches itself`),
    (`"x": 2`, `"x": 5.5`, `the mast at x = 5.5 isn't on the deck`),
    (`"masts"`, `"mast"`, `line 4: mast isn't allowed here. Did you mean masts?`),
    (`"x": 4`, `"x": 4.5`, `the crate "b" isn't all on the deck, which runs from x = -5 to 5`),
    (`"x": 4`, `"x": -2`, `the crates "a" and "b" overlap`),
    (
      `"period": 8`,
      `"period": 3`,
      `"swell.height": at this period, waves over 2.00 metres would break`,
    ),
    (`Barge`, `Bar\nge`, `"name": must be one line of text`),
  )
  _ = Scene.read(sample.replace(good, bad)) catch e {
    expect e.message == message
    return
  }

  panic("the scene was accepted")
}
