// What the command makes of a hull's outline.
import server/scenarios { run_command }
import ./main { expect_bad_scene, expect_refusal, expect_report, with_scene }
import ./samples { pontoon }
import ./sketches {
  CrateSketch, HullSketch, Sketch, WeightSketch, ballast, ballasted_barge, bare_barge, box,
  waves_of,
}

fn barge_drawn_as(outline: Str) -> Sketch {
  Sketch { ..ballasted_barge, hull: HullSketch { ..box, outline }, seconds: 2 }
}

const report_of_the_box = """
  Barge

  At rest
    Weight        615.000 t
    Displaces     615.000 t (within 0.01%)
    Draft         3.00 m
    Floats        upright
    Roll period   5.2 s

  Righting
    To the left   strongest at 47°, with an arm of 1.61 m; capsizes past 110°
    To the right  strongest at 47°, with an arm of 1.61 m; capsizes past 110°

  In 2 s at sea, with seed 1
    Rolls         0.0° to the left and 0.0° to the right
    Heaves        0.00 m
    Crates        0 aboard, 0 overboard

  """

test "a path may end in a move, as some editors write it" with scenarios {
  outline = each("M 0 0 H 10 V 6 H 0 Z M 0 0", "m 0,0 h 10 v 6 h -10 m 30,-20 ")
  expect_report(barge_drawn_as(outline), report_of_the_box)
}

test "a second shape is refused" with scenarios {
  reason = `"hull.outline": a hull has only one outline, at character 22`
  expect_bad_scene(barge_drawn_as("M 0 0 H 10 V 6 H 0 Z M 2 2 H 3 V 3 Z"), reason)
}

test "a deck that slopes gently away at either end is refused" with scenarios {
  outline = each("M 0 0 Q 5 -0.4 10 0 V 6 H 0 Z", "M 0 0 H 9 L 10 0.25 V 6 H 0 Z")
  reason = `"hull.outline": the top slopes away from the deck at less than 15°, `
    + "so draw the deck level"
  expect_bad_scene(barge_drawn_as(outline), reason)
}

test "steeper shoulders are accepted, and so is a camber that's leveled away" with scenarios {
  with_shoulders = """
    Barge

    At rest
      Weight        615.000 t
      Displaces     615.000 t (within 0.01%)
      Draft         3.00 m
      Floats        upright
      Roll period   5.2 s

    Righting
      To the left   strongest at 47°, with an arm of 1.59 m; capsizes past 110°
      To the right  strongest at 47°, with an arm of 1.59 m; capsizes past 110°

    In 2 s at sea, with seed 1
      Rolls         0.0° to the left and 0.0° to the right
      Heaves        0.00 m
      Crates        0 aboard, 0 overboard

    """
  (outline, report) = each(
    ("M 0 0.3 L 1 0 H 9 L 10 0.3 V 6 H 0 Z", with_shoulders),
    ("M 0 0 Q 5 -0.2 10 0 V 5.9 H 0 Z", report_of_the_box),
  )
  expect_report(barge_drawn_as(outline), report)
}

test "a thin, overhanging deck doesn't float a ship that's too heavy" with scenarios {
  message = "Pontoon is too heavy to float: she weighs 1300.000 t, "
    + "and her whole hull displaces only 1238.200 t"
  expect_refusal(
    Sketch { ..pontoon, hull: HullSketch { ..pontoon.hull, tonnes: 1300 } },
    1,
    message,
  )
}

test "a ship with a thin, overhanging deck floats as she was drawn" with scenarios {
  sketch = Sketch {
    ..pontoon,
    hull: HullSketch { ..pontoon.hull, tonnes: 615 },
    weights: [ballast],
  }

  report = """
    Pontoon

    At rest
      Weight        820.000 t
      Displaces     820.000 t (within 0.01%)
      Draft         4.00 m
      Floats        upright
      Roll period   7.5 s

    Righting
      To the left   strongest at 48°, with an arm of 1.09 m; capsizes past 112°
      To the right  strongest at 48°, with an arm of 1.09 m; capsizes past 112°

    In 2 s at sea, with seed 1
      Rolls         0.0° to the left and 0.0° to the right
      Heaves        0.00 m
      Crates        0 aboard, 0 overboard

    """
  expect_report(sketch, report)
}

const has_a_ledge = `"hull.outline": a ledge beside the top could be the real deck, `
  + "so draw a hatch or deckhouse as a weight"

test "a hatch that would hide water coming over the side is refused" with scenarios {
  flush = Sketch {
    hull: HullSketch { ..box, tonnes: 560 },
    weights: [WeightSketch { ..ballast, tonnes: 300 }],
    swell: waves_of(4.0),
  }

  with_scene(flush.file(), () => {
    expect run_command("scene.json out").stdout.count("Water comes over") == 4
  })

  hull = HullSketch { ..flush.hull, outline: "M3 -.2H7V0H10V6H0V0H3Z" }
  expect_bad_scene(Sketch { ..flush, hull }, has_a_ledge)
}

test "a ledge of 6% of the beam is refused, and narrower or lower ones aren't" with scenarios {
  expect_bad_scene(barge_drawn_as("M0 -.2H9.4V0H10V6H0Z"), has_a_ledge)

  report = """
    Barge

    At rest
      Weight        615.000 t
      Displaces     615.000 t (within 0.01%)
      Draft         3.25 m
      Floats        upright
      Roll period   8.5 s

    Righting
      To the left   strongest at 53°, with an arm of 1.17 m; capsizes past 120°
      To the right  strongest at 53°, with an arm of 1.17 m; capsizes past 120°

    In 2 s at sea, with seed 1
      Rolls         0.0° to the left and 0.0° to the right
      Heaves        0.00 m
      Crates        0 aboard, 0 overboard

    """
  expect_report(barge_drawn_as("M1.4 -.2H8.6V0H9V4H10V6H0V4H1V0H1.4Z"), report)
}

test "a ledge is reported ahead of a crate off the deck, and of too much weight" with scenarios {
  sketch = Sketch {
    ..bare_barge,
    hull: HullSketch { ..box, outline: "M0 0H9V1H10V6H0Z", tonnes: 9000 },
    crates: [CrateSketch { name: "tea", tonnes: 1, x: 9.0 }],
  }

  expect_bad_scene(sketch, has_a_ledge)
}
