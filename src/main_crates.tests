// What the command reports of crates as they slide, break loose and are secured.
import server/scenarios { run_command }
import ./main { expect_bad_scene, expect_report, with_scene }
import ./sketches {
  CrateSketch, CueSketch, HullSketch, MastSketch, Sketch, SwellSketch, WeightSketch, ballast,
  ballasted_barge, bare_barge, barge_with_lead, box, lead,
}

// She lists 9.5° to the right.
const lister = Sketch {
  ..bare_barge,
  name: "Lister",
  weights: [WeightSketch { ..ballast, x: 1.0 }],
  seconds: 10,
}

// Her crates are so light that they change nothing but the weight in this part of her report.
fn lister_as_stowed(tonnes: Str) -> Text {
  """
    Lister

    At rest
      Weight        {tonnes} t
      Displaces     {tonnes} t (within 0.01%)
      Draft         3.79 m
      Floats        listing 9.5° to the right
      Roll period   5.1 s

    Righting
      To the left   strongest at 45°, with an arm of 1.84 m; capsizes past 107°
      To the right  strongest at 49°, with an arm of 1.38 m; capsizes past 114°


    """
}

// A crate of one kilogram, which slides at any tilt.
fn loose(name: Str, x: F64) -> CrateSketch {
  CrateSketch { name, tonnes: 0.001, x, size: 1.0, slips_at: 0.0 }
}

fn lashed(name: Str, x: F64) -> CrateSketch { CrateSketch { ..loose(name, x), lashed: true } }

test "a crate that's lost is in the count, the list and the log" with scenarios {
  tea = CrateSketch { name: "tea", tonnes: 0.1, x: 0.0, lashed: true }
  sketch = Sketch { ..barge_with_lead, crates: [CrateSketch { ..lead, x: 4.0 }, tea] }
  with_scene(sketch.file(), () => {
    report = run_command("scene.json out").stdout
    expect report.contains("1 aboard, 1 overboard\n")
    expect report.contains(" tea: aboard, lashed\n") and report.contains(" lead: overboard\n")
    events = (report.cut_text("Log\n").1 else "").lines().map(line => "{line[16..]}")
    expect events == ["The right rail gives way", "Starts to slide: lead", "Overboard: lead"]
  })
}

test "two crates in a row go over where another has broken the rail" with scenarios {
  sketch = Sketch {
    ..lister,
    crates: [
      loose("tea", 1.0),
      CrateSketch { ..loose("valves", -1.0), slips_at: 15.0 },
      CrateSketch { ..loose("records", -2.0), tonnes: 0.002, slips_at: 5.0 },
    ],
    seconds: 20,
  }

  voyage = """
    In 20 s at sea, with seed 1
      Rolls         0.0° to the left and 9.5° to the right
      Heaves        0.00 m
      Crates        0 aboard, 3 overboard
                    records: overboard
                    valves: overboard
                    tea: overboard

    Log
         0.04 s     Starts to slide: records
         0.04 s     Starts to slide: valves
         0.04 s     Starts to slide: tea
         2.08 s     The right rail gives way
         2.25 s     Overboard: tea
         5.00 s     Overboard: valves
         5.42 s     Overboard: records

    """
  expect_report(sketch, lister_as_stowed(tonnes: "615.004") + voyage)
}

test "a crate stops against a lashed one, though the crate between them was lost" with scenarios {
  sketch = Sketch {
    ..lister,
    hull: HullSketch { ..box, tonnes: 210 },
    masts: [MastSketch { height: 60.0, tonnes: 60 }],
    weights: [WeightSketch { ..ballast, tonnes: 600, x: 1.0, y: 0.0 }],
    crates: [
      lashed("valves", -3.0),
      loose("records", 0.0),
      CrateSketch { ..lashed("tea", 3.0), slips_at: 15.0 },
    ],
    seconds: 70,
    cues: [
      CueSketch { at: 20.0, mast: 1, falls: "right" },
      CueSketch { at: 60.0, lashing: "valves" },
    ],
  }

  report = """
    Lister

    At rest
      Weight        870.003 t
      Displaces     870.003 t (within 0.01%)
      Draft         6.10 m
      Floats        capsized, 153.2° to the right
      Roll period   none

    Righting
      To the left   strongest at 28°, with an arm of 1.05 m; capsizes past 83°
      To the right  nothing rights her

    In 70 s at sea, with seed 1
      Rolls         19.8° to the left and 150.9° to the right
      Heaves        3.46 m
      Crates        2 aboard, 1 overboard
                    valves: aboard
                    records: overboard
                    tea: aboard, lashed

    Log
         0.04 s     Starts to slide: records
         3.67 s     Water comes over the right side, for 19.13 s
        13.21 s     Overboard: records
        13.21 s     She capsizes
        18.00 s     Water comes over the left side, for 2.75 s
        20.00 s     Mast 1 falls to the right
        23.83 s     Water comes over the left side, for 0.71 s
        25.13 s     Water comes over the right side, for 1.67 s
        29.88 s     Water comes over the right side, for 0.63 s
        60.00 s     The lashing parts: valves
        60.04 s     Starts to slide: valves

    """
  expect_report(sketch, report)
  expect sketch.study().last_frame().cargo.items[0].place == :on_deck(2.0, 0.0)
}

test "a crate goes over once its lashing parts, and another stays lashed" with scenarios {
  sketch = Sketch {
    ..lister,
    crates: [lashed("tea", 0.0), lashed("records", -2.0)],
    cues: [CueSketch { at: 3.0, lashing: "tea" }],
  }

  voyage = """
    In 10 s at sea, with seed 1
      Rolls         0.0° to the left and 9.5° to the right
      Heaves        0.00 m
      Crates        1 aboard, 1 overboard
                    records: aboard, lashed
                    tea: overboard

    Log
         3.00 s     The lashing parts: tea
         3.04 s     Starts to slide: tea
         5.38 s     The right rail gives way
         5.50 s     Overboard: tea

    """
  expect_report(sketch, lister_as_stowed(tonnes: "615.002") + voyage)
}

test "a lashed crate holds back a loose one until its lashing parts" with scenarios {
  sketch = Sketch {
    ..lister,
    crates: [lashed("tea", 1.0), loose("valves", -2.0)],
    cues: [CueSketch { at: 5.0, lashing: "tea" }],
  }

  voyage = """
    In 10 s at sea, with seed 1
      Rolls         0.0° to the left and 9.5° to the right
      Heaves        0.00 m
      Crates        0 aboard, 2 overboard
                    valves: overboard
                    tea: overboard

    Log
         0.04 s     Starts to slide: valves
         5.00 s     The lashing parts: tea
         5.04 s     Starts to slide: tea
         7.08 s     The right rail gives way
         7.25 s     Overboard: tea
         7.50 s     Overboard: valves

    """
  expect_report(sketch, lister_as_stowed(tonnes: "615.002") + voyage)
}

test "a nearly full ship doesn't jump as a heavy crate's lashing parts" with scenarios {
  sketch = Sketch {
    ..bare_barge,
    name: "Laden",
    hull: HullSketch { ..box, tonnes: 900 },
    crates: [CrateSketch { name: "generator", tonnes: 300, x: 2.0, size: 3.0, lashed: true }],
    seconds: 31,
    cues: [CueSketch { at: 30.75, lashing: "generator" }],
  }

  longer = Sketch { ..sketch, seconds: 45 }.study()
  heights = longer.frames.map(frame => frame.pose.place(longer.scene.ship.hull.center()).y)
  for index in 30 * 24..heights.size { expect heights[index] - heights[index - 1] < 0.1 }

  report = """
    Laden

    At rest
      Weight        1200.000 t
      Displaces     1200.000 t (within 0.01%)
      Draft         8.15 m
      Floats        capsized, 159.4° to the right
      Roll period   none

    Righting
      To the left   strongest at 2°, with an arm of 0.51 m; capsizes past 27°
      To the right  nothing rights her

    In 31 s at sea, with seed 1
      Rolls         0.0° to the left and 204.8° to the right
      Heaves        1.84 m
      Crates        0 aboard, 1 overboard
                    generator: overboard

    Log
         0.50 s     Water comes over the right side, until the film ends
         3.46 s     She capsizes
         4.04 s     Water comes over the left side, until the film ends
        30.75 s     The lashing parts: generator
        30.79 s     Overboard: generator

    """
  expect_report(sketch, report)
}

test "a crate that's secured just short of the rail doesn't break it" with scenarios {
  sketch = Sketch {
    ..lister,
    crates: [loose("tea", 0.0)],
    cues: [CueSketch { at: 2.3, secure: "tea" }],
  }

  voyage = """
    In 10 s at sea, with seed 1
      Rolls         0.0° to the left and 9.5° to the right
      Heaves        0.00 m
      Crates        1 aboard, 0 overboard
                    tea: aboard, lashed

    Log
         0.04 s     Starts to slide: tea
         2.29 s     Lashed down: tea

    """
  expect_report(sketch, lister_as_stowed(tonnes: "615.001") + voyage)
}

test "a secured crate stops the one behind it, and the one ahead goes over" with scenarios {
  sketch = Sketch {
    ..lister,
    crates: [loose("valves", -4.0), loose("records", -2.0), loose("tea", 0.0)],
    cues: [CueSketch { at: 1.0, secure: "records" }],
  }

  voyage = """
    In 10 s at sea, with seed 1
      Rolls         0.0° to the left and 9.5° to the right
      Heaves        0.00 m
      Crates        2 aboard, 1 overboard
                    valves: aboard
                    records: aboard, lashed
                    tea: overboard

    Log
         0.04 s     Starts to slide: valves
         0.04 s     Starts to slide: records
         0.04 s     Starts to slide: tea
         1.00 s     Lashed down: records
         2.38 s     The right rail gives way
         2.50 s     Overboard: tea

    """
  expect_report(sketch, lister_as_stowed(tonnes: "615.003") + voyage)
}

test "a crate breaks loose and is caught, with its cues listed the other way round" with scenarios {
  sketch = Sketch {
    ..lister,
    crates: [lashed("tea", 0.0)],
    cues: [CueSketch { at: 4.0, secure: "tea" }, CueSketch { at: 3.0, lashing: "tea" }],
  }

  voyage = """
    In 10 s at sea, with seed 1
      Rolls         0.0° to the left and 9.5° to the right
      Heaves        0.00 m
      Crates        1 aboard, 0 overboard
                    tea: aboard, lashed

    Log
         3.00 s     The lashing parts: tea
         3.04 s     Starts to slide: tea
         4.00 s     Lashed down: tea

    """
  expect_report(sketch, lister_as_stowed(tonnes: "615.001") + voyage)
}

test "a crate is caught in its last frame aboard, and a frame later it's too late" with scenarios {
  in_time = """
    In 10 s at sea, with seed 1
      Rolls         0.0° to the left and 9.5° to the right
      Heaves        0.00 m
      Crates        1 aboard, 0 overboard
                    tea: aboard, lashed

    Log
         0.04 s     Starts to slide: tea
         2.38 s     The right rail gives way
         2.46 s     Lashed down: tea

    """
  too_late = """
    In 10 s at sea, with seed 1
      Rolls         0.0° to the left and 9.5° to the right
      Heaves        0.00 m
      Crates        0 aboard, 1 overboard
                    tea: overboard

    Log
         0.04 s     Starts to slide: tea
         2.38 s     The right rail gives way
         2.50 s     Too late to lash down: tea
         2.50 s     Overboard: tea

    """
  (at, voyage) = each((2.46, in_time), (2.5, too_late))
  sketch = Sketch { ..lister, crates: [loose("tea", 0.0)], cues: [CueSketch { at, secure: "tea" }] }
  expect_report(sketch, lister_as_stowed(tonnes: "615.001") + voyage)
}

test "a crate can't be secured while it's lashed, or twice, or be freed again" with scenarios {
  (crate, cues, reason) = each(
    (
      lashed("tea", 0.0),
      [CueSketch { at: 3.0, lashing: "tea" }, CueSketch { at: 3.01, secure: "tea" }],
      `at 3.01 s: the crate "tea" is still lashed: no cue parts its lashing in an earlier frame`,
    ),
    (
      loose("tea", 0.0),
      [CueSketch { at: 1.0, secure: "tea" }, CueSketch { at: 2.0, secure: "tea" }],
      "at 2 s: cues[0] secures the same crate",
    ),
    (
      loose("tea", 0.0),
      [CueSketch { at: 1.0, secure: "tea" }, CueSketch { at: 5.0, lashing: "tea" }],
      `at 5 s: the crate "tea" wasn't stowed lashed, and no cue can part the straps that secure it`,
    ),
  )
  expect_bad_scene(Sketch { ..lister, crates: [crate], cues: cues[..] }, "\"cues[1]\", {reason}")
}

const barge_in_a_storm = Sketch {
  ..ballasted_barge,
  masts: [MastSketch { height: 20.0, tonnes: 10 }],
  swell: SwellSketch { height: 5.0, period: 8.0, seed: 7 },
  seconds: 30,
}

test "a crate that's secured in the first frame never slides" with scenarios {
  sketch = Sketch {
    ..barge_in_a_storm,
    crates: [CrateSketch { name: "generator", tonnes: 6, x: 2.0 }],
    cues: [CueSketch { at: 0.0, secure: "generator" }],
  }

  report = """
    Barge

    At rest
      Weight        631.000 t
      Displaces     631.000 t (within 0.01%)
      Draft         3.14 m
      Floats        listing 0.7° to the right
      Roll period   6.3 s

    Righting
      To the left   strongest at 45°, with an arm of 1.40 m; capsizes past 102°
      To the right  strongest at 45°, with an arm of 1.38 m; capsizes past 103°

    In 30 s at sea, with seed 7
      Rolls         35.7° to the left and 42.9° to the right
      Heaves        6.38 m
      Crates        1 aboard, 0 overboard
                    generator: aboard, lashed

    Log
         0.00 s     Lashed down: generator
         9.29 s     Water comes over the left side, for 0.71 s
        26.04 s     Water comes over the left side, for 0.88 s
        28.83 s     Water comes over the right side, until the film ends

    """
  expect_report(sketch, report)
}

test "a crate that has slid about in a storm is secured" with scenarios {
  sketch = Sketch {
    ..barge_in_a_storm,
    crates: [CrateSketch { ..loose("records", 0.0), slips_at: 12.0 }],
    cues: [CueSketch { at: 20.0, secure: "records" }],
  }

  report = """
    Barge

    At rest
      Weight        625.001 t
      Displaces     625.001 t (within 0.01%)
      Draft         3.05 m
      Floats        upright
      Roll period   6.2 s

    Righting
      To the left   strongest at 45°, with an arm of 1.43 m; capsizes past 104°
      To the right  strongest at 45°, with an arm of 1.43 m; capsizes past 104°

    In 30 s at sea, with seed 7
      Rolls         35.8° to the left and 41.8° to the right
      Heaves        6.40 m
      Crates        1 aboard, 0 overboard
                    records: aboard, lashed

    Log
         6.08 s     Starts to slide: records
         9.25 s     Water comes over the left side, for 0.75 s
        20.00 s     Lashed down: records
        26.04 s     Water comes over the left side, for 0.83 s
        28.88 s     Water comes over the right side, for 1.00 s

    """
  expect_report(sketch, report)
}
