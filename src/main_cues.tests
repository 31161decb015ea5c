// What the command reports of a list of cues, and of the directed storm.
import server/scenarios
import ./main { expect_bad_scene, expect_report }
import ./samples { directed_storm }
import ./sketches {
  CrateSketch, CueSketch, HullSketch, MastSketch, Sketch, SwellSketch, WeightSketch, ballast,
  ballasted_barge, box,
}

const tea = CrateSketch { name: "tea", tonnes: 0.001, x: 0.0, size: 1.0, slips_at: 15.0 }

test "cues are logged by frame, and within a frame in the scene's order" with scenarios {
  sketch = Sketch {
    ..ballasted_barge,
    masts: [
      MastSketch { height: 12.0, tonnes: 0.001, x: -2.0 },
      MastSketch { height: 20.0, tonnes: 0.001, x: 2.0 },
    ],
    crates: [
      CrateSketch { ..tea, lashed: true },
      CrateSketch { ..tea, name: "records", x: -3.5, lashed: true },
    ],
    seconds: 4,
    cues: [
      CueSketch { at: 2.01, mast: 2, falls: "left" },
      CueSketch { at: 2.0, lashing: "tea" },
      CueSketch { at: 1.0625, swell: 0.0, over: 8.0 },
      CueSketch { at: 0.0, mast: 1, falls: "right" },
    ],
  }

  report = """
    Barge

    At rest
      Weight        615.004 t
      Displaces     615.004 t (within 0.01%)
      Draft         3.00 m
      Floats        upright
      Roll period   5.2 s

    Righting
      To the left   strongest at 47°, with an arm of 1.61 m; capsizes past 110°
      To the right  strongest at 47°, with an arm of 1.61 m; capsizes past 110°

    In 4 s at sea, with seed 1
      Rolls         0.0° to the left and 0.0° to the right
      Heaves        0.00 m
      Crates        2 aboard, 0 overboard
                    records: aboard, lashed
                    tea: aboard

    Log
         0.00 s     Mast 1 falls to the right
         1.08 s     The swell heads for 0.00 m
         2.00 s     Mast 2 falls to the left
         2.00 s     The lashing parts: tea

    """
  expect_report(sketch, report)
}

test "cues in the last frames leave the rest of the report as it was" with scenarios {
  sketch = Sketch {
    ..ballasted_barge,
    masts: [MastSketch { height: 20.0, tonnes: 10 }],
    crates: [CrateSketch { name: "generator", tonnes: 6, x: 2.0, lashed: true }],
    swell: SwellSketch { height: 4.0, period: 8.0, seed: 7 },
    seconds: 24,
    cues: [
      CueSketch { at: 23.9, swell: 9.0, over: 20.0 },
      CueSketch { at: 23.95, mast: 1, falls: "right" },
    ],
  }

  report = """
    Barge

    At rest
      Weight        631.000 t
      Displaces     631.000 t (within 0.01%)
      Draft         3.14 m
      Floats        listing 0.7° to the right
      Roll period   6.3 s

    Righting
      To the left   strongest at 45°, with an arm of 1.40 m; capsizes past 102°
      To the right  strongest at 45°, with an arm of 1.38 m; capsizes past 103°

    In 24 s at sea, with seed 7
      Rolls         22.4° to the left and 29.7° to the right
      Heaves        5.04 m
      Crates        1 aboard, 0 overboard
                    generator: aboard, lashed

    Log
        23.92 s     The swell heads for 9.00 m
        23.96 s     Mast 1 falls to the right

    """
  expect_report(sketch, report)
}

test "big waves that are short beside a platform are logged, and don't move her" with scenarios {
  sketch = Sketch {
    name: "Platform",
    hull: HullSketch { ..box, beam: 100.0, length: 100.0, tonnes: 205_000 },
    weights: [WeightSketch { ..ballast, tonnes: 102_500, y: 10.0 }],
    swell: SwellSketch { height: 0.0, period: 2.0 },
    seconds: 12,
    cues: [CueSketch { at: 8.0, crest: 0.25 }, CueSketch { at: 4.0, crest: 0.44 }],
  }

  report = """
    Platform

    At rest
      Weight        307500.000 t
      Displaces     307500.000 t (within 0.01%)
      Draft         30.00 m
      Floats        upright
      Roll period   16.5 s

    Righting
      To the left   strongest at 47°, with an arm of 16.05 m; capsizes past 110°
      To the right  strongest at 47°, with an arm of 16.05 m; capsizes past 110°

    In 12 s at sea, with seed 1
      Rolls         0.0° to the left and 0.0° to the right
      Heaves        0.00 m
      Crates        0 aboard, 0 overboard

    Log
         4.00 s     A big wave, with its crest at 0.44 m
         8.00 s     A big wave, with its crest at 0.25 m

    """
  expect_report(sketch, report)
}

test "a bad cue makes a bad scene, and is named with its fault" with scenarios {
  (cues, reason) = each(
    (
      [CueSketch { at: 15.9, crest: 3.0 }][..],
      `"cues[0]", at 15.9 s: a crest must be two periods, 16 s, after the start`,
    ),
    (
      [CueSketch { at: 1.0, lashing: "tea" }][..],
      `"cues[0]", at 1 s: the crate "tea" isn't lashed`,
    ),
    (
      [CueSketch { at: 1.0, swell: 14.2 }, CueSketch { at: 20.0, crest: 7.2 }][..],
      `"cues[1]", at 20 s: at this period, a crest over 7.13 metres would break`,
    ),
  )
  expect_bad_scene(Sketch { ..ballasted_barge, crates: [tea], seconds: 30, cues }, reason)
}

const meridian_as_stowed = """
  Radio Meridian

  At rest
    Weight        1609.700 t
    Displaces     1609.700 t (within 0.01%)
    Draft         4.28 m
    Floats        listing 1.1° to the left
    Roll period   7.1 s

  Righting
    To the left   strongest at 44°, with an arm of 0.99 m; capsizes past 104°
    To the right  strongest at 43°, with an arm of 1.03 m; capsizes past 103°


  """

// Returns the directed storm's report up to 31 s, if her mast is still standing then.
fn storm_until_the_lashing_parts(left_roll: Str) -> Text {
  meridian_as_stowed + """
    In 55 s at sea, with seed 1964
      Rolls         {left_roll}° to the left and 43.5° to the right
      Heaves        13.18 m
      Crates        0 aboard, 4 overboard
                    generator: overboard
                    spare valves: overboard
                    records: overboard
                    tea: overboard

    Log
         5.00 s     The swell heads for 5.00 m
        13.33 s     Starts to slide: tea
        24.46 s     Starts to slide: records
        25.21 s     Starts to slide: spare valves
        25.58 s     Water comes over the left side, for 0.92 s
        28.67 s     Water comes over the right side, for 1.79 s
        29.08 s     The right rail gives way
        29.17 s     Overboard: tea
        29.46 s     Overboard: records
        29.96 s     Overboard: spare valves
        30.00 s     A big wave, with its crest at 7.50 m
        31.00 s     The lashing parts: generator

    """
}

test "the directed storm is reported, with her mast falling after the big wave" with scenarios {
  (mast_at, left_roll, ending) = each(
    (
      33.0,
      "36.4",
      """
            31.04 s     Starts to slide: generator
            33.00 s     Mast 1 falls to the left
            39.38 s     Overboard: generator

        """,
    ),
    (
      34.0,
      "39.4",
      """
            31.04 s     Starts to slide: generator
            33.75 s     Water comes over the left side, for 0.92 s
            34.00 s     Mast 1 falls to the left
            38.67 s     Overboard: generator

        """,
    ),
    (
      35.0,
      "39.4",
      """
            31.04 s     Starts to slide: generator
            33.75 s     Water comes over the left side, for 1.33 s
            35.00 s     Mast 1 falls to the left
            38.79 s     Overboard: generator

        """,
    ),
  )
  expect_report(directed_storm(mast_at), storm_until_the_lashing_parts(left_roll) + ending)
}

test "a secure cue that comes too late only adds a line to the log" with scenarios {
  var storm = directed_storm()
  storm.cues.push(CueSketch { at: 31.0, secure: "records" })
  ending = """
        31.00 s     Too late to lash down: records
        31.04 s     Starts to slide: generator
        33.00 s     Mast 1 falls to the left
        39.38 s     Overboard: generator

    """
  expect_report(storm, storm_until_the_lashing_parts(left_roll: "36.4") + ending)
}

test "she keeps her generator if her mast falls before the big wave" with scenarios {
  voyage = """
    In 55 s at sea, with seed 1964
      Rolls         33.8° to the left and 43.3° to the right
      Heaves        13.28 m
      Crates        1 aboard, 3 overboard
                    generator: aboard
                    spare valves: overboard
                    records: overboard
                    tea: overboard

    Log
         5.00 s     The swell heads for 5.00 m
        13.33 s     Starts to slide: tea
        24.46 s     Starts to slide: records
        25.21 s     Starts to slide: spare valves
        25.58 s     Water comes over the left side, for 0.92 s
        28.67 s     Water comes over the right side, for 1.17 s
        29.00 s     Mast 1 falls to the left
        29.08 s     The right rail gives way
        29.17 s     Overboard: tea
        29.46 s     Overboard: records
        29.96 s     Overboard: spare valves
        30.00 s     A big wave, with its crest at 7.50 m
        31.00 s     The lashing parts: generator
        31.54 s     Starts to slide: generator

    """
  expect_report(directed_storm(mast_at: 29.0), meridian_as_stowed + voyage)
}
