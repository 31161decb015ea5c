// What the command reports of a mast that falls.
import server/scenarios
import ./main { expect_refusal, expect_report }
import ./samples { dismasted_after_capsizing, heavy_mast_on_a_full_ship, tall_mast_in_a_calm }
import ./sketches { CueSketch, MastSketch, Sketch, ballasted_barge }

test "a mast that's cued to fall still makes her too heavy" with scenarios {
  sketch = Sketch {
    ..ballasted_barge,
    masts: [MastSketch { height: 20.0, tonnes: 615 }],
    cues: [CueSketch { at: 0.0, mast: 1, falls: "left" }],
  }

  message = "Barge is too heavy to float: she weighs 1230.000 t, "
    + "and her whole hull displaces only 1230.000 t"
  expect_refusal(sketch, 1, message)
}

test "a mast that falls in a calm is logged" with scenarios {
  report = """
    Barge

    At rest
      Weight        615.001 t
      Displaces     615.001 t (within 0.01%)
      Draft         3.00 m
      Floats        upright
      Roll period   5.2 s

    Righting
      To the left   strongest at 47°, with an arm of 1.61 m; capsizes past 110°
      To the right  strongest at 47°, with an arm of 1.61 m; capsizes past 110°

    In 12 s at sea, with seed 1
      Rolls         0.0° to the left and 0.0° to the right
      Heaves        0.00 m
      Crates        0 aboard, 0 overboard

    Log
         2.00 s     Mast 1 falls to the right

    """
  expect_report(tall_mast_in_a_calm, report)
}

test "a mast that falls after she has capsized is logged" with scenarios {
  report = """
    Radio Folly

    At rest
      Weight        918.800 t
      Displaces     918.800 t (within 0.01%)
      Draft         3.76 m
      Floats        listing 0.6° to the left
      Roll period   26.0 s

    Righting
      To the left   strongest at 30°, with an arm of 0.19 m; capsizes past 51°
      To the right  strongest at 30°, with an arm of 0.19 m; capsizes past 51°

    In 50 s at sea, with seed 1
      Rolls         406.4° to the left and 1.2° to the right
      Heaves        19.32 m
      Crates        1 aboard, 2 overboard
                    transmitter: overboard
                    generator: overboard
                    records: aboard, lashed

    Log
        10.46 s     Starts to slide: transmitter
        11.29 s     Starts to slide: generator
        12.00 s     Water comes over the left side, for 1.79 s
        24.79 s     Water comes over the left side, for 15.96 s
        28.08 s     The left rail gives way
        28.58 s     Overboard: transmitter
        28.96 s     Overboard: generator
        34.63 s     She capsizes
        37.38 s     Water comes over the right side, for 8.50 s
        40.00 s     Mast 1 falls to the right
        41.79 s     Water comes over the left side, for 1.29 s
        46.71 s     Water comes over the left side, for 1.42 s

    """
  expect_report(dismasted_after_capsizing(), report)
}

test "a nearly full ship rises when her heavy mast falls" with scenarios {
  report = """
    Laden

    At rest
      Weight        1205.000 t
      Displaces     1205.000 t (within 0.01%)
      Draft         5.88 m
      Floats        upright
      Roll period   5.5 s

    Righting
      To the left   strongest at 96°, with an arm of 0.42 m; capsizes past 171°
      To the right  strongest at 96°, with an arm of 0.42 m; capsizes past 171°

    In 12 s at sea, with seed 1
      Rolls         0.0° to the left and 0.0° to the right
      Heaves        1.41 m
      Crates        0 aboard, 0 overboard

    Log
         2.00 s     Mast 1 falls to the left

    """
  expect_report(heavy_mast_on_a_full_ship, report)
}
