// What the command reports of the sample ships.
import server/scenarios { CommandResult, run_command }
import ./main { expect_report, with_scene }
import ./samples { radio_ship, round_bilged_barge, top_heavy }
import ./sketches { Sketch, SwellSketch }

const readme: Str = embed "../README.md"

test "README.md's first film runs as shown" with scenarios {
  expect readme.contains("```json\n{round_bilged_barge}```")
  with_scene(round_bilged_barge, () => {
    expect readme.contains("```text\n{run_command("scene.json out").stdout}```")
  })
}

test "the sample barge is reported with the seed that the command line gives" with scenarios {
  stdout = """
    Barge

    At rest
      Weight        1011.000 t
      Displaces     1011.000 t (within 0.01%)
      Draft         3.42 m
      Floats        listing 0.1° to the right
      Roll period   5.8 s

    Righting
      To the left   strongest at 48°, with an arm of 1.41 m; capsizes past 113°
      To the right  strongest at 48°, with an arm of 1.41 m; capsizes past 113°

    In 40 s at sea, with seed 7
      Rolls         28.9° to the left and 33.4° to the right
      Heaves        5.12 m
      Crates        0 aboard, 1 overboard
                    records: overboard

    Log
         6.58 s     Starts to slide: records
         9.29 s     Water comes over the left side, for 0.50 s
        23.50 s     The right rail gives way
        23.63 s     Overboard: records
        26.08 s     Water comes over the left side, for 0.25 s
        31.54 s     Water comes over the left side, for 0.83 s
        37.50 s     Water comes over the left side, for 0.42 s
        39.96 s     Water comes over the right side, until the film ends

    """
  with_scene(round_bilged_barge, () => {
    expect run_command("scene.json out --seed 7") == CommandResult { stdout }
  })
}

test "the radio ship rides out a gale on her cable" with scenarios {
  ship = Sketch.read(radio_ship)
  report = """
    Radio Meridian

    At rest
      Weight        1609.700 t
      Displaces     1609.700 t (within 0.01%)
      Draft         4.28 m
      Floats        listing 1.1° to the left
      Roll period   7.1 s

    Righting
      To the left   strongest at 44°, with an arm of 0.99 m; capsizes past 104°
      To the right  strongest at 43°, with an arm of 1.03 m; capsizes past 103°

    In 45 s at sea, with seed 31
      Rolls         29.4° to the left and 74.6° to the right
      Heaves        28.07 m
      Crates        1 aboard, 3 overboard
                    generator: aboard, lashed
                    spare valves: overboard
                    records: overboard
                    tea: overboard

    Log
        10.04 s     Starts to slide: tea
        10.29 s     Starts to slide: records
        10.92 s     Starts to slide: spare valves
        11.38 s     Water comes over the left side, for 1.42 s
        13.92 s     Water comes over the right side, for 1.46 s
        15.38 s     The right rail gives way
        15.46 s     Overboard: tea
        15.79 s     Water comes over the left side, for 1.29 s
        16.08 s     Overboard: records
        19.17 s     Water comes over the right side, for 3.83 s
        19.58 s     Overboard: spare valves
        23.33 s     Water comes over the left side, for 2.33 s
        27.21 s     Water comes over the right side, for 3.50 s
        31.21 s     Water comes over the left side, for 0.46 s
        32.71 s     Water comes over the left side, for 1.63 s
        35.67 s     Water comes over the right side, for 4.50 s
        40.33 s     Water comes over the left side, for 0.50 s
        41.50 s     Water comes over the left side, for 1.17 s
        44.79 s     Water comes over the right side, until the film ends

    """
  expect_report(
    Sketch { ..ship, swell: SwellSketch { ..ship.swell, height: 15.0, seed: 31 } },
    report,
  )
}

test "only the first of the top-heavy ship's capsizes is logged" with scenarios {
  stdout = """
    Radio Folly

    At rest
      Weight        918.800 t
      Displaces     918.800 t (within 0.01%)
      Draft         3.76 m
      Floats        listing 0.6° to the left
      Roll period   26.0 s

    Righting
      To the left   strongest at 30°, with an arm of 0.19 m; capsizes past 51°
      To the right  strongest at 30°, with an arm of 0.19 m; capsizes past 51°

    In 50 s at sea, with seed 27
      Rolls         275.1° to the left and 2.5° to the right
      Heaves        14.47 m
      Crates        1 aboard, 2 overboard
                    transmitter: overboard
                    generator: overboard
                    records: aboard, lashed

    Log
         6.42 s     Water comes over the right side, for 1.29 s
         9.21 s     Starts to slide: transmitter
         9.79 s     Starts to slide: generator
        11.83 s     Water comes over the left side, for 1.92 s
        18.04 s     Water comes over the left side, for 15.42 s
        20.54 s     The left rail gives way
        21.04 s     Overboard: transmitter
        21.38 s     Overboard: generator
        26.92 s     She capsizes
        29.46 s     Water comes over the right side, for 15.13 s
        42.21 s     Water comes over the left side, until the film ends
        45.79 s     Water comes over the right side, for 2.75 s
        49.13 s     Water comes over the right side, until the film ends

    """
  with_scene(Sketch.read(top_heavy).file(), () => {
    expect run_command("scene.json out --seed 27") == CommandResult { stdout }
  })
}
