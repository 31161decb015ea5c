// These tests run the real main on a simulated machine.
import server/scenarios { CommandResult, read_file, run_command, write_file }
import ./samples
import ./sketches { CueSketch, Sketch }

const barge = `
  {
    "name": "Barge",
    "hull": {"outline": "M 0 0 H 10 V 6 H 0 Z", "beam": 10, "length": 20, "tonnes": 615},
    "swell": {"height": 0, "period": 8},
    "seconds": 2
  }
  `

pub fn with_scene(scene: Str, commands: fn()) {
  scenarios.run(main, autostart: false, files: [("scene.json", scene)], commands)
}

pub fn expect_report(sketch: Sketch, report: Str) {
  with_scene(sketch.file(), () => {
    expect run_command("scene.json out") == CommandResult { stdout: report }
  })
}

// Expects the command to give this exit code and message, and to save nothing.
pub fn expect_refusal(sketch: Sketch, exit_code: u8, message: Str) {
  with_scene(sketch.file(), () => {
    stderr = "heavy-seas: {message}\n"
    expect run_command("scene.json out") == CommandResult { exit_code, stderr }
    expect read_file("out/film.svg") is none and read_file("out/chart.svg") is none
  })
}

pub fn expect_bad_scene(sketch: Sketch, reason: Str) {
  expect_refusal(sketch, 2, "scene.json: {reason}")
}

test "a barge in a calm is reported" with scenarios {
  report = """
    Barge

    At rest
      Weight        615.000 t
      Displaces     615.000 t (within 0.01%)
      Draft         3.00 m
      Floats        upright
      Roll period   7.0 s

    Righting
      To the left   strongest at 43°, with an arm of 1.14 m; capsizes past 90°
      To the right  strongest at 43°, with an arm of 1.14 m; capsizes past 90°

    In 2 s at sea, with seed 1
      Rolls         0.0° to the left and 0.0° to the right
      Heaves        0.00 m
      Crates        0 aboard, 0 overboard

    """
  with_scene(barge, () => {
    expect run_command("scene.json out") == CommandResult { stdout: report }
    expect (read_file("out/chart.svg") else "").contains("1.14 m at 43°")
  })
}

test "a ship that's too heavy to float is reported" with scenarios {
  stderr = "heavy-seas: Barge is too heavy to float: she weighs 1230.500 t, "
    + "and her whole hull displaces only 1230.000 t\n"
  with_scene(barge.replace("615", "1230.5"), () => {
    expect run_command("scene.json out") == CommandResult { exit_code: 1, stderr }
    expect read_file("out/film.svg") is none and read_file("out/chart.svg") is none
  })
}

test "a scene that's missing or wrong is refused" with scenarios {
  with_scene("\{}", () => {
    expect run_command("x out")
      == CommandResult { exit_code: 2, stderr: "heavy-seas: \"x\": no such file or folder\n" }
    expect run_command("scene.json out")
      == CommandResult { exit_code: 2, stderr: "heavy-seas: scene.json: \"hull\": is needed\n" }
  })
}

test "--seed takes the place of the scene's seed" with scenarios {
  stormy = barge.replace(`"height": 0`, `"height": 5, "seed": 7`).replace(`ds": 2`, `ds": 9`)
  with_scene(stormy, () => {
    expect run_command("scene.json out --seed 7") == run_command("scene.json out")
    expect run_command("scene.json out --seed 8").stdout.replace("seed 8", "seed 7")
      != run_command("scene.json out").stdout
  })
}

test "a picture that can't be saved is reported, and never replaces the scene" with scenarios {
  with_scene(barge, () => {
    expect run_command("scene.json scene.json").exit_code == 3

    write_file("chart.svg", barge)
    stderr = "heavy-seas: saving chart.svg would overwrite the scene\n"
    expect run_command("chart.svg .") == CommandResult { exit_code: 3, stderr }
    expect read_file("chart.svg") == barge
  })
}

test "a run that's refused leaves earlier pictures as they were" with scenarios {
  (scene_path, scene, exit_code) = each(
    ("scene.json", barge.replace("615", "1230"), 1),
    ("scene.json", barge.replace("615", "0"), 2),
    ("film.svg", Text(barge), 3),
    ("chart.svg", Text(barge), 3),
  )
  with_scene("", () => {
    for name in ["film.svg", "chart.svg"] { write_file(name, "earlier") }
    write_file(scene_path, scene)
    before = (read_file("film.svg"), read_file("chart.svg"))
    expect run_command("{scene_path} .").exit_code == exit_code
    expect (read_file("film.svg"), read_file("chart.svg")) == before
  })
}

test "a run replaces earlier pictures with those of its scene and seed" with scenarios {
  stormy = barge.replace(`"height": 0`, `"height": 5`)
  study = Study(Scene.read(stormy.replace(`"period"`, `"seed": 7, "period"`)))
  with_scene(stormy, () => {
    expect run_command("scene.json out").exit_code == 0
    expect run_command("scene.json out --seed 7").stdout == report.summary(study)
    expect read_file("out/film.svg") == film.draw(study)
    expect read_file("out/chart.svg") == chart.draw(study)
  })
}

const ballasted_report = """
  Barge

  At rest
    Weight        615.000 t
    Displaces     615.000 t (within 0.01%)
    Draft         3.00 m
    Floats        upright
    Roll period   5.2 s

  Righting
    To the left   strongest at 47°, with an arm of 1.61 m; capsizes past 110°
    To the right  strongest at 47°, with an arm of 1.61 m; capsizes past 110°

  In 2 s at sea, with seed 1
    Rolls         0.0° to the left and 0.0° to the right
    Heaves        0.00 m
    Crates        0 aboard, 0 overboard

  """

// The ballasted barge, with these fields as well.
fn ballasted(fields: Str) -> Text {
  """
    \{
      "name": "Barge",
      "hull": \{"outline": "M 0 0 H 10 V 6 H 0 Z", "beam": 10, "length": 20, "tonnes": 410},
      "weights": [\{"name": "ballast", "tonnes": 205, "y": 1}],
      {fields}
    }
    """
}

test "cues are logged by frame, and within a frame in the scene's order" with scenarios {
  scene = ballasted(`
    "masts": [{"height": 12, "tonnes": 0.001, "x": -2}, {"height": 20, "tonnes": 0.001, "x": 2}],
    "crates": [
      {"name": "tea", "tonnes": 0.001, "x": 0, "size": 1, "slips_at": 15, "lashed": true},
      {"name": "records", "tonnes": 0.001, "x": -3.5, "size": 1, "slips_at": 15, "lashed": true}
    ],
    "swell": {"height": 0, "period": 8},
    "seconds": 4,
    "cues": [
      {"at": 2.01, "mast": 2, "falls": "left"},
      {"at": 2, "lashing": "tea"},
      {"at": 1.0625, "swell": 0, "over": 8},
      {"at": 0, "mast": 1, "falls": "right"}
    ]
    `)
  ending = """
    2 aboard, 0 overboard
                    records: aboard, lashed
                    tea: aboard

    Log
         0.00 s     Mast 1 falls to the right
         1.08 s     The swell heads for 0.00 m
         2.00 s     Mast 2 falls to the left
         2.00 s     The lashing parts: tea
    """
  stdout = ballasted_report
    .replace("615.000", "615.004")
    .replace("In 2 s", "In 4 s")
    .replace("0 aboard, 0 overboard", ending)
  with_scene(scene, () => {
    expect run_command("scene.json out") == CommandResult { stdout }
  })
}

test "cues in the last frames leave the rest of the report as it was" with scenarios {
  scene = ballasted(`
    "masts": [{"height": 20, "tonnes": 10}],
    "crates": [{"name": "generator", "tonnes": 6, "x": 2, "lashed": true}],
    "swell": {"height": 4, "period": 8, "seed": 7},
    "seconds": 24,
    "cues": [{"at": 23.9, "swell": 9, "over": 20}, {"at": 23.95, "mast": 1, "falls": "right"}]
    `)
  stdout = """
    Barge

    At rest
      Weight        631.000 t
      Displaces     631.000 t (within 0.01%)
      Draft         3.14 m
      Floats        listing 0.7° to the right
      Roll period   6.3 s

    Righting
      To the left   strongest at 45°, with an arm of 1.40 m; capsizes past 102°
      To the right  strongest at 45°, with an arm of 1.38 m; capsizes past 103°

    In 24 s at sea, with seed 7
      Rolls         22.4° to the left and 29.7° to the right
      Heaves        5.04 m
      Crates        1 aboard, 0 overboard
                    generator: aboard, lashed

    Log
        23.92 s     The swell heads for 9.00 m
        23.96 s     Mast 1 falls to the right

    """
  with_scene(scene, () => {
    expect run_command("scene.json out") == CommandResult { stdout }
  })
}

test "a mast that's cued to fall still makes her too heavy" with scenarios {
  scene = ballasted(`
    "masts": [{"height": 20, "tonnes": 615}],
    "swell": {"height": 0, "period": 8},
    "cues": [{"at": 0, "mast": 1, "falls": "left"}]
    `)
  with_scene(scene, () => { expect run_command("scene.json out").exit_code == 1 })
}

test "big waves that are short beside a platform are logged, and don't move her" with scenarios {
  scene = `
    {
      "name": "Platform",
      "hull": {"outline": "M 0 0 H 10 V 6 H 0 Z", "beam": 100, "length": 100, "tonnes": 205000},
      "weights": [{"name": "ballast", "tonnes": 102500, "y": 10}],
      "swell": {"height": 0, "period": 2},
      "seconds": 12,
      "cues": [{"at": 8, "crest": 0.25}, {"at": 4, "crest": 0.44}]
    }
    `
  stdout = """
    Platform

    At rest
      Weight        307500.000 t
      Displaces     307500.000 t (within 0.01%)
      Draft         30.00 m
      Floats        upright
      Roll period   16.5 s

    Righting
      To the left   strongest at 47°, with an arm of 16.05 m; capsizes past 110°
      To the right  strongest at 47°, with an arm of 16.05 m; capsizes past 110°

    In 12 s at sea, with seed 1
      Rolls         0.0° to the left and 0.0° to the right
      Heaves        0.00 m
      Crates        0 aboard, 0 overboard

    Log
         4.00 s     A big wave, with its crest at 0.44 m
         8.00 s     A big wave, with its crest at 0.25 m

    """
  with_scene(scene, () => {
    expect run_command("scene.json out") == CommandResult { stdout }
  })
}

test "a bad cue makes a bad scene, and is named with its fault" with scenarios {
  (cues, message) = each(
    (
      `{"at": 15.9, "crest": 3}`,
      `"cues[0]", at 15.9 s: a crest must be two periods, 16 s, after the start`,
    ),
    (`{"at": 1, "lashing": "tea"}`, `"cues[0]", at 1 s: the crate "tea" isn't lashed`),
    (
      `{"at": 1, "swell": 14.2}, {"at": 20, "crest": 7.2}`,
      `"cues[1]", at 20 s: at this period, a crest over 7.13 metres would break`,
    ),
  )
  fields = `
    "crates": [{"name": "tea", "tonnes": 0.001, "x": 0, "size": 1, "slips_at": 15}],
    "swell": {"height": 0, "period": 8},
    "seconds": 30,
    `
  with_scene(ballasted("{fields} \"cues\": [{cues}]"), () => {
    stderr = "heavy-seas: scene.json: {message}\n"
    expect run_command("scene.json out") == CommandResult { exit_code: 2, stderr }
    expect read_file("out/film.svg") is none
  })
}

// The directed storm's report, up to 33 s, if her mast is still standing then.
const storm_report = """
  Radio Meridian

  At rest
    Weight        1609.700 t
    Displaces     1609.700 t (within 0.01%)
    Draft         4.28 m
    Floats        listing 1.1° to the left
    Roll period   7.1 s

  Righting
    To the left   strongest at 44°, with an arm of 0.99 m; capsizes past 104°
    To the right  strongest at 43°, with an arm of 1.03 m; capsizes past 103°

  In 55 s at sea, with seed 1964
    Rolls         39.4° to the left and 43.5° to the right
    Heaves        13.18 m
    Crates        0 aboard, 4 overboard
                  generator: overboard
                  spare valves: overboard
                  records: overboard
                  tea: overboard

  Log
       5.00 s     The swell heads for 5.00 m
      13.33 s     Starts to slide: tea
      24.46 s     Starts to slide: records
      25.21 s     Starts to slide: spare valves
      25.58 s     Water comes over the left side, for 0.92 s
      28.67 s     Water comes over the right side, for 1.79 s
      29.08 s     The right rail gives way
      29.17 s     Overboard: tea
      29.46 s     Overboard: records
      29.96 s     Overboard: spare valves
      30.00 s     A big wave, with its crest at 7.50 m
      31.00 s     The lashing parts: generator
      31.04 s     Starts to slide: generator

  """

test "the directed storm is reported, with her mast falling after the big wave" with scenarios {
  (mast_at, left_roll, ending) = each(
    (
      33,
      "36.4",
      """
            33.00 s     Mast 1 falls to the left
            39.38 s     Overboard: generator

        """,
    ),
    (
      34,
      "39.4",
      """
            33.75 s     Water comes over the left side, for 0.92 s
            34.00 s     Mast 1 falls to the left
            38.67 s     Overboard: generator

        """,
    ),
    (
      35,
      "39.4",
      """
            33.75 s     Water comes over the left side, for 1.33 s
            35.00 s     Mast 1 falls to the left
            38.79 s     Overboard: generator

        """,
    ),
  )
  with_scene(samples.directed_storm(F64(mast_at)).file(), () => {
    stdout = storm_report.replace("39.4", left_roll) + ending
    expect run_command("scene.json out") == CommandResult { stdout }
  })
}

test "a secure cue that comes too late only adds a line to the log" with scenarios {
  var storm = samples.directed_storm()
  storm.cues.push(CueSketch { at: 31.0, secure: "records" })
  slide = "    31.04 s     Starts to slide: generator\n"
  ending = "    31.00 s     Too late to lash down: records\n{slide}"
    + "    33.00 s     Mast 1 falls to the left\n    39.38 s     Overboard: generator\n"
  with_scene(storm.file(), () => {
    stdout = storm_report.replace("39.4", "36.4").replace(slide, ending)
    expect run_command("scene.json out") == CommandResult { stdout }
  })
}

test "she keeps her generator if her mast falls before the big wave" with scenarios {
  voyage = """
      Rolls         33.8° to the left and 43.3° to the right
      Heaves        13.28 m
      Crates        1 aboard, 3 overboard
                    generator: aboard
                    spare valves: overboard
                    records: overboard
                    tea: overboard

    Log
         5.00 s     The swell heads for 5.00 m
        13.33 s     Starts to slide: tea
        24.46 s     Starts to slide: records
        25.21 s     Starts to slide: spare valves
        25.58 s     Water comes over the left side, for 0.92 s
        28.67 s     Water comes over the right side, for 1.17 s
        29.00 s     Mast 1 falls to the left
        29.08 s     The right rail gives way
        29.17 s     Overboard: tea
        29.46 s     Overboard: records
        29.96 s     Overboard: spare valves
        30.00 s     A big wave, with its crest at 7.50 m
        31.00 s     The lashing parts: generator
        31.54 s     Starts to slide: generator

    """
  with_scene(samples.directed_storm(mast_at: 29.0).file(), () => {
    stdout = storm_report.cut_text("  Rolls").0 + voyage
    expect run_command("scene.json out") == CommandResult { stdout }
  })
}

test "a mast that falls in a calm is logged" with scenarios {
  stdout = """
    Barge

    At rest
      Weight        615.001 t
      Displaces     615.001 t (within 0.01%)
      Draft         3.00 m
      Floats        upright
      Roll period   5.2 s

    Righting
      To the left   strongest at 47°, with an arm of 1.61 m; capsizes past 110°
      To the right  strongest at 47°, with an arm of 1.61 m; capsizes past 110°

    In 12 s at sea, with seed 1
      Rolls         0.0° to the left and 0.0° to the right
      Heaves        0.00 m
      Crates        0 aboard, 0 overboard

    Log
         2.00 s     Mast 1 falls to the right

    """
  with_scene(samples.tall_mast_in_a_calm.file(), () => {
    expect run_command("scene.json out") == CommandResult { stdout }
  })
}

test "a mast that falls after she has capsized is logged" with scenarios {
  stdout = """
    Radio Folly

    At rest
      Weight        918.800 t
      Displaces     918.800 t (within 0.01%)
      Draft         3.76 m
      Floats        listing 0.6° to the left
      Roll period   26.0 s

    Righting
      To the left   strongest at 30°, with an arm of 0.19 m; capsizes past 51°
      To the right  strongest at 30°, with an arm of 0.19 m; capsizes past 51°

    In 50 s at sea, with seed 1
      Rolls         406.4° to the left and 1.2° to the right
      Heaves        19.32 m
      Crates        1 aboard, 2 overboard
                    transmitter: overboard
                    generator: overboard
                    records: aboard, lashed

    Log
        10.46 s     Starts to slide: transmitter
        11.29 s     Starts to slide: generator
        12.00 s     Water comes over the left side, for 1.79 s
        24.79 s     Water comes over the left side, for 15.96 s
        28.08 s     The left rail gives way
        28.58 s     Overboard: transmitter
        28.96 s     Overboard: generator
        34.63 s     She capsizes
        37.38 s     Water comes over the right side, for 8.50 s
        40.00 s     Mast 1 falls to the right
        41.79 s     Water comes over the left side, for 1.29 s
        46.71 s     Water comes over the left side, for 1.42 s

    """
  with_scene(samples.dismasted_after_capsizing().file(), () => {
    expect run_command("scene.json out") == CommandResult { stdout }
  })
}

test "a nearly full ship rises when her heavy mast falls" with scenarios {
  stdout = """
    Laden

    At rest
      Weight        1205.000 t
      Displaces     1205.000 t (within 0.01%)
      Draft         5.88 m
      Floats        upright
      Roll period   5.5 s

    Righting
      To the left   strongest at 96°, with an arm of 0.42 m; capsizes past 171°
      To the right  strongest at 96°, with an arm of 0.42 m; capsizes past 171°

    In 12 s at sea, with seed 1
      Rolls         0.0° to the left and 0.0° to the right
      Heaves        1.41 m
      Crates        0 aboard, 0 overboard

    Log
         2.00 s     Mast 1 falls to the left

    """
  with_scene(samples.heavy_mast_on_a_full_ship.file(), () => {
    expect run_command("scene.json out") == CommandResult { stdout }
  })
}
