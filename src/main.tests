// These tests run the real main on a simulated machine. They cover the ship's figures, the command
// line and the files that are saved. The main_*.tests files cover the other subjects.
import server/scenarios { CommandResult, read_file, run_command, write_file }
import ./sketches {
  CrateSketch, HullSketch, Sketch, SwellSketch, Tonnage, WeightSketch, bare_barge, box, waves_of,
}

pub fn with_scene(scene: Str, commands: fn()) {
  scenarios.run(main, autostart: false, files: [("scene.json", scene)], commands)
}

pub fn expect_report(sketch: Sketch, report: Str) {
  with_scene(sketch.file(), () => {
    expect run_command("scene.json out") == CommandResult { stdout: report }
  })
}

// Expects the command to give this exit code and message, and to save nothing.
pub fn expect_refusal(sketch: Sketch, exit_code: u8, message: Str) {
  with_scene(sketch.file(), () => {
    stderr = "heavy-seas: {message}\n"
    expect run_command("scene.json out") == CommandResult { exit_code, stderr }
    expect read_file("out/film.svg") is none and read_file("out/chart.svg") is none
  })
}

pub fn expect_bad_scene(sketch: Sketch, reason: Str) {
  expect_refusal(sketch, 2, "scene.json: {reason}")
}

fn barge_of(tonnes: Tonnage) -> Sketch {
  Sketch { ..bare_barge, hull: HullSketch { ..box, tonnes }, seconds: 2 }
}

const barge = barge_of(tonnes: 615)

test "a barge in a calm is reported" with scenarios {
  report = """
    Barge

    At rest
      Weight        615.000 t
      Displaces     615.000 t (within 0.01%)
      Draft         3.00 m
      Floats        upright
      Roll period   7.0 s

    Righting
      To the left   strongest at 43°, with an arm of 1.14 m; capsizes past 90°
      To the right  strongest at 43°, with an arm of 1.14 m; capsizes past 90°

    In 2 s at sea, with seed 1
      Rolls         0.0° to the left and 0.0° to the right
      Heaves        0.00 m
      Crates        0 aboard, 0 overboard

    """
  with_scene(barge.file(), () => {
    expect run_command("scene.json out") == CommandResult { stdout: report }
    expect (read_file("out/chart.svg") else "").contains("1.14 m at 43°")
  })
}

test "a ship that lolls is reported with her list, and with a capsize beyond it" with scenarios {
  studio = WeightSketch { name: "studio", tonnes: 205, y: 7.2 }
  report = """
    Loller

    At rest
      Weight        615.000 t
      Displaces     615.000 t (within 0.01%)
      Draft         4.30 m
      Floats        listing 16.5° to the right
      Roll period   16.9 s

    Righting
      To the left   strongest at 36°, with an arm of 0.25 m; capsizes past 50°
      To the right  strongest at 36°, with an arm of 0.25 m; capsizes past 50°

    In 2 s at sea, with seed 1
      Rolls         0.0° to the left and 16.5° to the right
      Heaves        0.00 m
      Crates        0 aboard, 0 overboard

    """
  expect_report(Sketch { ..barge_of(tonnes: 410), name: "Loller", weights: [studio] }, report)
}

test "a ship with a deep keel comes back from any angle" with scenarios {
  sketch = Sketch {
    name: "Keeler",
    hull: HullSketch { ..box, tonnes: 205, roll_damping: 1.0 },
    weights: [WeightSketch { name: "keel", tonnes: 410, y: -4.5 }],
    swell: SwellSketch { height: 3.0, period: 6.0, chop: 0.0, from: "right" },
    seconds: 20,
  }

  report = """
    Keeler

    At rest
      Weight        615.000 t
      Displaces     615.000 t (within 0.01%)
      Draft         3.00 m
      Floats        upright
      Roll period   5.8 s

    Righting
      To the left   strongest at 70°, with an arm of 5.33 m; comes back from any angle
      To the right  strongest at 70°, with an arm of 5.33 m; comes back from any angle

    In 20 s at sea, with seed 1
      Rolls         4.6° to the left and 4.1° to the right
      Heaves        2.84 m
      Crates        0 aboard, 0 overboard

    """
  expect_report(sketch, report)
}

test "a ship that's too heavy to float is reported" with scenarios {
  message = "Barge is too heavy to float: she weighs 1230.500 t, "
    + "and her whole hull displaces only 1230.000 t"
  expect_refusal(barge_of(tonnes: 1230.5), 1, message)
}

test "a crate that brings her just to the limit makes her too heavy" with scenarios {
  tea = CrateSketch { name: "tea", tonnes: 1, x: 0.0 }
  message = "Brimful is too heavy to float: she weighs 1230.000 t, "
    + "and her whole hull displaces only 1230.000 t"
  expect_refusal(Sketch { ..barge_of(tonnes: 1229), name: "Brimful", crates: [tea] }, 1, message)
}

test "a scene that's missing or wrong is refused" with scenarios {
  with_scene("\{}", () => {
    expect run_command("x out")
      == CommandResult { exit_code: 2, stderr: "heavy-seas: \"x\": no such file or folder\n" }
    expect run_command("scene.json out")
      == CommandResult { exit_code: 2, stderr: "heavy-seas: scene.json: \"hull\": is needed\n" }
  })
}

test "--seed takes the place of the scene's seed" with scenarios {
  stormy = Sketch { ..barge, swell: SwellSketch { ..waves_of(5.0), seed: 7 }, seconds: 9 }
  with_scene(stormy.file(), () => {
    expect run_command("scene.json out --seed 7") == run_command("scene.json out")

    // The report names its seed, so only what follows that is compared.
    (seventh, eighth) = (run_command("scene.json out"), run_command("scene.json out --seed 8"))
    (some(voyage), some(other_voyage)) = (
      seventh.stdout.cut_text("with seed 7").1,
      eighth.stdout.cut_text("with seed 8").1,
    ) else panic("each report names its seed")
    expect voyage != other_voyage
  })
}

test "a picture that can't be saved is reported, and never replaces the scene" with scenarios {
  with_scene(barge.file(), () => {
    expect run_command("scene.json scene.json").exit_code == 3

    write_file("chart.svg", barge.file())
    stderr = "heavy-seas: saving chart.svg would overwrite the scene\n"
    expect run_command("chart.svg .") == CommandResult { exit_code: 3, stderr }
    expect read_file("chart.svg") == barge.file()
  })
}

test "a run that's refused leaves earlier pictures as they were" with scenarios {
  (scene_path, sketch, exit_code) = each(
    ("scene.json", barge_of(tonnes: 1230), 1),
    ("scene.json", barge_of(tonnes: 0), 2),
    ("film.svg", barge, 3),
    ("chart.svg", barge, 3),
  )
  with_scene("", () => {
    for name in ["film.svg", "chart.svg"] { write_file(name, "earlier") }
    write_file(scene_path, sketch.file())
    before = (read_file("film.svg"), read_file("chart.svg"))
    expect run_command("{scene_path} .").exit_code == exit_code
    expect (read_file("film.svg"), read_file("chart.svg")) == before
  })
}

test "a run replaces earlier pictures with those of its scene and seed" with scenarios {
  stormy = Sketch { ..barge, swell: waves_of(5.0) }
  study = Sketch { ..stormy, swell: SwellSketch { ..stormy.swell, seed: 7 } }.study()
  with_scene(stormy.file(), () => {
    expect run_command("scene.json out").exit_code == 0
    expect run_command("scene.json out --seed 7").stdout == report.summary(study)
    expect read_file("out/film.svg") == film.draw(study)
    expect read_file("out/chart.svg") == chart.draw(study)
  })
}
