// These tests run the real main on a simulated machine.
import server/scenarios { CommandResult, run_command }

const barge = `
  {
    "name": "Barge",
    "hull": {"outline": "M 0 0 H 10 V 6 H 0 Z", "beam": 10, "length": 20, "tonnes": 615},
    "swell": {"height": 0, "period": 8},
    "seconds": 2
  }
  `

fn with_scene(scene: Str, commands: fn()) {
  scenarios.run(main, autostart: false, files: [("scene.json", scene)], commands)
}

test "a barge in a calm is reported" with scenarios {
  report = """
    Barge

    At rest
      Weight        615.000 t
      Displaces     615.000 t (within 0.01%)
      Draft         3.00 m
      Floats        upright
      Roll period   7.0 s

    Righting
      To the left   strongest at 43°, with an arm of 1.14 m; capsizes past 90°
      To the right  strongest at 43°, with an arm of 1.14 m; capsizes past 90°

    In 2 s at sea, with seed 1
      Rolls         0.0° to the left and 0.0° to the right
      Heaves        0.00 m
      Crates        0 aboard, 0 overboard

    """
  with_scene(barge, () => {
    expect run_command("scene.json") == CommandResult { stdout: report }
  })
}

test "a crate that's lost is in the count, the list and the log" with scenarios {
  crates = `
    "crates": [
      {"name": "lead", "tonnes": 41, "x": 4, "size": 2, "slips_at": 2},
      {"name": "tea", "tonnes": 0.1, "x": 0, "lashed": true}
    ],
    "seconds": 10
    `
  scene = barge.replace(`"seconds": 2`, crates).replace("615", `410, "rail_holds": 0`)
  with_scene(scene, () => {
    report = run_command("scene.json").stdout
    expect report.contains("1 aboard, 1 overboard\n")
    expect report.contains(" tea: aboard, lashed\n") and report.contains(" lead: overboard\n")
    events = (report.cut_text("Log\n").1 else "").lines().map(line => "{line[16..]}")
    expect events == ["The right rail gives way", "Starts to slide: lead", "Overboard: lead"]
  })
}

test "a ship that's too heavy to float is reported" with scenarios {
  stderr = "heavy-seas: Barge is too heavy to float: she weighs 1230.500 t, "
    + "and her whole hull displaces only 1230.000 t\n"
  with_scene(barge.replace("615", "1230.5"), () => {
    expect run_command("scene.json") == CommandResult { exit_code: 1, stderr }
  })
}

test "a scene that's missing or wrong is refused" with scenarios {
  with_scene("\{}", () => {
    expect run_command("x")
      == CommandResult { exit_code: 2, stderr: "heavy-seas: \"x\": no such file or folder\n" }
    expect run_command("scene.json")
      == CommandResult { exit_code: 2, stderr: "heavy-seas: scene.json: \"hull\": is needed\n" }
  })
}
