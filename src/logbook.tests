import ./samples { radio_ship_in }
import ./sketches { CrateSketch, HullSketch, Sketch, bare_barge, box }

test "the log flags just the frames that are awash, and each crate that's lost" {
  frames = radio_ship_in(each(0.0, 10.0), seed: each(1..4)).frames
  log = entries(frames, [])
  expect log.map(entry => entry.frame).is_sorted()

  for side in Side.all {
    var flagged = List.filled(frames.size, false)
    for entry in log {
      if entry.event is :water(over, count) and over == side {
        for index in entry.frame..entry.frame + count { flagged[index] = true }
      }
    }

    expect flagged == frames.map(frame => frame.awash.has(side))
  }

  for index, frame in frames {
    lost_so_far = log.count(entry => entry.event is :lost(_) and entry.frame <= index)
    expect lost_so_far == frame.cargo.overboard_count()
  }
}

test "a crate that a lashed one holds where it was put isn't said to slide" {
  sketch = Sketch {
    ..bare_barge,
    hull: HullSketch { ..box, tonnes: 615 },
    crates: [
      CrateSketch { name: "tea", tonnes: 1, x: 1.0, slips_at: 2.0 },
      CrateSketch { name: "lead", tonnes: 41, x: 2.2, lashed: true },
    ],
    seconds: 1,
  }

  study = sketch.study()
  expect study.at_rest.angle.to_degrees() < -2.0
  expect entries(study.frames, []) == []
  expect study.ending_curves.is_empty()
}

test "a cue is logged ahead of the other entries in its frame" {
  frames = radio_ship_in(10.0).frames
  first = entries(frames, [])[0]
  cue = Cue { frame: first.frame, action: :swell(7.0, 20.0) }
  log = entries(frames, [cue])
  expect log[0].frame == first.frame and log[1] == first
  expect log[0].words(frames.size) == "The swell heads for 7.00 m"
}
