import ./cue { Cue }
import ./falls { Ends, calm_seconds, expect_a_believable_fall }
import ./samples { Rough, Tenths, directed_storm }
import ./scene { Scene }
import ./sketches {
  CueSketch, MastSketch, Sketch, WeightSketch, ballast, bare_barge, rigged_barge, waves_of,
}
import ./study { Study }

// Returns where a mast is in every frame, standing or fallen.
fn path_of(study: Study, wreck: Wreck) -> List<Ends> {
  mast = study.scene.ship.masts[wreck.mast]
  foot = point(mast.x, study.scene.ship.hull.deck.height)
  standing = study.frames[..=wreck.first_frame].map(frame => Pose {
    ..frame.pose,
    origin: frame.pose.place(foot),
  })

  (standing + wreck.poses[1..]).map(pose => Ends {
    foot: pose.origin,
    tip: pose.place(point(0.0, mast.height)),
  })
}

test "a mast of any height falls believably, at no more than a fall's speed, and sinks for good" {
  (side, height) = (each(Side.all), each(0.1, 3.0, 20.0, 60.0))

  // The barge's second mast, which stands at x = 2, falls just after frame 300.
  cue = CueSketch { at: 12.5, mast: 2, falls: side.name }
  var sketch = Sketch { ..rigged_barge, swell: waves_of(each(0.0, 7.0)), cues: [cue] }
  sketch.masts[1].height = height
  study = sketch.study()
  [wreck] = study.wrecks else panic("one mast falls")
  expect wreck.mast == 1 and wreck.first_frame == 300 and wreck.poses.size == 1441 - 300

  ship = study.frames[300].pose
  expect wreck.poses[0] == Pose { origin: ship.place(point(2.0, 6.0)), angle: ship.angle }
  expect_a_believable_fall(study, study.scene.cues[0], path_of(study, wreck))

  for end in [point(0.0, 0.0), point(0.0, height)] {
    path = wreck.poses.map(pose => pose.place(end))
    expect path[30 * 24..].all(at => at.y < -20.0)

    // It can't go much faster than a fall from its height, on top of the swing that she gives it.
    swing = top_speed(study.frames.map(frame => frame.pose.place(point(2.0, 6.0) + end)))
    expect top_speed(path) < swing + 2.0 * (gravity * (height + 3.0)).sqrt()
  }
}

fn top_speed(path: [Point]) -> F64 {
  speeds = List.filled_by(path.size - 1, index => (path[index + 1] - path[index]).length() * 24.0)
  speeds.max() else panic("a path has two ends")
}

test "a mast may still be falling as the film ends" {
  cue = CueSketch { at: 59.96, mast: 1, falls: "left" }
  study = Sketch { ..rigged_barge, cues: [cue] }.study()
  expect study.wrecks[0].poses.size == 2
}

test "the sample's mast goes on down as she rolls back from under it" {
  study = directed_storm(mast_at: each(34.0, 33.0)).study()
  leans = study.wrecks[0].poses.map(pose => pose.angle.to_degrees())
  expect leans[24] > leans[12] + 3.0
  expect leans[48] > leans[24] + 10.0
  expect leans[72] > leans[48] + 10.0
}

type When = u16 where it < 40 * 24

// Each step makes a mast about a quarter taller, from 0.1 m to 1,000 m.
type HeightStep = u8 where it <= 40

type Felling { frame: When, side: Side, height: HeightStep, along_deck: Tenths }

fn expect_believable_falls(ship: Rough, below_breaking: Tenths, seed: Int, fellings: [Felling]) {
  var scene = Scene { ..ship.scene(), seconds: 110 }
  scene.swell.height = scene.swell.breaking_height() * (1.0 - F64(below_breaking) / 10.0)
  scene.swell.seed = seed
  deck = scene.ship.hull.deck
  for felling in fellings.sorted_by(felling => felling.frame) {
    scene.cues.push(Cue {
      frame: felling.frame,
      action: :mast(scene.ship.masts.size, felling.side),
    })

    scene.ship.masts.push(Mast {
      tonnes: 0.001,
      height: 10.0.pow(F64(felling.height) / 10.0) / 10.0,
      x: deck.left + (deck.right - deck.left) * F64(felling.along_deck) / 10.0,
    })
  }

  study = Study(scene)
  for index, cue in scene.cues {
    expect_a_believable_fall(study, cue, path_of(study, study.wrecks[index]))
  }
}

test "any mast falls believably, whenever it's cued and however she rolls" (
  ship: Rough,
  below_breaking: Tenths,
  seed: Int,
  fellings: [Felling; 8],
) {
  set_time_limit(120s)
  expect_believable_falls(ship, below_breaking, seed, fellings)
}

test "a very tall mast that she was swinging away from its side turns back smoothly" {
  felling = Felling { frame: 421, side: :right, height: 32, along_deck: 0 }
  expect_believable_falls(:capsize, 0, 30, [felling])
}

test "a mast keeps its foot on deck while a trough only just uncovers part of it" {
  expect_believable_falls(
    :capsize,
    1,
    3,
    [
      Felling { frame: 56, side: :left, height: 39, along_deck: 0 },
      Felling { frame: 127, side: :right, height: 40, along_deck: 0 },
      Felling { frame: 145, side: :left, height: 25, along_deck: 2 },
    ] + List.filled(5, Felling { frame: 0, side: :left, height: 0, along_deck: 0 }),
  )
}

test "in a calm, a mast takes as long to lie level as a pole would" {
  (side, height) = (each(Side.all), each(0.1, 4.0, 36.0, 1000.0))
  cue = CueSketch { at: 0.0, mast: 1, falls: side.name }
  mast = MastSketch { height, tonnes: 0.001 }
  study = Sketch { ..rigged_barge, masts: [mast], cues: [cue] }.study()
  level = path_of(study, study.wrecks[0]).find_where(ends => ends.lean(side) >= pi / 2.0)
    else panic("it falls")
  expect (F64(level) / 24.0).is_near(calm_seconds(height), 0.25)
}

// A nearly full barge, which lists so far that a short mast on her low side is under water.
const half_sunk = Sketch {
  ..bare_barge,
  weights: [WeightSketch { ..ballast, tonnes: 795, x: 1.5, y: 0.5 }],
  masts: [MastSketch { height: 1.0, tonnes: 0.001, x: 5.0 }],
  seconds: 5,
}

test "a mast that's wholly under water leaves her deck, but not before it's over the top" {
  side = each(Side.all)
  cue = Cue { frame: 24, action: :mast(0, side) }
  study = Study(Scene { ..half_sunk.scene(), cues: [cue] })
  path = path_of(study, study.wrecks[0])
  expect path[24].is_under(study, 24) and path[24].lean(:right).to_degrees() > 20.0

  over = 24 + (path[24..].find_where(ends => ends.lean(side) > 0.0) else panic("it goes over"))
  expect (path[over].foot - path[0].foot).length() < 1e-3
  expect path[over + 6].foot.y < path[0].foot.y - 0.05
  expect_a_believable_fall(study, cue, path)
}
