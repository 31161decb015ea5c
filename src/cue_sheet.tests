import ./crate { Crate }
import ./sketches { CueSketch, Sketch, rigged_barge }
import ./samples

fn accepted(cues: [CueSketch]) -> List<Cue> { Sketch { ..rigged_barge, cues }.scene().cues }

fn refusal(cues: [CueSketch]) -> Text {
  _ = accepted(cues) catch e { return e.message }
  panic("the scene was accepted")
}

test "a cue is rounded to the nearest frame, and to the later on a tie" {
  (at, frame) = each((0.0, 0), (0.02, 0), (0.021, 1), (1.0624, 25), (1.0625, 26), (59.979, 1439))
  expect accepted([CueSketch { at, swell: 1.0 }])[0].frame == frame
}

test "cues act by frame, and within a frame in the scene's order" {
  cues = [
    CueSketch { at: 2.01, swell: 1.0 },
    CueSketch { at: 2.0, swell: 2.0, over: 3600.0 },
    CueSketch { at: 1.0, swell: 3.0 },
  ]

  expect accepted(cues) == [
    Cue { frame: 24, action: :swell(3.0, 8.0) },
    Cue { frame: 48, action: :swell(1.0, 8.0) },
    Cue { frame: 48, action: :swell(2.0, 3600.0) },
  ]
}

test "a cue at a bad time is refused, with its place in the list" {
  good = CueSketch { at: 9.0, swell: 1.0 }
  (bad, message) = each(
    (CueSketch { ..good, at: none }, `"cues[1].at": is needed`),
    (CueSketch { ..good, at: -0.001 }, `"cues[1].at": can't be before 0 seconds`),
    (
      CueSketch { ..good, at: 59.98 },
      `"cues[1]", at 59.98 s: it must come before the last frame, at 60 s`,
    ),
  )
  expect refusal([good, bad]) == message
  expect refusal([CueSketch { ..good, at: 1e308 }]).contains("before the last frame")
}

test "a swell cue keeps to the limits on height, and takes from a period to an hour" {
  too_quick_or_slow = `"cues[0]", at 1 s: "over" must be from one period, 8, to 3600 seconds`
  (cue, message) = each(
    (CueSketch { at: 1.0, swell: -1.0 }, `"cues[0].swell": must be from 0 to 40 metres`),
    (CueSketch { at: 1.0, swell: 41.0 }, `"cues[0].swell": must be from 0 to 40 metres`),
    (
      CueSketch { at: 1.0, swell: 14.28 },
      `"cues[0]", at 1 s: at this period, waves over 14.27 metres would break`,
    ),
    (CueSketch { at: 1.0, swell: 1.0, over: 7.99 }, too_quick_or_slow),
    (CueSketch { at: 1.0, swell: 1.0, over: 3600.01 }, too_quick_or_slow),
  )
  expect refusal([cue]) == message
  expect accepted([CueSketch { at: 1.0, swell: 14.27, over: 8.0 }]).size == 1
}

test "a crest is above 0, no higher than would break, and two periods from the start and another" {
  (at, crest, reason) = each(
    (20.0, 0.0, "at 20 s: a crest must be above 0 metres"),
    (20.0, 7.14, "at 20 s: at this period, a crest over 7.13 metres would break"),
    (15.999, 3.0, "at 15.999 s: a crest must be two periods, 16 s, after the start"),
    (24.001, 3.0, "at 24.001 s: a crest must be two periods, 16 s, from the one in cues[0]"),
    (55.999, 3.0, "at 55.999 s: a crest must be two periods, 16 s, from the one in cues[0]"),
  )
  cues = [
    CueSketch { at: 40.0, crest: 7.13 },
    CueSketch { at: 20.0, swell: 1.0 },
    CueSketch { at, crest },
  ]

  expect refusal(cues) == "\"cues[2]\", {reason}"
}

test "crests may be just two periods apart as written, though their floats are nearer" {
  expect 32.3 - 16.3 < 16.0
  cues = [CueSketch { at: 16.3, crest: 1.0 }, CueSketch { at: 32.3, crest: 1.0 }]
  expect accepted(cues).size == 2
  expect accepted([CueSketch { at: 16.0, crest: 1.0 }]).size == 1
}

test "in the longest swells, a crest is at most half of 40 m" {
  swell = Swell { height: 0.0, period: 30.0 }
  expect crest_action(20.0, 60.0, swell) == :crest(20.0)
  expect crest_action(20.01, 60.0, swell) fails BadCue { .. }
}

test "a lashing cue names a lashed crate, which no other cue does" {
  (name, reason) = each(
    ("tea", `the crate "tea" isn't lashed`),
    ("Records", `no crate is named "Records"`),
    ("generator", "cues[0] parts the same lashing"),
  )
  cues = [CueSketch { at: 9.0, lashing: "generator" }, CueSketch { at: 1.0, lashing: name }]
  expect refusal(cues) == "\"cues[1]\", at 1 s: {reason}"
}

test "a cue can't name two crates, even if only one of them is lashed" {
  tea = Crate { name: "tea", tonnes: 1, x: 0.0, lashed: true }
  other = Crate { ..tea, x: 2.0, lashed: each(false, true) }
  cargo = Cargo([tea, other], samples.barge().deck, 3.0)
  ambiguous = BadCue { reason: `more than one crate is named "tea"` }
  expect lashing_action("tea", cargo, []) fails ambiguous
  expect secure_action("tea", 0.0, cargo, []) fails ambiguous
}

test "a secure cue names a crate that's loose by then, which no other secure cue does" {
  still_lashed = "is still lashed: no cue parts its lashing in an earlier frame"
  (at, name, reason) = each(
    (9.0, "Tea", `no crate is named "Tea"`),
    (9.0, "records", "the crate \"records\" {still_lashed}"),
    (4.0, "generator", "the crate \"generator\" {still_lashed}"),
    (5.02, "generator", "the crate \"generator\" {still_lashed}"),
    (1.0, "tea", "cues[0] secures the same crate"),
    (9.0, "tea", "cues[0] secures the same crate"),
  )
  cues = [
    CueSketch { at: 9.0, secure: "tea" },
    CueSketch { at: 4.98, lashing: "generator" },
    CueSketch { at, secure: name },
  ]

  expect refusal(cues) == "\"cues[2]\", at {at} s: {reason}"
}

test "a crate can be secured in the frame after its lashing parts, wherever that cue is listed" {
  parts = CueSketch { at: 5.02, lashing: "records" }
  secures = CueSketch { at: 5.021, secure: "records" }
  expect accepted(each([parts, secures], [secures, parts])) == [
    Cue { frame: 120, action: :lashing("records") },
    Cue { frame: 121, action: :secure("records") },
  ]
}

test "no lashing cue can part the straps that secure a crate" {
  expect refusal([CueSketch { at: 5.0, lashing: "tea" }, CueSketch { at: 1.0, secure: "tea" }])
    == `"cues[0]", at 5 s: the crate "tea" wasn't stowed lashed, and no cue can part the straps `
      + "that secure it"

  caught_and_cued_again = [
    CueSketch { at: 1.0, lashing: "records" },
    CueSketch { at: 2.0, secure: "records" },
    CueSketch { at: 3.0, lashing: "records" },
  ]

  expect refusal(caught_and_cued_again) == `"cues[2]", at 3 s: cues[0] parts the same lashing`
}

test "a mast cue names one of her masts, which no other cue does, and a side" {
  good = CueSketch { at: 1.0, mast: 1, falls: "left" }
  (bad, reason) = each(
    (CueSketch { ..good, mast: 0 }, "there's no mast 0: they count from 1, and she has 2"),
    (CueSketch { ..good, mast: 3 }, "there's no mast 3: they count from 1, and she has 2"),
    (CueSketch { ..good, mast: 2 }, "cues[0] brings down the same mast"),
    (CueSketch { ..good, falls: none }, `a mast cue needs "falls", which is left or right`),
  )
  cues = [CueSketch { at: 9.0, mast: 2, falls: "right" }, bad]
  expect refusal(cues) == "\"cues[1]\", at 1 s: {reason}"
}

test "a cue is of just one kind" {
  one_kind = "it must have just one of swell, crest, lashing, secure and mast"
  (cue, reason) = each(
    (CueSketch { at: 20.0 }, one_kind),
    (CueSketch { at: 20.0, swell: 1.0, crest: 1.0 }, one_kind),
    (CueSketch { at: 20.0, crest: 1.0, lashing: "records" }, one_kind),
    (CueSketch { at: 20.0, lashing: "records", secure: "tea" }, one_kind),
    (CueSketch { at: 20.0, secure: "tea", over: 8.0 }, `only a swell cue can have "over"`),
    (CueSketch { at: 20.0, swell: 1.0, mast: 1, falls: "left" }, one_kind),
    (CueSketch { at: 20.0, lashing: "records", falls: "left" }, `only a mast cue can have "falls"`),
    (CueSketch { at: 20.0, crest: 1.0, over: 8.0 }, `only a swell cue can have "over"`),
  )
  expect refusal([cue]) == "\"cues[0]\", at 20 s: {reason}"
}
