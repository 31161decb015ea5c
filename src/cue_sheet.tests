import ./crate { Crate }
import ./samples { barge_directed }

fn refusal(cues: Str) -> Text {
  _ = barge_directed(cues) catch e { return e.message }
  panic("the scene was accepted")
}

test "a cue is rounded to the nearest frame, and to the later on a tie" {
  (at, frame) = each((0.0, 0), (0.02, 0), (0.021, 1), (1.0624, 25), (1.0625, 26), (59.979, 1439))
  expect barge_directed("\{\"at\": {at}, \"swell\": 1}").cues[0].frame == frame
}

test "cues act by frame, and within a frame in the scene's order" {
  cues = `{"at": 2.01, "swell": 1}, {"at": 2, "swell": 2, "over": 3600}, {"at": 1, "swell": 3}`
  expect barge_directed(cues).cues == [
    Cue { frame: 24, action: :swell(3.0, 8.0) },
    Cue { frame: 48, action: :swell(1.0, 8.0) },
    Cue { frame: 48, action: :swell(2.0, 3600.0) },
  ]
}

test "a cue at a bad time is refused, with its place in the list" {
  (cue, message) = each(
    (`{"swell": 1}`, `"cues[1].at": is needed`),
    (`{"at": -0.001, "swell": 1}`, `"cues[1].at": can't be before 0 seconds`),
    (
      `{"at": 59.98, "swell": 1}`,
      `"cues[1]", at 59.98 s: it must come before the last frame, at 60 s`,
    ),
  )
  expect refusal(`{"at": 9, "swell": 1}, ` + cue) == message
  expect refusal(`{"at": 1e308, "swell": 1}`).contains("before the last frame")
}

test "a swell cue keeps to the limits on height, and takes from a period to an hour" {
  too_quick_or_slow = `"cues[0]", at 1 s: "over" must be from one period, 8, to 3600 seconds`
  (fields, message) = each(
    (`"swell": -1`, `"cues[0].swell": must be from 0 to 40 metres`),
    (`"swell": 41`, `"cues[0].swell": must be from 0 to 40 metres`),
    (`"swell": 14.28`, `"cues[0]", at 1 s: at this period, waves over 14.27 metres would break`),
    (`"swell": 1, "over": 7.99`, too_quick_or_slow),
    (`"swell": 1, "over": 3600.01`, too_quick_or_slow),
  )
  expect refusal("\{\"at\": 1, {fields}}") == message
  expect barge_directed(`{"at": 1, "swell": 14.27, "over": 8}`).cues.size == 1
}

test "a crest is above 0, no higher than would break, and two periods from the start and another" {
  (cue, reason) = each(
    (`"at": 20, "crest": 0`, "at 20 s: a crest must be above 0 metres"),
    (`"at": 20, "crest": 7.14`, "at 20 s: at this period, a crest over 7.13 metres would break"),
    (`"at": 15.999, "crest": 3`, "at 15.999 s: a crest must be two periods, 16 s, after the start"),
    (
      `"at": 24.001, "crest": 3`,
      "at 24.001 s: a crest must be two periods, 16 s, from the one in cues[0]",
    ),
    (
      `"at": 55.999, "crest": 3`,
      "at 55.999 s: a crest must be two periods, 16 s, from the one in cues[0]",
    ),
  )
  others = `{"at": 40, "crest": 7.13}, {"at": 20, "swell": 1}`
  expect refusal("{others}, \{{cue}}") == "\"cues[2]\", {reason}"
}

test "crests may be just two periods apart as written, though their floats are nearer" {
  expect 32.3 - 16.3 < 16.0
  expect barge_directed(`{"at": 16.3, "crest": 1}, {"at": 32.3, "crest": 1}`).cues.size == 2
  expect barge_directed(`{"at": 16, "crest": 1}`).cues.size == 1
}

test "in the longest swells, a crest is at most half of 40 m" {
  swell = Swell { height: 0.0, period: 30.0 }
  expect crest_action(20.0, 60.0, swell) == :crest(20.0)
  expect crest_action(20.01, 60.0, swell) fails BadCue { .. }
}

test "a lashing cue names a lashed crate, which no other cue does" {
  (name, reason) = each(
    ("tea", `the crate "tea" isn't lashed`),
    ("Records", `no crate is named "Records"`),
    ("generator", "cues[0] parts the same lashing"),
  )
  cues = `{"at": 9, "lashing": "generator"}, {"at": 1, "lashing": "` + name + `"}`
  expect refusal(cues) == "\"cues[1]\", at 1 s: {reason}"
}

test "a cue can't name two crates, even if only one of them is lashed" {
  tea = Crate { name: "tea", tonnes: 1, x: 0.0, lashed: true }
  other = Crate { ..tea, x: 2.0, lashed: each(false, true) }
  cargo = Cargo([tea, other], samples.barge().deck, 3.0)
  ambiguous = BadCue { reason: `more than one crate is named "tea"` }
  expect lashing_action("tea", cargo, []) fails ambiguous
  expect secure_action("tea", 0.0, cargo, []) fails ambiguous
}

test "a secure cue names a crate that's loose by then, which no other secure cue does" {
  still_lashed = "is still lashed: no cue parts its lashing in an earlier frame"
  (at, name, reason) = each(
    (9.0, "Tea", `no crate is named "Tea"`),
    (9.0, "records", "the crate \"records\" {still_lashed}"),
    (4.0, "generator", "the crate \"generator\" {still_lashed}"),
    (5.02, "generator", "the crate \"generator\" {still_lashed}"),
    (1.0, "tea", "cues[0] secures the same crate"),
    (9.0, "tea", "cues[0] secures the same crate"),
  )
  others = `{"at": 9, "secure": "tea"}, {"at": 4.98, "lashing": "generator"}`
  expect refusal("{others}, \{\"at\": {at}, \"secure\": \"{name}\"}")
    == "\"cues[2]\", at {at} s: {reason}"
}

test "a crate can be secured in the frame after its lashing parts, wherever that cue is listed" {
  (parts, secures) = (`{"at": 5.02, "lashing": "records"}`, `{"at": 5.021, "secure": "records"}`)
  expect barge_directed(each("{parts}, {secures}", "{secures}, {parts}")).cues == [
    Cue { frame: 120, action: :lashing("records") },
    Cue { frame: 121, action: :secure("records") },
  ]
}

test "no lashing cue can part the straps that secure a crate" {
  expect refusal(`{"at": 5, "lashing": "tea"}, {"at": 1, "secure": "tea"}`)
    == `"cues[0]", at 5 s: the crate "tea" wasn't stowed lashed, and no cue can part the straps `
      + "that secure it"

  caught = `{"at": 1, "lashing": "records"}, {"at": 2, "secure": "records"}`
  expect refusal(caught + `, {"at": 3, "lashing": "records"}`)
    == `"cues[2]", at 3 s: cues[0] parts the same lashing`
}

test "a mast cue names one of her masts, which no other cue does, and a side" {
  (fields, reason) = each(
    (`0, "falls": "left"`, "there's no mast 0: they count from 1, and she has 2"),
    (`3, "falls": "left"`, "there's no mast 3: they count from 1, and she has 2"),
    (`2, "falls": "left"`, "cues[0] brings down the same mast"),
    ("1", `a mast cue needs "falls", which is left or right`),
  )
  cues = `{"at": 9, "mast": 2, "falls": "right"}, {"at": 1, "mast": ` + fields + "}"
  expect refusal(cues) == "\"cues[1]\", at 1 s: {reason}"
}

test "a cue is of just one kind" {
  one_kind = "it must have just one of swell, crest, lashing, secure and mast"
  (fields, reason) = each(
    ("", one_kind),
    (`, "swell": 1, "crest": 1`, one_kind),
    (`, "crest": 1, "lashing": "records"`, one_kind),
    (`, "lashing": "records", "secure": "tea"`, one_kind),
    (`, "secure": "tea", "over": 8`, `only a swell cue can have "over"`),
    (`, "swell": 1, "mast": 1, "falls": "left"`, one_kind),
    (`, "lashing": "records", "falls": "left"`, `only a mast cue can have "falls"`),
    (`, "crest": 1, "over": 8`, `only a swell cue can have "over"`),
  )
  expect refusal("\{\"at\": 20{fields}}") == "\"cues[0]\", at 20 s: {reason}"
}
