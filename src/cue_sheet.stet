// Checks a scene's cues against the rest of the scene, and puts them in the order that they act.
import json { Json }
import ./cargo { Cargo }
import ./crate { Crate }
import ./cue { Action, Cue }
import ./geometry { Side }
import ./scene { BadScene, Scene }
import ./sea { Height, Swell }
import ./ship { Mast, Name }
import ./timing { frames_per_second }

type Time = F64 where it >= 0.0, "can't be before 0 seconds"

const longest_easing = 3600.0

// Times are written as decimals, so their difference can fall this many seconds short by rounding.
const negligible = 1e-9

// A cue as it's written, which may have the fields of any kind.
pub data CueEntry {
  at: Time,
  swell: Height?,
  over: F64?,
  crest: F64?,
  lashing: Name?,
  secure: Name?,
  mast: Int?,
  falls: Side?,
}

pub CueEntry is Json { null_is_none = false }

data BadCue { reason: Text }

pub fn read_cues(entries: [CueEntry], scene: Scene) -> List<Cue> {
  var cues = List<Cue>()

  // Any number of swell cues go together, so only the others are kept to look for a clash.
  var rivals = List<Size>()
  for index, entry in entries {
    {
      cues.push(entry.cue(scene, entries))
      for rival in rivals { entry.check_against(entries[rival], rival, scene.swell) }
    } catch e {
      fail BadScene { message: "\"cues[{index}]\", at {entry.at} s: {e.reason}" }
    }

    if entry.swell is none { rivals.push(index) }
  }

  // The sort is stable, so cues in one frame keep the scene's order.
  cues.sort_by(cue => cue.frame)
  cues
}

fn CueEntry.nearest_frame(self) -> F64 { (@at * F64(frames_per_second)).round() }

fn CueEntry.cue(self, scene: Scene, entries: [CueEntry]) -> Cue {
  last_frame = scene.seconds * frames_per_second
  frame = @nearest_frame().to_int(0, last_frame - 1)
    else fail BadCue { reason: "it must come before the last frame, at {scene.seconds} s" }
  Cue { frame, action: @action(scene, entries) }
}

fn CueEntry.action(self, scene: Scene, entries: [CueEntry]) -> Action {
  if @over is not none and @swell is none {
    fail BadCue { reason: "only a swell cue can have \"over\"" }
  }

  if @falls is not none and @mast is none {
    fail BadCue { reason: "only a mast cue can have \"falls\"" }
  }

  match (@swell, @crest, @lashing, @secure, @mast) {
    (some(height), none, none, none, none) =>
      swell_action(height, @over else scene.swell.period, scene.swell)
    (none, some(height), none, none, none) => crest_action(height, @at, scene.swell)
    (none, none, some(name), none, none) => lashing_action(name, scene.cargo, entries)
    (none, none, none, some(name), none) =>
      secure_action(name, @nearest_frame(), scene.cargo, entries)
    (none, none, none, none, some(number)) => mast_action(number, @falls, scene.ship.masts)
    else => fail BadCue {
      reason: "it must have just one of swell, crest, lashing, secure and mast",
    }
  }
}

fn CueEntry.check_against(self, earlier: CueEntry, index: Size, swell: Swell) {
  if @lashing is not none and @lashing == earlier.lashing {
    fail BadCue { reason: "cues[{index}] parts the same lashing" }
  }

  if @secure is not none and @secure == earlier.secure {
    fail BadCue { reason: "cues[{index}] secures the same crate" }
  }

  if @mast is not none and @mast == earlier.mast {
    fail BadCue { reason: "cues[{index}] brings down the same mast" }
  }

  if @crest is not none
      and earlier.crest is not none
      and (@at - earlier.at).abs() < swell.crest_seconds() - negligible {
    fail BadCue {
      reason: "a crest must be two periods, {swell.crest_seconds()} s, from the one in cues[{index}]",
    }
  }
}

fn swell_action(height: Height, over: F64, swell: Swell) -> Action {
  if height > swell.breaking_height() {
    fail BadCue { reason: sea.would_break("waves", swell.breaking_height()) }
  }

  if not (swell.period <= over <= longest_easing) {
    fail BadCue {
      reason: "\"over\" must be from one period, {swell.period}, to {longest_easing} seconds",
    }
  }

  :swell(height, over)
}

fn crest_action(height: F64, at: Time, swell: Swell) -> Action {
  if height <= 0.0 { fail BadCue { reason: "a crest must be above 0 metres" } }
  if height > swell.highest_crest() {
    fail BadCue { reason: sea.would_break("a crest", swell.highest_crest()) }
  }

  if at < swell.crest_seconds() {
    fail BadCue {
      reason: "a crest must be two periods, {swell.crest_seconds()} s, after the start",
    }
  }

  :crest(height)
}

fn lashing_action(name: Name, cargo: Cargo, entries: [CueEntry]) -> Action {
  if crate_named(name, cargo).lashed { return :lashing(name) }
  if entries.any(entry => entry.secure == name) {
    fail BadCue {
      reason: "the crate \"{name}\" wasn't stowed lashed, and no cue can part the straps that secure it",
    }
  }

  fail BadCue { reason: "the crate \"{name}\" isn't lashed" }
}

fn secure_action(name: Name, frame: F64, cargo: Cargo, entries: [CueEntry]) -> Action {
  if crate_named(name, cargo).lashed
      and not entries.any(entry => entry.lashing == name and entry.nearest_frame() < frame) {
    fail BadCue {
      reason: "the crate \"{name}\" is still lashed: no cue parts its lashing in an earlier frame",
    }
  }

  :secure(name)
}

fn crate_named(name: Name, cargo: Cargo) -> Frozen<Crate> {
  match cargo.items.filter(item => item.crate.name == name) {
    [only] => only.crate
    [] => fail BadCue { reason: "no crate is named \"{name}\"" }
    else => fail BadCue { reason: "more than one crate is named \"{name}\"" }
  }
}

fn mast_action(number: Int, falls: Side?, masts: [Mast]) -> Action {
  if not (1 <= number <= masts.size) {
    fail BadCue { reason: "there's no mast {number}: they count from 1, and she has {masts.size}" }
  }

  side = falls else fail BadCue { reason: "a mast cue needs \"falls\", which is left or right" }
  :mast(number - 1, side)
}
