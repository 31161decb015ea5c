// Checks a scene's cues against the rest of the scene, and puts them in the order that they act.
import json { Json }
import ./cue { Action, Cue }
import ./scene { BadScene, Scene }
import ./sea { Height, Swell }
import ./voyage { frames_per_second }

type Time = F64 where it >= 0.0, "can't be before 0 seconds"

const longest_easing = 3600.0

// A cue as it's written, which may have the fields of any kind.
pub data CueEntry { at: Time, swell: Height?, over: F64? }

pub CueEntry is Json { null_is_none = false }

data BadCue { reason: Text }

pub fn read_cues(entries: [CueEntry], scene: Scene) -> List<Cue> {
  var cues = List<Cue>()
  for index, entry in entries {
    cue = entry.cue(scene) catch e {
      fail BadScene { message: "\"cues[{index}]\", at {entry.at} s: {e.reason}" }
    }

    cues.push(cue)
  }

  // The sort is stable, so cues in one frame keep the scene's order.
  cues.sort_by(cue => cue.frame)
  cues
}

fn CueEntry.cue(self, scene: Scene) -> Cue {
  last_frame = scene.seconds * frames_per_second
  frame = (@at * F64(frames_per_second)).round().to_int(0, last_frame - 1)
    else fail BadCue { reason: "it must come before the last frame, at {scene.seconds} s" }
  Cue { frame, action: @action(scene) }
}

fn CueEntry.action(self, scene: Scene) -> Action {
  height = @swell else fail BadCue { reason: "it needs a swell" }
  swell_action(height, @over else scene.swell.period, scene.swell)
}

fn swell_action(height: Height, over: F64, swell: Swell) -> Action {
  if height > swell.breaking_height() {
    fail BadCue { reason: sea.would_break("waves", swell.breaking_height()) }
  }

  if not (swell.period <= over <= longest_easing) {
    fail BadCue {
      reason: "\"over\" must be from one period, {swell.period}, to {longest_easing} seconds",
    }
  }

  :swell(height, over)
}
