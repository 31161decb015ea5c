// All that's worked out about a scene. The report and the pictures only present it.
import ./cargo { follows }
import ./cue { falls_before }
import ./cue_effects { is_secured_on_cue, lashings_hold, secured_crates_stay }
import ./frame { Frame }
import ./geometry { Bounds, Pose, Side }
import ./hull { Hull }
import ./mass { Loading }
import ./rest { is_capsized }
import ./scene { Scene }
import ./sea { Sea }
import ./stability { Curve }
import ./voyage { Setting, is_under }
import ./wreck { Wreck }

pub data Study {
  scene: Scene,
  loading: Loading,  // as stowed, like the next three
  at_rest: Pose,
  roll_period: F64?,
  curves: List<Curve>,
  sea: Sea,
  frames: List<Frame>,
  wrecks: List<Wreck>,
  ending_curves: List<Curve>,  // for the ship as she ends up, or empty if she's as she began
} where frames.size > 0

// The kilograms of the hull, the weights, the masts and the crates that are aboard.
spec fn total_weight(scene: Scene) -> Int {
  scene.ship.tonnes.units
    + scene.ship.weights.sum(weight => weight.tonnes.units)
    + scene.ship.masts.sum(mast => mast.tonnes.units)
    + scene.cargo.items.sum(item => if item.place is :overboard(_) {
      0
    } else {
      item.crate.tonnes.units
    })
}

pub fn Study.new(scene: Scene) -> Study {
  claim fails == (F64(total_weight(scene)) >= scene.ship.hull.capacity())
  claim if succeeds {
    (rest.displaced(scene.ship.hull, result.at_rest) - F64(total_weight(scene))).abs()
      <= 0.0001 * F64(total_weight(scene))
  }

  claim if succeeds {
    every frame in result.frames { follows(scene.cargo.items, frame.cargo.items) }
  }

  claim if succeeds {
    every i in 1..result.frames.size {
      follows(result.frames[i - 1].cargo.items, result.frames[i].cargo.items)
    }
  }

  claim if succeeds {
    every i, frame in result.frames {
      every side: Side {
        frame.awash.has(side) == is_under(scene.ship.hull.deck, side, frame.pose, result.sea, i)
      }
    }
  }

  // A lashed crate is on deck where it was put, until a cue of the scene's names it.
  claim if succeeds {
    every i, frame in result.frames { lashings_hold(scene.cargo, frame.cargo, scene.cues, i) }
  }

  // A crate is secured by a cue of the scene's, if it's aboard then, and by nothing else.
  claim if succeeds {
    every i in 1..result.frames.size {
      is_secured_on_cue(result.frames[i - 1].cargo, result.frames[i].cargo, scene.cues, i - 1)
    }
  }

  // From that cue to the end of the film, it never moves on deck and is never lost.
  claim if succeeds {
    every i in 0..result.frames.size { secured_crates_stay(result.frames, scene.cues, i) }
  }

  // Just the masts that the scene's cues have brought down are fallen, and none ever comes back.
  claim if succeeds {
    every i, frame in result.frames {
      every mast: Size { frame.fallen.has(mast) == falls_before(scene.cues, mast, i) }
    }
  }

  claim if succeeds {
    every i in 1..result.frames.size {
      every mast: Size {
        if result.frames[i - 1].fallen.has(mast) { result.frames[i].fallen.has(mast) }
      }
    }
  }

  // Each frame is loaded with the scene's own ship, less its fallen masts, and with that frame's
  // cargo.
  claim if succeeds {
    every frame in result.frames {
      identical(frame.loading, frame.cargo.loading(scene.ship.without(frame.fallen).fixed_parts()))
    }
  }

  // If that loading has changed by the last frame, the chart's dashed curves are worked out for it.
  claim if succeeds and result.frames[result.frames.size - 1].loading != result.loading {
    last both_curves(_, charted) returned curves
      and identical(curves, result.ending_curves)
      and identical(charted, result.frames[result.frames.size - 1].loading)
  }

  hull = scene.ship.hull
  fixed = scene.ship.fixed_parts()
  loading = scene.cargo.loading(fixed)
  at_rest = rest.settle(hull, loading)
  setting = Setting(scene)
  dynamics = setting.dynamics(scene.cargo, fixed)
  frames = voyage.sail(setting, rest.starting_pose(hull, loading), scene.cargo, scene.seconds)

  // The voyage only says which lashings part and which crates are secured from frame to frame.
  // These lemmas turn that into where each crate stays.
  prove every i, frame in frames { lashings_hold(scene.cargo, frame.cargo, scene.cues, i) } by {
    cue_effects.only_a_cue_frees_a_crate(scene.cargo, frame.cargo, scene.cues, i)
  }

  prove every i in 0..frames.size { secured_crates_stay(frames, scene.cues, i) } by {
    cue_effects.nothing_frees_a_secured_crate(frames, scene.cues, i)
  }

  ending = frames[frames.size - 1].loading
  Study {
    scene,
    loading,
    at_rest,
    roll_period: if is_capsized(at_rest) { none } else { dynamics.roll_period(loading) },
    curves: both_curves(hull, loading),
    sea: setting.sea,
    frames,
    wrecks: wrecks(scene, frames, setting.sea),
    ending_curves: if ending == loading { [] } else { both_curves(hull, ending) },
  }
}

fn wrecks(scene: Scene, frames: [Frame], sea: Sea) -> List<Wreck> {
  scene.cues.filter_map(cue => {
    :mast(mast, side) = cue.action else return none
    poses = wreck.fall(scene.ship.masts[mast], scene.ship.hull.deck, side, frames, cue.frame, sea)
    Wreck { mast, first_frame: cue.frame, poses }
  })
}

fn both_curves(hull: Hull, loading: Loading) -> List<Curve> {
  Side.all.map(side => Curve(hull, loading, side))
}

pub fn Study.last_frame(self) -> read Frame { @frames[@frames.size - 1] }

// Returns the most degrees that the ship heels toward this side.
pub fn Study.largest_heel(self, side: Side) -> F64 {
  var largest = 0.0
  for frame in @frames {
    heel = -side.sign * frame.pose.angle.to_degrees()
    if heel > largest { largest = heel }
  }

  largest
}

// Returns the metres between the highest and the lowest that the middle of the hull gets.
pub fn Study.heave(self) -> F64 {
  center = @scene.ship.hull.center()
  Bounds.of(@frames.map(frame => frame.pose.place(center))).height()
}
