// Runs the ship and her cargo through the sea, and keeps what each frame of the film needs.
import ./cargo { Cargo, a_loss_lowers_the_count, follows, same_aboard }
import ./cue { Cue, falls_before }
import ./cue_effects {
  fallen_by, has_parted_on_cue, is_secured_on_cue, part_lashings, secure_crates,
}
import ./deck { Deck }
import ./frame { Frame }
import ./geometry { Point, Pose, Side }
import ./mass { Part }
import ./motion { Damping, Dynamics, Movement, step_seconds, steps_per_second }
import ./rest
import ./scene { Scene }
import ./sea { Sea }
import ./ship { Ship }
import ./timing { Seconds, frames_per_second }

const steps_per_frame = steps_per_second / frames_per_second

// After she loses a mast or a crate, her least freeboard takes this many seconds to become the
// lighter ship's.
const easing_seconds = 2.0

// What doesn't change during a voyage.
pub data Setting {
  ship: Ship,  // as she sets out
  roll_damping: Damping,
  sea: Sea,
  cues: List<Cue>,
}

pub fn Setting.new(scene: Scene) -> Setting {
  sea = Sea(scene.swell, scene.cues)
  Setting { ship: scene.ship, roll_damping: scene.roll_damping, sea, cues: scene.cues }
}

// Returns the response of a ship that set out with just these parts, and the crates still aboard.
pub fn Setting.dynamics(self, cargo: Cargo, fixed: [Part]) -> Dynamics {
  loading = cargo.loading_as_stowed(fixed)
  Dynamics(@ship.hull, loading, rest.starting_pose(@ship.hull, loading), @roll_damping)
}

// A drop in her weight, whatever its cause.
type Loss { time: F64, kilograms: Int }

// Returns the lost kilograms that she may still lie deeper by. Without that, a nearly full ship
// would be raised in one jump, before her buoyancy had time to lift her.
fn recently_lost(losses: [Loss], time: F64) -> F64 {
  losses.sum(loss => F64(loss.kilograms) * max(1.0 - (time - loss.time) / easing_seconds, 0.0))
}

// Whether this side's edge of the deck is under the sea, at the time of the frame with this index.
pub spec fn is_under(deck: Deck, side: Side, pose: Pose, sea: Sea, index: Int) -> Bool {
  edge = pose.place(Point { x: if side is :left { deck.left } else { deck.right }, y: deck.height })
  sea.height(edge.x, F64(index) / 24.0) > edge.y
}

// Returns the frames from time 0 to the end, both included.
pub fn sail(setting: Setting, start: Pose, stowed: Cargo, seconds: Seconds) -> List<Frame> {
  claim result.size == seconds * frames_per_second + 1

  // Each frame has just the crates that were stowed, and one that's lost stays lost.
  claim every frame in result { follows(stowed.items, frame.cargo.items) }
  claim every i in 1..result.size { follows(result[i - 1].cargo.items, result[i].cargo.items) }

  // A lashing parts just after the frame of its own cue, and at no other time.
  claim every i, frame in result { has_parted_on_cue(stowed, frame.cargo, setting.cues, i) }

  // A crate is secured just after the frame of its own cue, if it's aboard, and at no other time.
  claim every i in 1..result.size {
    is_secured_on_cue(result[i - 1].cargo, result[i].cargo, setting.cues, i - 1)
  }

  // A mast stands until the frame of its own cue, and is gone from every frame after it.
  claim every i, frame in result {
    every mast: Size {
      frame.fallen.has(mast) == falls_before(setting.cues, mast, i)
    }
  }

  // A frame's weight and balance are those of its own cargo, on a ship without its fallen masts.
  claim every frame in result {
    identical(frame.loading, frame.cargo.loading(setting.ship.without(frame.fallen).fixed_parts()))
  }

  // Water is flagged in just those frames where that side's edge of the deck is under the sea.
  claim every i, frame in result {
    every side: Side {
      frame.awash.has(side) == is_under(setting.ship.hull.deck, side, frame.pose, setting.sea, i)
    }
  }

  // The hull is only ever moved under the loading of the cargo as it is then.
  claim before Dynamics.step(_, _, _, loading, _, _, _) {
    last Cargo.loading returned latest and identical(loading, latest)
  }

  // That cargo has none of the crates that were lost in earlier steps.
  claim before Dynamics.step(_, _, _, _, _, _, _) {
    last Cargo.step(earlier, _, _, _) returned _
      and last Cargo.loading(now, _) returned _
      and follows(earlier.items, now.items)
  }

  // Nor is the hull moved with a response that was worked out for a crate that's since been lost.
  claim before Dynamics.step(response, _, _, _, _, _, _) {
    last Setting.dynamics(_, then, _) returned latest
      and identical(response, latest)
      and last Cargo.loading(now, _) returned _
      and same_aboard(then.items, now.items)
  }

  // The loading and the response are both those of a ship that never had the masts that have fallen
  // by the step's own time.
  claim before Dynamics.step(_, _, _, _, _, time, _) {
    last fallen_by(_, next) returned gone
      and (any step in (next - 1) * 5..next * 5 { identical(time, F64(step) * step_seconds) })
      and last Cargo.loading(_, parts) returned _
      and last Setting.dynamics(_, _, same_parts) returned _
      and identical(parts, setting.ship.without(gone).fixed_parts())
      and identical(parts, same_parts)
  }

  // These are looked through in every frame, so the sea's are left out: a scene may have one of
  // those for each frame of an hour.
  cues = setting.cues.filter(cue => cue.acts_on_ship())

  var ship = Movement { pose: start }, cargo = copy stowed
  var fallen = fallen_by(cues, 0)
  var fixed = setting.ship.without(fallen).fixed_parts()
  var dynamics = setting.dynamics(cargo, fixed)
  var frames: List<Frame> = [setting.frame(0, start, cargo, fallen, fixed, dynamics)]
  var kilograms = frames[0].loading.kilograms, losses = List<Loss>()
  for index in 0..seconds * frames_per_second {
    invariant follows(stowed.items, cargo.items)
    invariant last Setting.dynamics(_, then, parts) returned latest
      and identical(dynamics, latest)
      and identical(parts, fixed)
      and same_aboard(then.items, cargo.items)
    invariant every frame in frames { follows(stowed.items, frame.cargo.items) }
    invariant frames.size > 0 and identical(frames[frames.size - 1].cargo, cargo)
    invariant every i in 1..frames.size {
      follows(frames[i - 1].cargo.items, frames[i].cargo.items)
    }

    invariant identical(fixed, setting.ship.without(fallen).fixed_parts())
    invariant has_parted_on_cue(stowed, cargo, setting.cues, index)
    invariant frames.size == index + 1
    invariant every i, frame in frames { has_parted_on_cue(stowed, frame.cargo, setting.cues, i) }
    invariant every i in 1..frames.size {
      is_secured_on_cue(frames[i - 1].cargo, frames[i].cargo, setting.cues, i - 1)
    }

    part_lashings(edit cargo, cues, index)
    secure_crates(edit cargo, cues, index)
    now_fallen = fallen_by(cues, index + 1)
    if now_fallen != fallen {
      fallen = now_fallen
      fixed = setting.ship.without(fallen).fixed_parts()
      dynamics = setting.dynamics(cargo, fixed)
    }

    for step in index * steps_per_frame..(index + 1) * steps_per_frame {
      invariant follows(frames[frames.size - 1].cargo.items, cargo.items)
      invariant has_parted_on_cue(stowed, cargo, setting.cues, index + 1)
      invariant is_secured_on_cue(frames[frames.size - 1].cargo, cargo, setting.cues, index)
      invariant last Setting.dynamics(_, then, parts) returned latest
        and identical(dynamics, latest)
        and identical(parts, fixed)
        and same_aboard(then.items, cargo.items)

      time = F64(step) * step_seconds
      spec before_step = cargo.items
      aboard = cargo.aboard_count()
      cargo.step(ship, setting.sea, time)
      proof a_loss_lowers_the_count(before_step, cargo.items)
      if cargo.aboard_count() != aboard { dynamics = setting.dynamics(cargo, fixed) }
      loading = cargo.loading(fixed)
      if loading.kilograms < kilograms {
        losses.push(Loss { time, kilograms: kilograms - loading.kilograms })
        kilograms = loading.kilograms
      }

      ship = dynamics.step(ship, start, loading, setting.sea, time, recently_lost(losses, time))
    }

    frames.push(setting.frame(index + 1, ship.pose, cargo, fallen, fixed, dynamics))
  }

  frames
}

fn Setting.frame(
  self,
  index: Int,
  pose: Pose,
  cargo: Cargo,
  fallen: [Size],
  fixed: [Part],
  dynamics: Dynamics,
) -> Frame {
  claim identical(result.cargo, cargo) and identical(result.loading, cargo.loading(fixed))
  claim result.fallen == fallen
  claim every side: Side {
    result.awash.has(side) == is_under(@ship.hull.deck, side, result.pose, @sea, index)
  }

  time = F64(index) / F64(frames_per_second)
  awash = Side.all.filter(side => {
    edge = pose.place(@ship.hull.deck.edge(side))
    edge.y < @sea.height(edge.x, time)
  })

  buoyancy = dynamics.center_of_buoyancy(pose, @sea, time)
  Frame { time, pose, cargo, fallen, loading: cargo.loading(fixed), buoyancy, awash }
}
