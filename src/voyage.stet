// Runs the ship and her cargo through the sea, and keeps what each frame of the film needs.
import ./cargo { Cargo, a_loss_lowers_the_count, follows, same_aboard, same_lashings }
import ./cue { Cue, falls_before }
import ./cue_effects {
  fallen_by, has_parted_on_cue, is_secured_on_cue, part_lashings, secure_crates,
}
import ./deck { Deck }
import ./frame { Frame }
import ./geometry { Point, Pose, Side }
import ./losses { Losses }
import ./mass { Part }
import ./motion { Damping, Dynamics, Movement, step_seconds, steps_per_second }
import ./rest
import ./scene { Scene }
import ./sea { Sea }
import ./ship { Ship }
import ./timing { Seconds, frames_per_second }

const steps_per_frame = steps_per_second / frames_per_second

// What doesn't change during a voyage.
pub data Setting {
  ship: Ship,  // as she sets out
  roll_damping: Damping,
  sea: Sea,
  cues: List<Cue>,
}

pub fn Setting.new(scene: Scene) -> Setting {
  sea = Sea(scene.swell, scene.cues)
  Setting { ship: scene.ship, roll_damping: scene.roll_damping, sea, cues: scene.cues }
}

// Returns the response of a ship that set out with just these parts, and the crates still aboard.
pub fn Setting.dynamics(self, cargo: Cargo, fixed: [Part]) -> Dynamics {
  loading = cargo.loading_as_stowed(fixed)
  Dynamics(@ship.hull, loading, rest.starting_pose(@ship.hull, loading), @roll_damping)
}

// Whether this side's edge of the deck is under the sea, at the time of the frame with this index.
pub spec fn is_under(deck: Deck, side: Side, pose: Pose, sea: Sea, index: Int) -> Bool {
  edge = pose.place(Point { x: if side is :left { deck.left } else { deck.right }, y: deck.height })
  sea.height(edge.x, F64(index) / 24.0) > edge.y
}

// Returns the frames from time 0 to the end, both included.
pub fn sail(setting: Setting, start: Pose, stowed: Cargo, seconds: Seconds) -> List<Frame> {
  claim result.size == seconds * frames_per_second + 1

  // Each frame has just the crates that were stowed, and one that's lost stays lost.
  claim every frame in result { follows(stowed.items, frame.cargo.items) }
  claim every i in 1..result.size { follows(result[i - 1].cargo.items, result[i].cargo.items) }

  // A lashing parts just after the frame of its own cue, and at no other time.
  claim every i, frame in result { has_parted_on_cue(stowed, frame.cargo, setting.cues, i) }

  // A crate is secured just after the frame of its own cue, if it's aboard, and at no other time.
  claim every i in 1..result.size {
    is_secured_on_cue(result[i - 1].cargo, result[i].cargo, setting.cues, i - 1)
  }

  // A mast stands until the frame of its own cue, and is gone from every frame after it.
  claim every i, frame in result {
    every mast: Size {
      frame.fallen.has(mast) == falls_before(setting.cues, mast, i)
    }
  }

  // A frame's weight and balance are those of its own cargo, on a ship without its fallen masts.
  claim every frame in result {
    identical(frame.loading, frame.cargo.loading(setting.ship.without(frame.fallen).fixed_parts()))
  }

  // Water is flagged in just those frames where that side's edge of the deck is under the sea.
  claim every i, frame in result {
    every side: Side {
      frame.awash.has(side) == is_under(setting.ship.hull.deck, side, frame.pose, setting.sea, i)
    }
  }

  // The hull is only ever moved under the loading of the cargo as it is then.
  claim before Dynamics.step(_, _, _, loading, _, _, _) {
    last Cargo.loading returned latest and identical(loading, latest)
  }

  // That cargo has none of the crates that were lost in earlier steps.
  claim before Dynamics.step(_, _, _, _, _, _, _) {
    last Cargo.step(earlier, _, _, _) returned _
      and last Cargo.loading(now, _) returned _
      and follows(earlier.items, now.items)
  }

  // Nor is the hull moved with a response that was worked out for a crate that's since been lost.
  claim before Dynamics.step(response, _, _, _, _, _, _) {
    last Setting.dynamics(_, then, _) returned latest
      and identical(response, latest)
      and last Cargo.loading(now, _) returned _
      and same_aboard(then.items, now.items)
  }

  // The loading and the response are both those of a ship that never had the masts that have fallen
  // by the step's own time.
  claim before Dynamics.step(_, _, _, _, _, time, _) {
    last fallen_by(_, next) returned gone
      and (any step in (next - 1) * 5..next * 5 { identical(time, F64(step) * step_seconds) })
      and last Cargo.loading(_, parts) returned _
      and last Setting.dynamics(_, _, same_parts) returned _
      and identical(parts, setting.ship.without(gone).fixed_parts())
      and identical(parts, same_parts)
  }

  // These are looked through in every frame, so the sea's are left out: a scene may have one of
  // those for each frame of an hour.
  cues = setting.cues.filter(cue => cue.acts_on_ship())

  var voyage = Voyage(setting, start, stowed, fallen_by(cues, 0))
  var frames: List<Frame> = [voyage.frame(setting, 0)]
  for index in 0..seconds * frames_per_second {
    invariant frames.size == index + 1 and identical(frames[index].cargo, voyage.cargo)
    invariant is_latest(voyage.response)
    invariant has_her_parts(voyage.response, setting)
    invariant follows(stowed.items, voyage.cargo.items)
    invariant has_parted_on_cue(stowed, voyage.cargo, setting.cues, index)
    invariant every frame in frames { follows(stowed.items, frame.cargo.items) }
    invariant every i, frame in frames { has_parted_on_cue(stowed, frame.cargo, setting.cues, i) }
    invariant every i in 1..frames.size {
      follows(frames[i - 1].cargo.items, frames[i].cargo.items)
    }

    invariant every i in 1..frames.size {
      is_secured_on_cue(frames[i - 1].cargo, frames[i].cargo, setting.cues, i - 1)
    }

    part_lashings(edit voyage.cargo, cues, index)
    secure_crates(edit voyage.cargo, cues, index)
    fallen = fallen_by(cues, index + 1)
    spec cued = voyage.cargo
    for step in index * steps_per_frame..(index + 1) * steps_per_frame {
      invariant is_latest(voyage.response)
      invariant has_her_parts(voyage.response, setting)
      invariant step == index * steps_per_frame or identical(voyage.response.fallen, fallen)
      invariant follows(cued.items, voyage.cargo.items)
      invariant same_lashings(cued.items, voyage.cargo.items)

      voyage.step(setting, fallen, F64(step) * step_seconds)
    }

    // Those steps have undone nothing that the cues did.
    prove follows(frames[index].cargo.items, voyage.cargo.items)
    prove has_parted_on_cue(stowed, voyage.cargo, setting.cues, index + 1)
    prove is_secured_on_cue(frames[index].cargo, voyage.cargo, setting.cues, index)
    frames.push(voyage.frame(setting, index + 1))
  }

  frames
}

// Where a voyage has got to.
type Voyage { start: Pose, ship: Movement, cargo: Cargo, response: Response, losses: Losses }
  claim follows(@response.cargo.items, @cargo.items)

fn Voyage.new(setting: Setting, start: Pose, cargo: Cargo, fallen: [Size]) -> Voyage {
  claim identical(result.cargo, cargo)
  claim result.response.fallen == fallen and has_her_parts(result.response, setting)

  response = Response(setting, cargo, fallen)
  losses = Losses(cargo.loading(response.fixed).kilograms)
  Voyage { start, ship: Movement { pose: start }, cargo, response, losses }
}

// Moves the crates, and then the hull under what's left aboard.
fn Voyage.step(edit self, setting: Setting, fallen: [Size], time: F64) {
  claim follows(old @cargo.items, @cargo.items) and same_lashings(old @cargo.items, @cargo.items)
  claim @response.fallen == fallen
  claim if has_her_parts(old @response, setting) { has_her_parts(@response, setting) }

  @cargo.step(@ship, setting.sea, time)
  @response.refresh(setting, @cargo, fallen)
  loading = @cargo.loading(@response.fixed)
  @losses.weigh(loading.kilograms, time)
  lost = @losses.recent_kilograms(time)
  @ship = @response.dynamics.step(@ship, @start, loading, setting.sea, time, lost)
}

fn Voyage.frame(self, setting: Setting, index: Int) -> Frame {
  claim identical(result.cargo, @cargo) and result.fallen == @response.fallen
  claim identical(result.loading, @cargo.loading(@response.fixed))
  claim every side: Side {
    result.awash.has(side)
      == is_under(setting.ship.hull.deck, side, result.pose, setting.sea, index)
  }

  (pose, time) = (@ship.pose, F64(index) / F64(frames_per_second))
  awash = Side.all.filter(side => {
    edge = pose.place(setting.ship.hull.deck.edge(side))
    edge.y < setting.sea.height(edge.x, time)
  })

  buoyancy = @response.dynamics.center_of_buoyancy(pose, setting.sea, time)
  loading = @cargo.loading(@response.fixed)
  Frame { time, pose, cargo: @cargo, fallen: @response.fallen, loading, buoyancy, awash }
}

// Her fixed parts and her dynamics, as they were worked out for this cargo and these fallen masts.
// That's slow, so they're kept until she loses a crate or a mast.
type Response { cargo: Cargo, fallen: List<Size>, fixed: List<Part>, dynamics: Dynamics }

fn Response.new(setting: Setting, cargo: Cargo, fallen: [Size]) -> Response {
  fixed = setting.ship.without(fallen).fixed_parts()
  dynamics = setting.dynamics(cargo, fixed)
  Response { cargo, fallen, fixed, dynamics }
}

fn Response.refresh(edit self, setting: Setting, cargo: Cargo, fallen: [Size]) {
  proved require follows(@cargo.items, cargo.items)

  proof a_loss_lowers_the_count(@cargo.items, cargo.items)
  if cargo.aboard_count() != @cargo.aboard_count() or fallen != @fallen {
    self = Response(setting, cargo, fallen)
  }
}

// Whether its fixed parts are those of the setting's ship, without its fallen masts.
spec fn has_her_parts(response: Response, setting: Setting) -> Bool {
  identical(response.fixed, setting.ship.without(response.fallen).fixed_parts())
}

// Whether its dynamics are the latest that were worked out, and from its own cargo and parts.
spec fn is_latest(response: Response) -> Bool {
  last Setting.dynamics(_, then, fixed) returned dynamics
    and identical(response.dynamics, dynamics)
    and identical(response.cargo, then)
    and identical(response.fixed, fixed)
}
