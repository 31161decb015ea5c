// A fallen mast, which topples from its foot and sinks. It hits nothing, so the voyage is worked
// out first.
import math { pi }
import ./deck { Deck }
import ./frame { Frame }
import ./geometry { Point, Pose, Side, point, rotate, within_half_turn }
import ./rest { is_capsized }
import ./sea { Sea, eased }
import ./ship { Mast }
import ./timing { frames_per_second }
import ./water { gravity }

const frame_seconds = 1.0 / F64(frames_per_second)
const sinking_speed = 2.0  // m/s

// A mast that she was swinging away from its side loses that swing within this many seconds.
const braking_seconds = 0.45

// In a calm, it turns about this many radians more once it's level.
const last_turn = 0.5

// There's a pose for each frame from `first_frame`, the last in which the mast stands. Their origin
// is its foot, and it's upright at an angle of 0.
pub data Wreck { mast: Size, first_frame: Size, poses: List<Pose> }

// Returns the mast's pose in each frame from `first`, if it falls just after that one.
pub fn fall(
  mast: Mast,
  deck: Deck,
  side: Side,
  frames: [Frame],
  first: Size,
  sea: Sea,
) -> List<Pose> {
  foot = point(mast.x, deck.height)
  middle = point(0.0, mast.height / 2.0)
  calm_seconds = 2.0 * (mast.height / gravity).sqrt()  // about as long as a pole would take
  drag = pi / calm_seconds / last_turn * frame_seconds

  // The film starts from rest, so in its first frame she gives the mast no speed.
  (earlier, ship) = (frames[max(first - 1, 0)].pose, frames[first].pose)
  var before = Pose { ..earlier, origin: earlier.place(foot) }
  var latest = Pose { ..ship, origin: ship.place(foot) }
  swing = (ship.angle - earlier.angle) / frame_seconds
  angles = if is_capsized(ship) { [] } else { toppling(ship.angle, swing, side, calm_seconds) }

  var poses: List<Pose> = [latest], is_on_deck = true
  for index, frame in frames[first + 1..] {
    time = frame.time - frame_seconds
    angle = angles.get(index) else (latest.angle + (latest.angle - before.angle) / (1.0 + drag))

    // If it's under water on the wrong side, it stays on deck to come over the top.
    is_on_deck = is_on_deck
      and index < angles.size
      and not (lean(latest.angle, side) > 0.0 and is_under(latest, mast.height, sea, time))
    origin = if is_on_deck {
      frame.pose.place(foot)
    } else {
      sunk(before.place(middle), latest.place(middle), drag, sea, time) - rotate(middle, angle)
    }

    before = latest
    latest = Pose { origin, angle }
    poses.push(latest)
  }

  poses
}

// Returns the radians that a mast at this angle leans toward a side, against the horizon.
fn lean(angle: F64, side: Side) -> F64 { -side.sign * within_half_turn(angle) }

// Returns a mast's angle in each frame after it breaks, up to the first in which it lies level. It
// knows nothing of how she rolls from then on, so she can't hold it up or swing it back. Its pull
// is steady, and not gravity's, so that it goes to its own side however she was heeled.
fn toppling(start: F64, swing: F64, side: Side, calm_seconds: F64) -> List<F64> {
  pull = pi / (calm_seconds * calm_seconds)
  given = -side.sign * swing
  var angles = List<F64>(), turned = 0.0
  while lean(start, side) + turned < pi / 2.0 {
    time = (F64(angles.size) + 0.5) * frame_seconds
    kept = if given < 0.0 { given * (1.0 - eased(time / braking_seconds)) } else { given }
    turned += (kept + pull * time) * frame_seconds
    angles.push(start - side.sign * turned)
  }

  angles
}

// Whether a mast is under the sea along its whole length. Its samples have to be deep enough that
// no trough can uncover it between two of them.
fn is_under(pose: Pose, height: F64, sea: Sea, time: F64) -> Bool {
  depth = 0.05
  pieces = 1 + ((height / sea.spacing_within(depth)).to_int() else panic("waves have a length"))
  every piece in 0..=pieces {
    at = pose.place(point(0.0, height * F64(pieces - piece) / F64(pieces)))
    at.y + depth < sea.height(at.x, time)
  }
}

// Returns where a free mast's middle goes next, from where it was in the last two frames.
fn sunk(before: Point, latest: Point, drag: F64, sea: Sea, time: F64) -> Point {
  var velocity = (latest - before).scale(1.0 / frame_seconds)
  if latest.y > sea.height(latest.x, time) {
    velocity.y -= gravity * frame_seconds
  } else {
    velocity = velocity.mix(point(0.0, -sinking_speed), drag / (1.0 + drag))
  }

  latest + velocity.scale(frame_seconds)
}
