// A fallen mast, which topples from its foot and sinks. It hits nothing, so the voyage is worked
// out first.
import math { pi }
import ./geometry { Pose, point }
import ./hull { Deck, Side }
import ./motion { Movement }
import ./sea { Sea }
import ./ship { Mast }
import ./voyage { Frame, frames_per_second }
import ./water { gravity }

const frame_seconds = 1.0 / F64(frames_per_second)
const sinking_speed = 2.0  // m/s

// Once it's free of the deck, it turns about this many radians more.
const last_turn = 0.5

// There's a pose for each frame from `first_frame`, the last in which the mast stands. Their origin
// is its foot, and it's upright at an angle of 0.
pub data Wreck { mast: Size, first_frame: Size, poses: List<Pose> }

// Returns the mast's pose in each of these frames, if it falls just after the first.
pub fn fall(mast: Mast, deck: Deck, side: Side, frames: [Frame], sea: Sea) -> List<Pose> {
  // It's hinged at its foot until it lies along the deck. That's scripted, so that it goes to its
  // own side however she's heeled, but it takes about as long as a pole would.
  seconds = 2.0 * (mast.height / gravity).sqrt()
  var poses = List<Pose>()
  for frame in frames {
    progress = F64(poses.size) * frame_seconds / seconds
    if progress > 1.0 { break }
    poses.push(Pose {
      origin: frame.pose.place(point(mast.x, deck.height)),
      angle: frame.pose.angle - side.sign * pi / 2.0 * progress * progress,
    })
  }

  if poses.size == frames.size { return poses }

  // From there its middle goes on with the speed that it had.
  middle = point(0.0, mast.height / 2.0)
  (before, latest) = (poses[poses.size - 2], poses[poses.size - 1])
  var body = Movement {
    pose: Pose { origin: latest.place(middle), angle: latest.angle },
    velocity: (latest.place(middle) - before.place(middle)).scale(1.0 / frame_seconds),
    spin: (latest.angle - before.angle) / frame_seconds,
  }

  drag = pi / seconds / last_turn * frame_seconds
  for frame in frames[poses.size..] {
    body = sunk(body, drag, sea, frame.time - frame_seconds)
    poses.push(body.about(middle.scale(-1.0)).pose)
  }

  poses
}

// Returns a free mast's movement one frame later.
fn sunk(body: Movement, drag: F64, sea: Sea, time: F64) -> Movement {
  var next = body
  if body.pose.origin.y > sea.height(body.pose.origin.x, time) {
    next.velocity.y -= gravity * frame_seconds
  } else {
    next.velocity = body.velocity.mix(point(0.0, -sinking_speed), drag / (1.0 + drag))
  }

  next.spin /= 1.0 + drag
  next.advanced(frame_seconds)
}
