// The anchor's cable, which keeps a ship near her start in a sea that would sweep her along. It
// holds her hull's center, which may swing far from a center of gravity that's high up a mast.
import ./water { gravity }

// She only has a cable if the swell is at least this many times as long as her beam and her depth.
const shortest_swell = 10.0

// The cable is slack until she has strayed this many wavelengths.
const slack_length = 1.0 / 7.0

// This leaves a margin inside the quarter of a wavelength that she's promised.
const full_length = 0.24

// The higher this is, the sooner she loses her speed. Below 1, she could pass the cable's length.
const firmness = 2.0

// `home` is the x of her hull's center in the first frame. Losing a crate or a mast doesn't move
// it, since she's promised to stay near where she really started.
pub type Cable { home: F64, wavelength: F64 }

// Returns the cable of a ship whose larger dimension is `size`, if she has one in this swell.
pub fn Cable.of(size: F64, home: F64, wavelength: F64) -> Cable? {
  if size > wavelength / shortest_swell { none } else { Cable { home, wavelength } }
}

// Returns the sideways speed that the cable adds to a step of this many seconds, which would take
// her hull's center from `x` to `next_x`. It's none if the cable is slack there.
pub fn Cable.tug(self, x: F64, next_x: F64, seconds: F64) -> F64? {
  (from, to) = ((x - @home) / @wavelength, (next_x - @home) / @wavelength)
  if to.abs() <= slack_length { return none }
  pull = gravity * seconds * seconds / @wavelength
  (brought_up(from, to, pull) - to) * @wavelength / seconds
}

// Grows from 0 where the slack is taken up, to 1 at the cable's full length.
fn tautness(distance: F64) -> F64 { (distance - slack_length) / (full_length - slack_length) }

// Returns where she is after a step that would have taken her from `from` to `to`, which is past
// the slack. At its full length, the cable draws her back by `pull` in each step. All three are
// in wavelengths.
fn brought_up(from: F64, to: F64, pull: F64) -> F64 {
  side = to.sign()
  out = max(side * from, slack_length)
  onward = to.abs() - out - pull * tautness(out).powi(2)
  if onward <= 0.0 { return side * (out + onward) }

  // It also drags on her outward speed, the more so the less room is left. So at any speed, a step
  // takes up only part of that room.
  room = max(full_length - out, 0.0)
  side * (out + onward * room / (room + firmness * tautness(to.abs()) * onward))
}

test "one step never takes her past the cable's length, at any speed" (from: i8, to: i32) {
  (start, aim) = (full_length * F64(from) / 128.0, F64(to) / 1000.0)
  if aim.abs() > slack_length {
    expect brought_up(start, aim, 0.0).abs() <= full_length + 1e-15
  }
}
