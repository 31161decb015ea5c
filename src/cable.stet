// The anchor's cable, which keeps a ship near her start in a sea that would sweep her along.
// Places here are those of her hull's center, in wavelengths to the right of where it started.

// The cable is slack until she has strayed this far.
pub const slack_length = 1.0 / 7.0

// This leaves a margin inside the quarter of a wavelength that she's promised.
const full_length = 0.24

// The higher this is, the sooner she loses her speed. Below 1, she could pass the cable's length.
const firmness = 2.0

// Grows from 0 where the slack is taken up, to 1 at the cable's full length.
fn tautness(distance: F64) -> F64 { (distance - slack_length) / (full_length - slack_length) }

// Returns where she is after a step that would have taken her from `from` to `to`, which is past
// the slack. At its full length, the cable draws her back by `pull` in each step.
pub fn brought_up(from: F64, to: F64, pull: F64) -> F64 {
  side = to.sign()
  out = max(side * from, slack_length)
  onward = to.abs() - out - pull * tautness(out).powi(2)
  if onward <= 0.0 { return side * (out + onward) }

  // It also drags on her outward speed, the more so the less room is left. So at any speed, a step
  // takes up only part of that room.
  room = max(full_length - out, 0.0)
  side * (out + onward * room / (room + firmness * tautness(to.abs()) * onward))
}

test "one step never takes her past the cable's length, at any speed" (from: i8, to: i32) {
  (start, aim) = (full_length * F64(from) / 128.0, F64(to) / 1000.0)
  if aim.abs() > slack_length {
    expect brought_up(start, aim, 0.0).abs() <= full_length + 1e-15
  }
}
