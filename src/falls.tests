// Holds a mast's fall to the rules in NOTES.md, as a viewer would: from where its two ends are in
// each frame, against the horizon and the sea. It shares none of the code that makes the fall.
import math { pi }
import ./cue { Cue }
import ./geometry { Point, Side, point, within_half_turn }
import ./study { Study }

pub data Ends { foot: Point, tip: Point }

// Returns the radians from upright toward this side.
pub fn Ends.lean(self, side: Side) -> F64 {
  (side.sign * (@tip.x - @foot.x)).atan2(@tip.y - @foot.y)
}

pub fn Ends.is_under(self, study: Study, index: Size) -> Bool {
  every twentieth in 0..=20 {
    at = @tip.mix(@foot, F64(twentieth) / 20.0)
    at.y < study.sea.height(at.x, F64(index) / 24.0)
  }
}

// Returns how long a mast takes to lie level, on an upright ship in a calm.
pub fn calm_seconds(height: F64) -> F64 { 3.83 * (height / 36.0).sqrt() }

// `path` has the mast in every frame of the film, which has to last until it has sunk. While
// it topples, its foot may be `foot_error` metres from its place on her deck.
pub fn expect_a_believable_fall(study: Study, cue: Cue, path: [Ends], foot_error: F64 = 0.0) {
  :mast(index, side) = cue.action else panic("the cue is a mast's")
  mast = study.scene.ship.masts[index]
  foot = point(mast.x, study.scene.ship.hull.deck.height)
  feet = study.frames.map(frame => frame.pose.place(foot))
  if study.frames[cue.frame].pose.angle.cos() >= 0.0 {
    last_on_deck = expect_to_topple(study, cue.frame, side, mast.height, path)
    for at in 0..=last_on_deck { expect (path[at].foot - feet[at]).length() <= foot_error }
  }

  backswing = max(-turn_into(cue.frame, side, path), 0.0) * mast.height
  expect_no_jump(cue.frame, backswing, feet, path)

  last = path.size - 1
  expect path[last].is_under(study, last)
  expect path[last].foot.y + path[last].tip.y < path[last - 24].foot.y + path[last - 24].tip.y - 2.0
}

// Returns the first frame in which the mast lies level, or is wholly under on its own side.
fn expect_to_topple(study: Study, cue: Size, side: Side, height: F64, path: [Ends]) -> Size {
  seconds = calm_seconds(height)
  swing = turn_into(cue, side, path)

  // Its first turn is hers, plus what it would be in a calm. The film has hers to 0.01°.
  from_rest = pi / 2.0 / (24.0 * seconds).powi(2)
  error = 0.01 * swing.abs() + 0.02.to_radians()
  expect turn_into(cue + 1, side, path).is_near(swing + from_rest, error)

  var lean = path[cue].lean(side), index = cue
  while lean < pi / 2.0 and not (lean > 0.0 and path[index].is_under(study, index)) {
    index += 1
    turn = turn_into(index, side, path)
    lean += turn
    expect F64(index - cue) / 24.0 <= 2.0 * seconds + 1.0
    if index - cue > 12 {
      expect turn > 0.0 and turn >= turn_into(index - 1, side, path)
    }

    if swing >= 0.0 { expect turn > 0.0 }
  }

  index
}

// Returns how much the lean grew on the way into this frame. The film starts from rest.
fn turn_into(index: Size, side: Side, path: [Ends]) -> F64 {
  within_half_turn(path[index].lean(side) - path[max(index - 1, 0)].lean(side))
}

// An end jumps if it goes much further in a frame than the mast just did, unless the deck jolts it.
// The tip also has to lose any backswing, in metres a frame, within the first twelve frames.
fn expect_no_jump(cue: Size, backswing: F64, feet: [Point], path: [Ends]) {
  for index in cue + 1..path.size {
    (earlier, before, now) = (path[max(index - 2, 0)], path[index - 1], path[index])
    jolt = (feet[index] - feet[index - 1].scale(2.0) + feet[max(index - 2, 0)]).length()
    pace = max((before.foot - earlier.foot).length(), (before.tip - earlier.tip).length())
    expect (now.foot - before.foot).length() < 1.1 * pace + jolt + 0.05
    braking = if index - cue <= 12 { backswing / 12.0 } else { 0.0 }
    expect (now.tip - before.tip).length() < 1.1 * pace + jolt + braking + 0.05
  }
}
