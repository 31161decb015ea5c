import ./cargo { Cargo }
import ./crate { Crate }
import ./rest
import ./samples { directed_storm }
import ./scene { Scene }
import ./sea { Sea }
import ./sketches { CueSketch, Sketch, SwellSketch, rigged_barge, waves_of }
import ./study { Study }

// Frames from the start, and metres.
type When = u16 where it < 36 * 24
type SwellHeight = u8 where it <= 14
type CrestHeight = u8 where 1 <= it <= 7

// Cues of every kind but `secure` for `rigged_barge`, which may overlap in any way.
type Storyboard {
  height: SwellHeight,
  seed: Int,
  swells: [(When, SwellHeight); 2],
  crest: (When, CrestHeight),
  lashings: (When, When),
  masts: [(When, Side); 2],
}

fn time_of(frame: Int) -> F64 { F64(frame) / 24.0 }

fn Storyboard.scene(self) -> Scene {
  var cues = List<CueSketch>()
  for (frame, height) in @swells {
    cues.push(CueSketch { at: time_of(frame), swell: F64(height) })
  }

  cues.push(CueSketch { at: time_of(16 * 24 + @crest.0 / 2), crest: F64(@crest.1) })
  cues.push(CueSketch { at: time_of(@lashings.0), lashing: "generator" })
  cues.push(CueSketch { at: time_of(@lashings.1), lashing: "records" })
  for index, (frame, side) in @masts {
    cues.push(CueSketch { at: time_of(frame), mast: index + 1, falls: side.name })
  }

  swell = SwellSketch { ..waves_of(F64(@height)), seed: @seed }
  Sketch { ..rigged_barge, swell, seconds: 36, cues }.scene()
}

type Choice = u8 where it < 7

test "a cue changes nothing before it begins" (board: Storyboard, choice: Choice) {
  set_time_limit(120s)
  var scene = board.scene()
  cued = Study(scene)
  cue = scene.cues.remove(choice)
  plain = Study(scene)

  begins = if cue.action is :crest(_) { cue.frame - 16 * 24 } else { cue.frame }
  expect cued.frames[..=begins] == plain.frames[..=begins]
  for frame in cued.frames[..=begins] {
    for x in [-150.0, 0.0, 40.0] {
      expect cued.sea.height(x, frame.time) == plain.sea.height(x, frame.time)
    }
  }
}

test "the sea doesn't jump, wherever a cue begins or ends" (board: Storyboard) {
  scene = board.scene()
  sea = Sea(scene.swell, scene.cues)
  for cue in scene.cues {
    for seconds in [-16.0, 0.0, 8.0, 16.0] {
      for x in -400..=400 by 50 {
        (at, time) = (F64(x), cue.time() + seconds)
        expect sea.height(at, time - 1e-6).is_near(sea.height(at, time + 1e-6), 1e-3)
      }
    }
  }
}

test "each lashing and each mast holds until its own cue, and no longer" (board: Storyboard) {
  set_time_limit(120s)
  for index, frame in Study(board.scene()).frames {
    [records, generator, _] = frame.cargo.items else panic("she has three crates")
    for (item, x, parts) in [
      (generator, 0.0, board.lashings.0),
      (records, -3.0, board.lashings.1),
    ] {
      expect item.is_lashed() == (index <= parts)
      if index <= parts { expect item.place == :on_deck(x, 0.0) }
    }

    var kilograms = 615_000
    if index <= board.masts[0].0 { kilograms += 4000 }
    if index <= board.masts[1].0 { kilograms += 10_000 }
    aboard = frame.cargo.items.filter(item => item.is_aboard())
    expect frame.loading.kilograms == kilograms + aboard.sum(item => item.crate.tonnes.units)
  }
}

// Counts the barge's crates from the left.
type Which = u8 where it < 3

test "a secure cue changes nothing before it, and holds any crate that's still aboard" (
  board: Storyboard,
  which: Which,
  wait: When,
) {
  set_time_limit(120s)
  var scene = Scene { ..board.scene(), seconds: 40 }
  plain = Study(scene)
  loose_from = [board.lashings.1 + 1, board.lashings.0 + 1, 0][which]
  cued_at = Int(loose_from) + Int(wait) % (40 * 24 - Int(loose_from))
  scene.cues.push(Cue { frame: cued_at, action: :secure(scene.cargo.items[which].crate.name) })
  scene.cues.sort_by(cue => cue.frame)
  frames = Study(scene).frames
  expect frames[..=cued_at] == plain.frames[..=cued_at]

  :on_deck(x, _) = frames[cued_at].cargo.items[which].place else {
    expect frames == plain.frames
    return
  }

  for frame in frames[cued_at + 1..] {
    expect frame.cargo.items[which].place == :on_deck(x, 0.0)
    expect frame.cargo.items[which].is_lashed()

    // No crate passes into it. Each is 1.2 m wide.
    for index, item in frame.cargo.items {
      if index != which and item.place is :on_deck(other, _) {
        expect (other - x) * F64((index - which).sign()) > 1.2 - 1e-6
      }
    }
  }
}

test "a secured crate weighs on her where it stands, like one that was stowed lashed there" {
  cues = [CueSketch { at: 0.0, lashing: "generator" }, CueSketch { at: 3.0, secure: "generator" }]
  var scene = Sketch { ..rigged_barge, cues }.scene()
  scene.ship.weights[0].x = 1.0
  caught = Study(scene)
  :on_deck(x, _) = caught.frames[3 * 24].cargo.items[1].place else panic("it's caught in time")
  expect x > 1.0

  aboard = caught.last_frame().cargo.items.filter(item => item.is_aboard())
  crates = aboard.map(item => {
    :on_deck(now, _) = item.place else panic("it's aboard")
    Crate { ..item.crate, x: now, lashed: true }
  })

  stowed = Study(Scene { ..scene, cargo: Cargo(crates, scene.ship.hull.deck, 3.0), cues: [] })
  expect crates[1].x == x and caught.last_frame().loading == stowed.loading
  expect caught.last_frame().pose.angle.is_near(stowed.at_rest.angle, 1e-4)
  expect caught.ending_curves == stowed.curves
}

test "water from a big wave is flagged just where the deck's edge is under it" {
  cues = [CueSketch { at: 16.0, crest: 7.0 }, CueSketch { at: 32.0, crest: 7.0 }]
  study = Sketch { ..rigged_barge, cues }.study()
  for frame in study.frames {
    for side in Side.all {
      edge = frame.pose.place(study.scene.ship.hull.deck.edge(side))
      expect frame.awash.has(side) == (study.sea.height(edge.x, frame.time) > edge.y)
    }
  }

  expect study.frames.any(frame => not frame.awash.is_empty()) and study.heave() > 10.0
}

test "the sample starts gently, takes the big wave aboard, and loses her generator and her mast" {
  study = directed_storm().study()
  for frame in study.frames[..10 * 24] {
    expect frame.awash.is_empty() and frame.pose.angle.abs().to_degrees() < 8.0
  }

  expect not study.frames[30 * 24].awash.is_empty()
  ending = study.last_frame()
  expect ending.cargo.items.any(item => item.crate.name == "generator" and not item.is_aboard())
  expect ending.fallen == [0] and not study.frames.any(frame => rest.is_capsized(frame.pose))
}
