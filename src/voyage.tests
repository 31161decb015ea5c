import math { tau }
import ./drawing
import ./geometry { Bounds, point }
import ./hull { Hull }
import ./mass { Loading, Tonnes }
import ./samples { Shape, Tenths }
import ./scene { Scene }
import ./sea { Swell }
import ./ship { Mast, Weight }
import ./sketches {
  CrateSketch, CueSketch, HullSketch, MastSketch, Sketch, SwellSketch, Tonnage, WeightSketch,
  ballast, bare_barge, box, rigged_barge, waves_of,
}

// Her swell is under six times as long as she is wide.
const barge_in_a_short_sea = Sketch {
  ..bare_barge,
  swell: SwellSketch { height: 3.0, period: 6.0 },
}

// Lets her go on her beam ends, so that all her loose crates fall off in the first step.
fn poses_after_a_knockdown(scene: Scene) -> List<Pose> {
  start = Pose { origin: point(0.0, 0.0), angle: 1.6 }
  sail(Setting(scene), start, scene.cargo, 10).map(frame => frame.pose)
}

test "from the step in which crates are lost, she moves exactly as if she'd never had them" {
  engine = CrateSketch { name: "engine", tonnes: 9, x: -2.0, lashed: true }
  lead = CrateSketch { name: "lead", tonnes: 60, x: 3.0, size: 2.0 }
  tea = CrateSketch { name: "tea", tonnes: 0.1, x: -4.0 }
  laden = Sketch { ..barge_in_a_short_sea, crates: [engine, lead, tea] }.scene()
  never_had_them = Sketch { ..barge_in_a_short_sea, crates: [engine] }.scene()
  empty = barge_in_a_short_sea.scene()
  expect poses_after_a_knockdown(laden) == poses_after_a_knockdown(never_had_them)
  expect poses_after_a_knockdown(never_had_them) != poses_after_a_knockdown(empty)
}

test "from the step in which a mast falls, she moves exactly as if she'd never had it" {
  number = each(1, 2)
  cue = CueSketch { at: 0.0, mast: number, falls: "left" }
  cued = Sketch { ..rigged_barge, swell: waves_of(3.0), cues: [cue] }.scene()
  rigged = Scene { ..cued, cues: [] }
  var never_had_it = copy rigged
  _ = never_had_it.ship.masts.remove(number - 1)
  expect poses_after_a_knockdown(cued) == poses_after_a_knockdown(never_had_it)
  expect poses_after_a_knockdown(cued) != poses_after_a_knockdown(rigged)
}

test "her response doesn't depend on where the crates had slid to when it was worked out" {
  lead = CrateSketch { name: "lead", tonnes: 60, x: 0.0, size: 2.0 }
  scene = Sketch { ..barge_in_a_short_sea, crates: [lead] }.scene()
  heeled = Movement { pose: Pose { origin: point(0.0, 0.0), angle: 0.3 } }
  var shifted = copy scene.cargo
  for _ in 0..120 { shifted.step(heeled, Sea(scene.swell), 0.0) }
  expect shifted != scene.cargo and shifted.aboard_count() == 1
  (setting, fixed) = (Setting(scene), scene.ship.fixed_parts())
  expect setting.dynamics(shifted, fixed) == setting.dynamics(scene.cargo, fixed)
}

test "a frame has the ship as she is at its own time" {
  scene = barge_in_a_short_sea.scene()
  setting = Setting(scene)
  loading = scene.cargo.loading(scene.ship.fixed_parts())
  dynamics = setting.dynamics(scene.cargo, scene.ship.fixed_parts())
  start = rest.settle(setting.ship.hull, loading)
  var ship = Movement { pose: start }, steps = 0
  for frame in sail(setting, start, scene.cargo, 10) {
    while F64(steps) * step_seconds < frame.time - 1e-9 {
      ship = dynamics.step(ship, start, loading, setting.sea, F64(steps) * step_seconds)
      steps += 1
    }

    expect frame.pose == ship.pose
  }
}

// Her swell is thirty times as long as she is wide.
const boat = Sketch {
  hull: HullSketch {
    outline: "M 0 0 H 4 V 1.2 L 3 2.2 H 1 L 0 1.2 Z",
    beam: 4.0,
    length: 12.0,
    tonnes: 25,
  },
  weights: [WeightSketch { ..ballast, tonnes: 25, y: 0.4 }],
  swell: SwellSketch { height: 6.0, period: 9.0, chop: 0.5 },
  seconds: 45,
}

fn frames_of(scene: Scene) -> List<Frame> {
  setting = Setting(scene)
  start = rest.starting_pose(setting.ship.hull, scene.cargo.loading(setting.ship.fixed_parts()))
  sail(setting, start, scene.cargo, scene.seconds)
}

fn has_a_dry_corner(hull: Hull, frame: Frame, sea: Sea) -> Bool {
  frame.pose.place_all(hull.outline).any(corner => corner.y > sea.height(corner.x, frame.time))
}

fn displaced(hull: Hull, frame: Frame, sea: Sea) -> F64 {
  outline = frame.pose.place_all(hull.outline)
  bounds = Bounds.of(outline)
  hull.displacement(sea.surface(bounds.left, bounds.right, 20, frame.time).submerged(outline))
}

test "neither the sample ship nor a boat sinks inside a smooth wave" {
  set_time_limit(120s)
  (sketch, height) = each((Sketch.read(samples.radio_ship), 10.0), (boat, 6.0))
  var scene = sketch.scene()
  scene.swell = Swell { ..scene.swell, height, seed: each(1..=40) }
  (hull, sea) = (scene.ship.hull, Sea(scene.swell))
  for frame in frames_of(scene) {
    expect has_a_dry_corner(hull, frame, sea)

    // She keeps near her waterline, neither deep in a wave nor thrown out of it.
    weight = F64(frame.loading.kilograms)
    expect displaced(hull, frame, sea).is_near(weight, 0.3 * (hull.capacity() - weight))
  }
}

type Metres = u8 where 4 <= it <= 25

// Returns the number that's this many tenths of the way from one limit to the other.
fn between(hardest: F64, easiest: F64, tenths: Tenths) -> F64 {
  (hardest * F64(10 - tenths) + easiest * F64(tenths)) / 10.0
}

// Any ship that NOTES.md calls ordinary. Drawn numbers lean toward 0, so that's her hardest case.
type Ordinary {
  shape: Shape,
  beam: Metres,
  depth: Tenths,
  lightness: Tenths,
  balance: (i8, i8),  // fiftieths of her beam, from the middle of her section
}

fn Ordinary.ship(self) -> Ship {
  drawn = drawing.read_outline(@shape.path)
  bounds = Bounds.of(drawn)
  stretch = between(0.35, 0.9, @depth) * bounds.width() / bounds.height()
  hull = Hull(drawn.map(corner => point(corner.x, corner.y * stretch)), F64(@beam), 30.0)
  kilograms = (hull.capacity() * between(0.75, 0.001, @lightness)).floor().to_int()
    else panic("the capacity is a number")
  center = hull.center() + point(F64(@balance.0), F64(@balance.1)).scale(hull.beam / 50.0)

  // All but a kilogram of her is in one block.
  (tonnes, side) = (Tonnes(0.001) * (kilograms - 1), 0.6.sqrt() * hull.beam)
  block = Weight { name: "all", tonnes, x: center.x, y: center.y, width: side, height: side }
  Ship { name: "Ordinary", hull, tonnes: 0.001, weights: [block], masts: [] }
}

// Any swell that's at least ten times as long as a ship's beam and depth, but for its height.
type LongSwell { length: Tenths, smoothness: Tenths, seed: Int, from: Side }

fn LongSwell.period(self, hull: Hull) -> F64 {
  shortest = (10.0 * max(hull.beam, hull.deck.height) * tau / 9.81).sqrt()
  between(shortest, 30.0, @length)
}

// Cues fall on frames, so a swell that has them gets its period rounded up to this many.
fn LongSwell.period_in_frames(self, hull: Hull) -> Int {
  (@period(hull) * 24.0).ceil().to_int() else panic("a period is a number")
}

fn LongSwell.steepest(self, period: F64) -> Swell {
  chop = between(1.0, 0.0, @smoothness)
  flat = Swell { height: 0.0, period, chop, seed: @seed, from: @from }
  Swell { ..flat, height: min(flat.breaking_height(), 40.0) }
}

fn with_an_empty_deck(ship: Ship, swell: Swell, seconds: Int, cues: [Cue] = []) -> Scene {
  cargo = Cargo([], ship.hull.deck, 3.0)
  Scene { ship, cargo, roll_damping: 0.08, swell, seconds, cues: cues.sorted_by(cue => cue.frame) }
}

test "an ordinary ship is never wholly under the sea, in any swell" (
  ordinary: Ordinary,
  waves: LongSwell,
  gentleness: Tenths,
) {
  set_time_limit(120s)
  ship = ordinary.ship()
  var swell = waves.steepest(waves.period(ship.hull))
  swell.height = between(swell.height, 0.0, gentleness)
  expect_to_stay_on_top(with_an_empty_deck(ship, swell, seconds: 40))
}

test "nor is she under the highest cued waves, whenever the swell turns" (
  ordinary: Ordinary,
  waves: LongSwell,
  starts_calm: Bool,
  turn: Tenths,
) {
  set_time_limit(120s)
  ship = ordinary.ship()
  frames = waves.period_in_frames(ship.hull)
  steepest = waves.steepest(F64(frames) / 24.0)
  (first, second) = if starts_calm { (0.0, steepest.height) } else { (steepest.height, 0.0) }
  cues = [
    Cue { frame: frames * Int(turn) / 2, action: :swell(second, steepest.period) },
    Cue { frame: 2 * frames, action: :crest(steepest.height / 2.0) },
    Cue { frame: 4 * frames, action: :crest(steepest.height / 2.0) },
  ]

  swell = Swell { ..steepest, height: first }
  expect_to_stay_on_top(with_an_empty_deck(ship, swell, seconds: 6 * frames / 24, cues: cues))
}

fn expect_to_stay_on_top(scene: Scene) {
  (hull, sea) = (scene.ship.hull, Setting(scene).sea)
  for frame in frames_of(scene) {
    expect has_a_dry_corner(hull, frame, sea)

    // The tip of a corner wouldn't do on film.
    reserve = hull.capacity() - F64(frame.loading.kilograms)
    expect hull.capacity() - displaced(hull, frame, sea) > 0.05 * reserve
  }
}

test "the sample ship isn't tamed: over forty seeds she rolls about 32°, and mostly takes water" {
  set_time_limit(120s)
  var scene = Scene.read(samples.radio_ship), rolls = List<F64>(), wet_count = 0
  for seed in 1..=40 {
    scene.swell.seed = seed
    frames = frames_of(scene)
    rolls.push(frames.map(frame => frame.pose.angle.abs()).max() else panic("a film has frames"))
    if frames.any(frame => not frame.awash.is_empty()) { wet_count += 1 }
  }

  rolls.sort_by(roll => roll)
  expect 28.0 <= ((rolls[19] + rolls[20]) / 2.0).to_degrees() <= 37.0
  expect wet_count >= 30
}

// Her mast weighs more than she has buoyancy to spare.
const nearly_full = Sketch {
  ..bare_barge,
  hull: HullSketch { ..box, tonnes: 100 },
  weights: [WeightSketch { ..ballast, tonnes: 820, y: 0.5 }],
  masts: [MastSketch { height: 2.0, tonnes: 300 }],
  seconds: 40,
  cues: [CueSketch { at: 1.0, mast: 1, falls: "left" }],
}

test "a nearly full ship rises smoothly when a heavy mast falls, and doesn't jump" {
  heights = frames_of(nearly_full.scene()).map(frame => frame.pose.origin.y)
  expect heights[24].is_near(-1220.0 / 205.0, 1e-6) and heights[960].is_near(-920.0 / 205.0, 0.001)

  // She has 1.46 m to rise, and her buoyancy alone brings her up at about a metre a second.
  for index in 1..heights.size {
    expect (heights[index] - heights[index - 1]).abs() < 1.5 / 24.0
  }
}

// Returns how far to the right of its start the hull's center is in each frame, in wavelengths.
fn strays(scene: Scene, frames: [Frame]) -> List<F64> {
  center = scene.ship.hull.center()
  start = frames[0].pose.place(center).x
  frames.map(frame => (frame.pose.place(center).x - start) / scene.swell.wavelength())
}

// Eight periods of a long swell that's at least half as high as it could be.
type Storm { waves: LongSwell, gentleness: Tenths, has_crests: Bool }

fn Storm.around(self, ship: Ship, other_cues: [Cue] = []) -> Scene {
  frames = @waves.period_in_frames(ship.hull)
  steepest = @waves.steepest(F64(frames) / 24.0)
  highest = steepest.height
  crests = [3, 5][..].map(at => Cue { frame: at * frames, action: :crest(highest / 2.0) })
  swell = Swell { ..steepest, height: between(highest, highest / 2.0, @gentleness) }
  cues = if @has_crests { crests + other_cues } else { other_cues }
  with_an_empty_deck(ship, swell, seconds: 8 * frames / 24, cues: cues)
}

test "any ship within a tenth of the wavelength stays within a quarter of it of her start" (
  shape: Shape,
  beam: Metres,
  lightness: Tenths,
  mast: (u8, u16),  // its height in quarters of her beam, and the frame in which it falls
  balance: (i8, i8),
  storm: Storm,
) {
  set_time_limit(120s)
  hull = Hull(drawing.read_outline(shape.path), F64(beam - 3) / 2.0 + 0.5, 30.0)
  third = (hull.capacity() * between(0.33, 0.001, lightness)).floor().to_int()
    else panic("the capacity is a number")
  tonnes = Tonnes(0.001) * third
  at = point(F64(balance.0), F64(balance.1)).scale(hull.beam / 10.0)
  ship = Ship {
    name: "Any",
    hull,
    tonnes,
    weights: [Weight { name: "block", tonnes, x: at.x, y: at.y }],
    masts: [Mast { tonnes, height: F64(Int(mast.0) + 1) * hull.beam / 4.0 }],
  }

  scene = storm.around(ship, [Cue { frame: mast.1 % 1500, action: :mast(0, :left) }])
  expect strays(scene, frames_of(scene)).all(stray => stray.abs() <= 0.25)
}

test "her cable does nothing within a seventh of a wavelength, and then brings her up smoothly" (
  ordinary: Ordinary,
  storm: Storm,
) {
  set_time_limit(120s)
  scene = storm.around(ordinary.ship())
  setting = Setting(scene)
  (hull, sea, fixed) = (setting.ship.hull, setting.sea, setting.ship.fixed_parts())
  (loading, center) = (Loading.of(fixed), hull.center())
  dynamics = setting.dynamics(scene.cargo, fixed)
  start = rest.starting_pose(hull, loading)
  var now = Movement { pose: start }, last_x = start.place(center).x
  var hardest = 3.0 * 9.81 * step_seconds * step_seconds
  for step in 0..scene.seconds * steps_per_second {
    // A ship that started just here would have all of her cable slack.
    time = F64(step) * step_seconds
    free = dynamics.step(now, now.pose, loading, sea, time)
    held = dynamics.step(now, start, loading, sea, time)
    (x, free_x) = (now.pose.place(center).x, free.pose.place(center).x)
    if (free_x - start.place(center).x).abs() < sea.swell.wavelength() / 7.0 - 1e-9 {
      expect held == free
    }

    // The cable adds under three gravities, unless the sea itself has jolted her harder. It does
    // that to a light hull as she lands, and may send her outward with little room left.
    coasting = 2.0 * x - last_x
    jolt = (free_x - coasting).abs()
    hardest = max(hardest, max(jolt, (free.velocity.x - now.velocity.x).abs() * step_seconds))
    expect (held.pose.place(center).x - coasting).abs() - jolt < hardest
    last_x = x
    now = held
  }
}

test "on her cable, she goes on swaying and rolling" (ordinary: Ordinary, storm: Storm) {
  set_time_limit(120s)
  scene = storm.around(ordinary.ship())
  frames = frames_of(scene)
  across = strays(scene, frames)
  expect across.all(stray => stray.abs() <= 0.25)

  // Out there, she never lies still for two periods, as she would against a wall.
  span = frames.size / 4
  for first in span / 2..frames.size - span by span / 2 {
    swing = Bounds.of(
      List.filled_by(span, at => point(across[first + at], frames[first + at].pose.angle))
    )
    if max(-swing.left, swing.right) > 1.0 / 7.0 {
      expect swing.width() > 0.005 and swing.height() > 0.01
    }
  }
}

fn radio_ship_in_a_gale(seed: Int) -> Scene {
  scene = Scene.read(samples.radio_ship)
  Scene { ..scene, swell: Swell { ..scene.swell, height: 15.0, seed } }
}

test "a heavy sea doesn't carry either sample ship away" {
  scene = each(radio_ship_in_a_gale(31), Scene.read(samples.top_heavy))
  expect strays(scene, frames_of(scene)).all(stray => stray.abs() <= 0.25)
}

test "the sample ship is never snubbed much harder than the same waves push her" {
  set_time_limit(120s)
  scene = radio_ship_in_a_gale(each(31..=40))
  across = frames_of(scene).map(frame => frame.pose.place(scene.ship.hull.center()).x)

  // With no cable, these waves reach 1.1 times gravity.
  for index in 2..across.size {
    change = across[index] - 2.0 * across[index - 1] + across[index - 2]
    expect change.abs() * 24.0 * 24.0 < 1.3 * 9.81
  }
}

test "a ship that's over a tenth of the wavelength has no cable" {
  scene = barge_in_a_short_sea.scene()
  (setting, fixed) = (Setting(scene), scene.ship.fixed_parts())
  (dynamics, loading) = (setting.dynamics(scene.cargo, fixed), Loading.of(fixed))
  start = rest.settle(scene.ship.hull, loading)
  far = Movement { pose: Pose { ..start, origin: start.origin + point(13.0, 0.0) } }
  expect dynamics.step(far, start, loading, setting.sea, 9.0)
    == dynamics.step(far, far.pose, loading, setting.sea, 9.0)
}

test "in a heavy sea, she's still there to be lifted by a cued crest" {
  scene = Scene { ..radio_ship_in_a_gale(37), cues: [Cue { frame: 30 * 24, action: :crest(8.0) }] }
  center = frames_of(scene)[30 * 24].pose.place(scene.ship.hull.center())
  expect Setting(scene).sea.height(center.x, 30.0) > 0.0
}

// The ways in which a ship can lose a load that's on her deck.
type Parting = mast_falls | lashing_parts | slides_off

// Sails a box that's upside down in a calm, or else one that lists, as she loses a load.
// Returns how far her hull's center rises in each frame.
fn rises_after(parting: Parting, tonnes: Int, reserve: Int, is_capsized: Bool) -> List<F64> {
  load = Tonnage(1) * tonnes
  fill = WeightSketch {
    ..ballast,
    tonnes: Tonnage(1) * (1229 - reserve - tonnes),
    y: if is_capsized { 6.0 } else { 0.0 },
  }

  ship = Sketch {
    ..bare_barge,
    hull: HullSketch { ..box, tonnes: 1, rail_holds: 0.0 },
    weights: [fill],
  }

  lead = CrateSketch { name: "lead", tonnes: load, x: 4.5, size: 1.0, slips_at: 0.0 }
  sketch = match parting {
    :mast_falls => Sketch {
      ..ship,
      masts: [MastSketch { height: 1.0, tonnes: load, x: 4.5 }],
      cues: [CueSketch { at: 1.0, mast: 1, falls: "left" }],
    }
    :lashing_parts => Sketch {
      ..ship,
      crates: [CrateSketch { ..lead, lashed: true }],
      cues: [CueSketch { at: 1.0, lashing: "lead" }],
    }
    :slides_off => Sketch { ..ship, crates: [lead] }
  }

  scene = sketch.scene()
  loading = scene.cargo.loading(scene.ship.fixed_parts())
  frames = sail(Setting(scene), rest.settle(scene.ship.hull, loading), scene.cargo, 6)
  heights = frames.map(frame => frame.pose.place(scene.ship.hull.center()).y)
  expect frames[3 * 24].loading.kilograms == loading.kilograms - 1000 * tonnes
  List.filled_by(heights.size - 1, index => heights[index + 1] - heights[index])
}

type Load = u16 where 50 <= it <= 500

test "losing a crate, cued or not, jolts her no more than losing a mast of its weight" (
  tonnes: Load,
  reserve: u8,
  is_capsized: Bool,
) {
  fastest = Parting.all.map(parting => {
    rises_after(parting, tonnes, Int(reserve) + 1, is_capsized).max()
      else panic("a film has frames")
  })

  // On a deck that's right way up, the crate has slid a little further out by the time it goes.
  expect fastest[1] <= 1.1 * fastest[0] and fastest[2] <= 1.1 * fastest[0]
}
