import ./cinema { Screen, Shot, watch }
import ./cue { Cue }
import ./falls { Ends, expect_a_believable_fall }
import ./player { Picture }
import ./samples { Rough, Shape, directed_storm, radio_ship_in }
import ./scene { Scene }
import ./sea { Swell }
import ./sketches {
  CrateSketch, CueSketch, HullSketch, MastSketch, Sketch, SwellSketch, Tonnage, WeightSketch,
  ballast, bare_barge, box, calm, rigged_barge, waves_of,
}

test "the wide shot has the top of the mast, and the keel, in every frame" {
  study = radio_ship_in(each(0.0, 4.0, 15.0))
  view = wide_view(study)
  for frame in study.frames {
    for at in frame.pose.place_all([point(0.0, 0.0), point(0.0, 6.6 + 36.0)]) {
      expect view.left < at.x < view.right and view.bottom < at.y < view.top
    }
  }
}

test "the film turns the ship by each frame's roll, clockwise on the page" {
  study = radio_ship_in(4.0)
  rolls = study.frames[300..310].map(frame => "{-frame.pose.angle.to_degrees().round_to(2)}")
  expect draw(study).contains(rolls.join(";"))
}

test "a name can't add markup to the film" {
  var study = radio_ship_in(0.0)
  study.scene.ship.name = "<script>&"
  study.scene.ship.weights[0].name = "<script>"
  expect not draw(study).contains("<script")
}

test "a lashed crate is drawn at one place on the ship, and a lost one changes places with its double" {
  study = radio_ship_in(10.0)
  stage = Stage(study)
  expect study.last_frame().cargo.overboard_count() > 0
  for index, item in study.last_frame().cargo.items {
    drawing = stage.crate_on_deck(index).text()
    expect drawing.contains("<animate") == not item.crate.lashed
    expect drawing.contains("inline;none") == not item.is_aboard()
    expect stage.lost_crates().text().contains(">{item.crate.name}<") == not item.is_aboard()
  }
}

test "the whole film runs on one clock" { expect draw(radio_ship_in(4.0)).count("<svg") == 1 }

test "the hull on screen has the upright sides that were drawn under a thin deck" {
  for shot in watch(Sketch { ..samples.pontoon, seconds: 1 }.study())[0].shots {
    expect shot.hull.size == 8
    for (x, y) in [(7.0, 2.0), (7.0, 1.9), (5.0, 1.9), (5.0, -4.0)] {
      for side in Side.all {
        expect shot.hull.any(corner => (corner - point(side.sign * x, y)).length() < 0.01)
      }
    }
  }
}

test "in a calm, the hull on screen displaces the ship's weight" {
  sketch = Sketch {
    hull: HullSketch { outline: each(Shape.all).path, beam: 20.0, length: 100.0, tonnes: 150 },
    weights: [WeightSketch { name: "keel", tonnes: 130, x: 1.0, y: -3.0 }],
    crates: [CrateSketch { name: "lead", tonnes: 20, x: -1.0, lashed: true }],
    swell: calm,
    seconds: 1,
  }

  // The film has a ten-thousandth of the beam as its finest step, which here is 2 mm of draft.
  for screen in watch(sketch.study()) {
    for shot in screen.shots {
      expect (shot.wet_part().0 * 100.0 * 1025.0).is_near(300_000.0, 0.002 * 20.0 * 100.0 * 1025.0)
    }
  }
}

test "both shots have the hull and the sea as they are in each frame" {
  set_time_limit(120s)
  study = each(Rough.all).study()
  hull = study.scene.ship.hull
  for index, screen in watch(study) {
    outline = study.frames[index].pose.place_all(hull.outline)
    for shot in screen.shots {
      expect shot.hull.size == outline.size
      for at, corner in shot.hull {
        expect (corner - outline[at]).length() < 0.0005 * hull.beam
        expect shot.view.left < corner.x < shot.view.right
        expect shot.view.bottom < corner.y < shot.view.top
      }

      expect shot.sea.last_items(2).all(corner => corner.y < shot.view.bottom)

      // The sea is drawn as straight lines, between points that are rounded to a thousandth of the
      // beam. Those cut the corners of the shortest waves.
      time = F64(index) / 24.0
      for at in shot.sea[..shot.sea.size - 3] {
        expect at.y.is_near(study.sea.height(at.x, time), 0.002 * hull.beam)
      }

      for tenth in 1..10 {
        x = shot.view.left + shot.view.width() * F64(tenth) / 10.0
        expect shot.sea_level(x).is_near(study.sea.height(x, time), 0.01 * study.sea.swell.height)
      }
    }
  }
}

test "the close-up marks the weight, and the center of the wet part that's on screen" {
  set_time_limit(120s)
  study = each(Rough.all).study()
  beam = study.scene.ship.hull.beam
  screens = watch(study)
  for index in 0..screens.size by 6 {
    frame = study.frames[index]
    shot = screens[index].shots[1]
    (some(weight), some(buoyancy)) = (shot.weight, shot.buoyancy) else panic("both are marked")
    expect (weight - frame.pose.place(frame.loading.center)).length() < 0.0005 * beam
    expect (buoyancy - shot.wet_part().1).length() < 0.005 * beam
  }
}

test "each frame has its own flags, with spray over an edge that's under" {
  set_time_limit(120s)
  study = each(Rough.all).study()
  for index, screen in watch(study) {
    frame = study.frames[index]
    expect screen.says("Water over the left side") == frame.awash.has(:left)
    expect screen.says("Water over the right side") == frame.awash.has(:right)

    for shot in screen.shots {
      is_over = shot.deck.1.x < shot.deck.0.x
      expect screen.says("Capsized") == is_over
      expect shot.spray.size == if is_over { 0 } else { frame.awash.size }
      for at, spray in shot.spray {
        x = shot.edge(frame.awash[at]).x
        expect (spray - point(x, shot.sea_level(x))).length() < 0.01 * study.sea.swell.height
      }
    }
  }
}

// An edge that's within a pixel of the surface may be seen either way.
fn expect_flags_to_match_the_water(study: Study) {
  var flagged = 0
  for screen in watch(study) {
    pixel = screen.shots[1].view.width() / 600.0
    for shot in screen.shots {
      for side in Side.all {
        depth = shot.sea_level(shot.edge(side).x) - shot.edge(side).y
        if screen.says("Water over the {side.name} side") {
          expect depth > -pixel
          flagged += 1
        } else {
          expect depth < pixel
        }
      }
    }
  }

  expect flagged > 0
}

test "a flag is up just when its edge of the deck is under the sea on screen" {
  set_time_limit(120s)
  expect_flags_to_match_the_water(each(Rough.all).study())
}

test "the flags match short waves on screen, however far a mast pulls the wide shot back" {
  set_time_limit(120s)
  sketch = Sketch {
    hull: HullSketch { ..box, beam: 4.0, length: 50.0, tonnes: 100 },
    masts: [MastSketch { height: each(10.0, 150.0, 1000.0), tonnes: 0.01 }],
    weights: [WeightSketch { ..ballast, tonnes: 340, y: 0.3 }],
    swell: SwellSketch { height: 0.8, period: 2.0, chop: 0.8 },
    seconds: 10,
  }

  expect_flags_to_match_the_water(sketch.study())
}

fn tonnage(tonnes: F64) -> Tonnage {
  Tonnage.read(tonnes.to_fixed(3)) else panic("it has three decimals")
}

// A hull that's so deeply laden that water often comes aboard, in a steep sea.
fn laden_boat(beam: F64, mast: F64, period: F64, seconds: Int) -> Study {
  capacity = beam * beam * 0.6 * 50.0 * 1.025
  sketch = Sketch {
    hull: HullSketch { ..box, beam, length: 50.0, tonnes: tonnage(0.3 * capacity) },
    masts: [MastSketch { height: mast, tonnes: 0.001 }],
    weights: [
      WeightSketch {
        ..ballast,
        tonnes: tonnage(0.65 * capacity),
        y: 0.1 * beam,
        width: 0.2,
        height: 0.2,
      },
    ],
    swell: SwellSketch { height: 10.0 * period * period / 81.0, period, chop: 0.6 },
    seconds,
  }

  sketch.study()
}

test "the flags match long waves on screen, under a boat that's small beside them" {
  set_time_limit(120s)
  expect_flags_to_match_the_water(laden_boat(2.0, 60.0, 9.0, seconds: 30))
}

test "all across the close-up, the sea is within a pixel of the one that floats the ship" {
  set_time_limit(120s)
  study = laden_boat(each(1.0, 4.0, 20.0), each(3.0, 60.0), each(3.0, 9.0, 14.0), seconds: 16)
  for index, screen in watch(study) {
    shot = screen.shots[1]
    for twentieth in 1..20 {
      x = shot.view.left + shot.view.width() * F64(twentieth) / 20.0
      real = study.sea.height(x, F64(index) / 24.0)
      expect shot.sea_level(x).is_near(real, shot.view.width() / 600.0)
    }
  }
}

test "both shots follow her over cued waves that rise from a calm, and draw them as finely" {
  set_time_limit(120s)
  boat = laden_boat(each(1.0, 4.0), 60.0, 9.0, seconds: 30).scene
  cue = each(
    Cue { frame: 0, action: :swell(17.0, 9.0) },
    Cue { frame: 18 * 24, action: :crest(9.0) },
  )
  study = Study(Scene { ..boat, swell: Swell { ..boat.swell, height: 0.0 }, cues: [cue] })
  for index, screen in watch(study) {
    for shot in screen.shots {
      expect shot.hull.all(at => shot.view.left < at.x < shot.view.right)
      expect shot.hull.all(at => shot.view.bottom < at.y < shot.view.top)
    }

    shot = screen.shots[1]
    for twentieth in 1..20 {
      x = shot.view.left + shot.view.width() * F64(twentieth) / 20.0
      real = study.sea.height(x, F64(index) / 24.0)
      expect shot.sea_level(x).is_near(real, shot.view.width() / 600.0)
    }
  }
}

test "every crate is on screen once, under one count that agrees with the picture" {
  set_time_limit(120s)
  study = each(Rough.all).study()
  names = study.scene.cargo.items.map(item => Text(item.crate.name))
  var lost = List<Text>()
  for screen in watch(study) {
    for shot in screen.shots {
      expect shot.crates.map(crate => crate.name).sorted() == names.sorted()
      expect lost.all(name => shot.crate(name).is_behind_ship)
      lost = names.filter(name => shot.crate(name).is_behind_ship)
      expect screen.captions.filter(caption => caption.starts_with("Crates"))
        == ["Crates: {names.size - lost.size} aboard, {lost.size} overboard"]
    }
  }

  expect lost.size == study.last_frame().cargo.overboard_count() and lost.size > 0
}

test "each crate is drawn where its frame has it, on the deck or in the sea" {
  set_time_limit(120s)
  study = each(Rough.all).study()
  hull = study.scene.ship.hull
  for index, screen in watch(study) {
    frame = study.frames[index]
    for item in frame.cargo.items {
      half = item.crate.size / 2.0
      (pose, middle) = match item.place {
        :on_deck(x, _) => (frame.pose, point(x, hull.deck.height + half))
        :overboard(adrift) => (adrift.pose, point(0.0, 0.0))
      }

      square = [point(-half, half), point(half, half), point(half, -half), point(-half, -half)]
      for shot in screen.shots {
        shown = shot.crate(item.crate.name)
        expect shown.is_behind_ship == (item.place is :overboard(_))
        expect shown.has_straps == item.crate.lashed
        for at, corner in square {
          expect (shown.corners[at] - pose.place(middle + corner)).length() < 0.002 * hull.beam
        }
      }
    }
  }
}

test "on screen, lashed cargo never moves, and the first loose crate to go slides downhill" {
  set_time_limit(120s)
  study = each(Rough.all).study()
  shots = watch(study).map(screen => screen.shots[1])
  var has_slid = false
  for shot in shots {
    for item in study.scene.cargo.items {
      name = item.crate.name
      moved =
        shot.on_deck(shot.crate(name).middle()) - shots[0].on_deck(shots[0].crate(name).middle())
      if item.crate.lashed {
        expect moved.length() < 1e-9
      } else if not has_slid and moved.length() > 1e-9 {
        has_slid = true
        slope = shot.edge(:right) - shot.edge(:left)
        expect moved.x * slope.y < 0.0
        expect slope.y.abs() / slope.x > item.crate.slips_at.to_radians().tan()
      }
    }
  }

  expect has_slid
}

test "straps vanish just after their own cue's frame, and the crate is lost without them" {
  cue = CueSketch { at: 2.0, lashing: "generator" }
  study = Sketch { ..rigged_barge, swell: waves_of(9.0), seconds: 20, cues: [cue] }.study()
  screens = watch(study)
  for index, screen in screens {
    for shot in screen.shots {
      expect shot.crate("generator").has_straps == (index <= 48)
      expect shot.crate("records").has_straps
    }
  }

  expect screens[480].shots[0].crate("generator").is_behind_ship
}

// Watches a crate slide until its cue, and then stand strapped on one spot, in its own color.
fn expect_a_catch(study: Study, name: Str, loose_from: Int, cued_at: Int) {
  screens = watch(study)
  for camera in 0..2 {
    shots = screens.map(screen => screen.shots[camera])
    spots = shots.map(shot => shot.on_deck(shot.crate(name).middle()))
    expect (spots[cued_at] - spots[cued_at - 1]).length() > 0.02
    for index, shot in shots {
      shown = shot.crate(name)
      expect shown.has_straps == (index < loose_from or index > cued_at)
      expect shown.color == shots[0].crate(name).color and not shown.is_behind_ship

      // A key's time has 8 decimals, so the cue's own frame may have a trace of the one before.
      if index > cued_at { expect (spots[index] - spots[cued_at]).length() < 1e-5 }
    }
  }
}

test "on screen, a secured crate stops dead and gets straps, and stays through a capsize" {
  set_time_limit(120s)
  cue = Cue { frame: 28 * 24 + 12, action: :secure("generator") }
  scene = samples.dismasted_after_capsizing().scene()
  study = Study(Scene { ..scene, cues: [cue] + scene.cues })
  expect study.largest_heel(:left) > 180.0
  expect_a_catch(study, "generator", loose_from: 0, cued_at: cue.frame)
}

test "on screen, a crate that breaks loose and is caught has straps again" {
  set_time_limit(120s)
  cues = [CueSketch { at: 2.0, lashing: "generator" }, CueSketch { at: 6.0, secure: "generator" }]
  study = Sketch { ..rigged_barge, swell: waves_of(9.0), seconds: 20, cues }.study()
  expect_a_catch(study, "generator", loose_from: 49, cued_at: 144)
}

test "a rail stands until it's broken, and then hangs over its own side" {
  study = Rough.small_boat.study()
  expect study.last_frame().cargo.broken_rails.size == 2
  for index, screen in watch(study) {
    shot = screen.shots[1]
    for side in Side.all {
      top = shot.on_deck(shot.rail_tops[Int(side)]) - shot.on_deck(shot.edge(side))
      if study.frames[index].cargo.broken_rails.has(side) {
        expect top.x * side.sign > 0.0 and top.y < 0.0
      } else {
        // A key's time has 8 decimals, so a frame may have 4e-6 radians of the next one's fall.
        expect top.x.abs() < 4e-6 * top.y
      }
    }
  }
}

test "the mast and the weights are drawn where they weigh" {
  study = each(Rough.all).study()
  ship = study.scene.ship
  deck = ship.hull.deck
  shot = watch(study)[200].shots[0]
  legs = Bounds.of(shot.mast_legs.map(at => shot.on_deck(at)))
  expect legs.middle().x.is_near(ship.masts[0].x - deck.left, 0.01)
  expect legs.bottom.is_near(0.0, 0.01) and legs.top.is_near(ship.masts[0].height, 0.01)

  expect shot.blocks.size == ship.weights.size
  for index, weight in ship.weights {
    block = Bounds.of(shot.blocks[index].map(at => shot.on_deck(at) + deck.edge(:left)))
    expect (block.middle() - point(weight.x, weight.y)).length() < 0.01
    expect block.width().is_near(weight.width, 0.01) and block.height().is_near(weight.height, 0.01)
  }
}

// Returns the ends of the one mast in a shot.
fn mast_ends(shot: Shot) -> Ends {
  expect shot.mast_legs.size == 24 * 6
  top = shot.mast_legs.last_items(6)
  Ends { foot: shot.mast_legs[0].mix(shot.mast_legs[2], 0.5), tip: top[1].mix(top[3], 0.5) }
}

// Checks the film of a ship with one mast, which falls.
fn expect_a_believable_film(study: Study, screens: [Screen]) {
  cue = study.scene.cues.first_where(cue => cue.action is :mast(_, _)) else panic("a mast falls")
  for shot in 0..2 {
    path = screens.map(screen => mast_ends(screen.shots[shot]))
    expect_a_believable_fall(study, cue, path, foot_error: 0.01)
  }

  for index, screen in screens {
    (view, ends) = (screen.shots[0].view, mast_ends(screen.shots[0]))
    for end in [ends.foot, ends.tip] {
      if end.y > study.sea.height(end.x, F64(index) / 24.0) {
        expect view.left < end.x < view.right and end.y < view.top
      }
    }
  }
}

test "just after its cue, a mast loses its stays and light, topples in view, and sinks" {
  set_time_limit(120s)
  side = each(Side.all)
  sketch = Sketch {
    ..rigged_barge,
    masts: [MastSketch { height: 40.0, tonnes: 5, x: 2.0 }],
    swell: waves_of(4.0),
    seconds: 30,
    cues: [CueSketch { at: 5.0, mast: 1, falls: side.name }],
  }

  study = sketch.study()
  screens = watch(study)
  expect_a_believable_film(study, screens)

  for index, screen in screens {
    for shot in screen.shots {
      expect (shot.stays, shot.lights) == if index <= 120 { (4, 1) } else { (0, 0) }
      ends = mast_ends(shot)
      expect (ends.tip - ends.foot).length().is_near(40.0, 0.01)
      if index <= 120 {
        expect (shot.on_deck(ends.tip) - point(7.0, 40.0)).length() < 0.02
      }
    }
  }

  // It doesn't whip past level.
  level = screens.first_where(screen => mast_ends(screen.shots[0]).lean(side).cos() <= 0.0)
    else panic("it comes to lie level")
  for ends in level.shots.map(mast_ends) { expect side.sign * (ends.tip.x - ends.foot.x) > 39.0 }

  // In the first frame after the cue, the tip goes on as it was going.
  for shot in 0..2 {
    tips = screens[119..=121].map(screen => mast_ends(screen.shots[shot]).tip)
    expect (tips[2] - tips[1].scale(2.0) + tips[0]).length() < 0.02
  }

  expect screens[720].shots[0].mast_legs.all(at => at.y < -20.0)
}

test "on screen, the sample's mast falls believably and in view, whenever it's cued" {
  set_time_limit(120s)
  study = directed_storm(mast_at: each(34.0, 33.0, 35.0, 29.0)).study()
  expect_a_believable_film(study, watch(study))
}

test "so does a mast in a calm, after a capsize, or on a nearly full ship" {
  set_time_limit(120s)
  sketch = each(
    samples.tall_mast_in_a_calm,
    samples.dismasted_after_capsizing(),
    samples.heavy_mast_on_a_full_ship,
  )
  study = sketch.study()
  expect_a_believable_film(study, watch(study))
}

test "on screen, even the tallest mast turns further and faster in every frame" {
  set_time_limit(120s)
  var sketch = Sketch { ..samples.tall_mast_in_a_calm, seconds: 30 }
  sketch.masts[0].height = each(60.0, 1000.0)
  study = sketch.study()
  expect_a_believable_film(study, watch(study))
}

test "the wide shot follows a mast that comes out of the sea to go over the top" {
  set_time_limit(120s)
  sketch = Sketch {
    ..bare_barge,
    weights: [WeightSketch { ..ballast, tonnes: 795, x: 1.5, y: 2.7 }],
    masts: [MastSketch { height: 40.0, tonnes: 0.001, x: 5.0 }],
    seconds: 12,
    cues: [CueSketch { at: 1.0, mast: 1, falls: "left" }],
  }

  study = sketch.study()
  expect study.frames[24].pose.place(point(5.0, 46.0)).y < 0.0
  expect_a_believable_film(study, watch(study))
}

test "when one mast falls, the other keeps its stays and light" {
  cue = CueSketch { at: 0.0, mast: 2, falls: "left" }
  study = Sketch { ..rigged_barge, seconds: 1, cues: [cue] }.study()
  shots = watch(study).map(screen => screen.shots[0])
  expect (shots[0].stays, shots[0].lights, shots[1].stays, shots[1].lights) == (8, 2, 4, 1)
  expect shots[24].mast_legs.last_items(24 * 6)
    .all(at => shots[24].on_deck(at).x.is_near(3.0, 0.31))
}

test "no buoyancy is marked on a hull that's clear of the water" {
  var study = Rough.small_boat.study()
  study.frames[5].buoyancy = none
  expect watch(study)[4..7].map(screen => screen.shots[1].buoyancy is none) == [false, true, false]
}

test "a viewer that can't animate sees the first frame" {
  picture = Picture(draw(each(Rough.all).study()))
  expect picture.marks() == picture.marks(0.0)
}

test "a small boat's flags match the water on screen, after two minutes in a steep sea" {
  set_time_limit(120s)
  sketch = Sketch {
    hull: HullSketch { outline: "M0 0H2V1.2H0Z", beam: 2.0, length: 6.0, tonnes: 4 },
    weights: [WeightSketch { ..ballast, tonnes: 4, y: 0.2 }],
    swell: SwellSketch { height: 10.0, period: 7.0, chop: 0.8, seed: 27 },
    seconds: 120,
  }

  expect_flags_to_match_the_water(sketch.study())
}
