fn heights_over_time(sea: Sea) -> List<F64> {
  List.filled_by(20_000, tick => sea.height(3.0, 8.0 + F64(tick) * 0.1))
}

fn speck(x: F64, y: F64) -> Bounds { Bounds.around(point(x, y), 1e-6, 1e-6) }

test "a sea starts calm" (seed: Int) {
  expect Sea(Swell { height: 5.0, period: 8.0, seed }).height(3.0, 0.0) == 0.0
}

test "a swell with no chop has just the height and period that were asked for" {
  sea = Sea(Swell { height: 4.0, period: 8.0, chop: 0.0 })
  bounds = Bounds.of(heights_over_time(sea).map(height => point(0.0, height)))
  expect bounds.height().is_near(4.0, 0.01)
  expect sea.height(3.0, 10.0).is_near(sea.height(3.0, 18.0), 1e-9)
}

test "chop leaves the sea's energy as it was" {
  heights = heights_over_time(Sea(Swell { height: 4.0, period: 8.0, chop: each(0.0, 0.5, 1.0) }))
  expect (heights.sum(height => height * height) / F64(heights.size)).is_near(2.0, 0.2)
}

test "crests run away from the side that they come from, at the speed of deep water" {
  from = each(Side.all)
  sea = Sea(Swell { height: 4.0, period: 8.0, chop: 0.0, from })
  speed = if from is :left { 12.4905 } else { -12.4905 }
  expect sea.height(0.0, 10.0).is_near(sea.height(speed, 11.0), 1e-3)
}

test "the seed chooses the waves" {
  swell = Swell { height: 4.0, period: 8.0, seed: 7 }
  expect heights_over_time(Sea(swell)) == heights_over_time(Sea(swell))
  expect Sea(swell).height(0.0, 9.0) != Sea(Swell { ..swell, seed: 8 }).height(0.0, 9.0)
}

test "water at the surface rises with it, and is pushed down its slope" (seed: Int, from: Side) {
  sea = Sea(Swell { height: 4.0, period: 8.0, seed, from })
  flow = sea.flow(speck(5.0, 99.0), 20.0)
  later = sea.flow(speck(5.0, 99.0), 20.0001)
  rise = (sea.height(5.0, 20.001) - sea.height(5.0, 19.999)) / 0.002
  slope = (sea.height(5.001, 20.0) - sea.height(4.999, 20.0)) / 0.002
  expect flow.velocity.y.is_near(rise, 1e-3)
  expect flow.acceleration.x.is_near(-gravity * slope, 1e-3)
  expect ((later.velocity - flow.velocity).scale(1e4) - flow.acceleration).length() < 0.01
}

test "the mean height is that of many samples across the stretch" (seed: Int, from: Side) {
  sea = Sea(Swell { height: 4.0, period: 8.0, seed, from })
  for width in [1.0, 10.0, 100.0] {
    heights = List.filled_by(1000, index => sea.height(width * (F64(index) + 0.5) / 1000.0, 5.0))
    expect sea.mean_height(width / 2.0, width, 5.0).is_near(heights.sum() / 1000.0, 1e-4)
  }
}

test "half a wavelength down, the water hardly moves" {
  sea = Sea(Swell { height: 4.0, period: 8.0, chop: 0.0 })
  expect sea.flow(speck(0.0, 9.0), 20.0).velocity.length() > 1.5
  expect sea.flow(speck(0.0, -50.0), 20.0).velocity.length() < 0.1
}

fn swell_cue(seconds: Size, height: F64, over: F64) -> Cue {
  Cue { frame: 24 * seconds, action: :swell(height, over) }
}

test "a swell cue only grows or shrinks the seed's waves, even from a flat calm" (seed: Int) {
  (before, after) = each((0.0, 7.0), (1e-320, 7.0), (9.0, 2.0), (3.0, 0.0))
  swell = Swell { height: before, period: 8.0, seed }
  sea = Sea(swell, [swell_cue(10, after, over: 20.0)])
  for (time, height) in [
    (10.0, before),
    (20.0, (before + after) / 2.0),
    (30.0, after),
    (99.0, after),
  ] {
    steady = Sea(Swell { ..swell, height })
    expect sea.height(3.0, time).is_near(steady.height(3.0, time), 1e-12)
    expect sea.mean_height(3.0, 10.0, time).is_near(steady.mean_height(3.0, 10.0, time), 1e-12)
    (flow, expected) = (sea.flow(speck(3.0, -9.0), time), steady.flow(speck(3.0, -9.0), time))
    expect (flow.velocity - expected.velocity).length() < 1e-12
  }
}

test "a later swell cue takes over from the height reached, and so does one in the same frame" {
  cues = [
    swell_cue(10, 9.0, over: 20.0),
    swell_cue(20, 14.0, over: 8.0),
    swell_cue(20, 3.0, over: 40.0),
  ]
  sea = Sea(Swell { height: 1.0, period: 8.0 }, cues)
  expect [10.0, 20.0, 40.0, 60.0, 99.0].map(time => sea.swell_height(time))
    == [1.0, 5.0, 4.0, 3.0, 3.0]
  expect sea.swell_height(20.01).is_near(5.0, 1e-6)
}

fn crest_cue(seconds: Size, height: F64) -> Cue {
  Cue { frame: 24 * seconds, action: :crest(height) }
}

test "a big wave's top passes at its cue, at its height, whatever the seed and the other cues" (
  seed: Int,
  from: Side,
) {
  height = each(0.05, 7.0)

  // The other crests are a frame under two periods away, as rounding can leave them.
  sea = Sea(Swell { height: 14.0, period: 8.0, chop: each(0.0, 1.0), seed, from }, [
    Cue { frame: 24 * 24 + 1, action: :crest(7.0) },
    swell_cue(36, 9.0, over: 8.0),
    crest_cue(40, height),
    Cue { frame: 56 * 24 - 1, action: :crest(7.0) },
  ])

  top = sea.height(0.0, 40.0)
  expect top.is_near(height, 0.001)
  for metres in 1..=10 {
    expect sea.height(F64(metres), 40.0) < top and sea.height(-F64(metres), 40.0) < top
  }
}

test "a big wave leaves the sea as it was, until two periods before and from two periods after" {
  swell = Swell { height: each(0.0, 5.0), period: 8.0 }
  (plain, cued) = (Sea(swell), Sea(swell, [crest_cue(40, 6.0)]))
  for time in [0.0, 23.9, 24.0, 56.0, 56.1, 99.0] {
    for x in -400..=400 by 10 {
      expect cued.height(F64(x), time) == plain.height(F64(x), time)
      expect cued.flow(speck(F64(x), -1.0), time) == plain.flow(speck(F64(x), -1.0), time)
    }
  }

  // It comes and goes by degrees, with its top 200 m away.
  for (x, time) in [(-200.0, 24.1), (200.0, 55.9)] {
    expect 0.0 < (cued.height(x, time) - plain.height(x, time)).abs() < 0.01
  }
}

// Returns the position and the height of each top, from the highest down.
fn tops(heights: [F64]) -> List<(Int, F64)> {
  var found = List<(Int, F64)>()
  for at in 1..heights.size - 1 {
    if heights[at] > max(heights[at - 1], heights[at + 1]) { found.push((at, heights[at])) }
  }

  found.sorted_by(((_, height)) => -height)
}

test "alone in a calm, a big wave has the swell's length and speed, and low neighbors" {
  from = each(Side.all)
  sea = Sea(Swell { height: 0.0, period: 8.0, from }, [crest_cue(40, 6.0)])
  for seconds in [-8, -1, 0, 4] {
    along = tops(List.filled_by(801, at => sea.height(F64(at - 400), F64(40 + seconds))))
    expect F64(along[0].0 - 400).is_near(-from.sign * 12.4905 * F64(seconds), 0.5)
    expect along[1].1 <= along[0].1 * 2.0 / 3.0
  }

  // The wavelength is 99.92 m, so the water is at its still level a quarter of that from the top.
  for quarters in [-3.0, -1.0, 1.0, 3.0] { expect sea.height(quarters * 24.98, 40.0).abs() < 0.01 }

  passing = tops(List.filled_by(800, tick => sea.height(0.0, F64(tick) / 10.0)))
  expect passing[0].0 == 400 and passing[1].1 <= 4.0
}

test "the water moves with a big wave, and its mean height is that of many samples" (from: Side) {
  sea = Sea(Swell { height: 0.0, period: 8.0, from }, [crest_cue(40, 6.0)])
  for tick in 200..600 {
    time = F64(tick) / 10.0

    // The flow leaves out the wave's growth. Its speed reaches 4.7 m/s, and its pull 3.7 m/s².
    flow = sea.flow(speck(5.0, 99.0), time)
    rise = (sea.height(5.0, time + 0.001) - sea.height(5.0, time - 0.001)) / 0.002
    slope = (sea.height(5.001, time) - sea.height(4.999, time)) / 0.002
    expect flow.velocity.y.is_near(rise, 0.8) and flow.acceleration.x.is_near(-gravity * slope, 0.4)

    heights = List.filled_by(100, index => sea.height((F64(index) + 0.5) / 10.0, time))
    expect sea.mean_height(5.0, 10.0, time).is_near(heights.sum() / 100.0, 0.03)
  }
}
