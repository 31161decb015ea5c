// Deep-water waves: one main swell, seeded chop on top of it, and any big waves that are cued.
// Still water is at y = 0.
import json { Json }
import math { tau }
import random
import ./cue { Cue }
import ./geometry { Bounds, Point, Side, point }
import ./water { Surface, gravity }

const most_height = 40.0

pub type Height = F64 where 0.0 <= it <= most_height, "must be from 0 to 40 metres"
pub type Period = F64 where 2.0 <= it <= 30.0, "must be from 2 to 30 seconds"
pub type Share = F64 where 0.0 <= it <= 1.0, "must be from 0 to 1"

pub data Swell is Json {
  height: Height,  // from trough to crest, for a typical wave
  period: Period,
  chop: Share = 0.4,  // the share of the energy that's in the seeded waves
  from: Side = :left,
  seed: Int = 1,
}

pub fn Swell.wavelength(self) -> F64 { gravity * @period * @period / tau }

// Returns the height beyond which waves would break.
pub fn Swell.breaking_height(self) -> F64 { @wavelength() / 7.0 }

pub fn Swell.highest_crest(self) -> F64 { min(@breaking_height(), most_height) / 2.0 }

// A big wave reaches this many periods before and after its time, and as many lengths to each side.
const crest_reach = 2.0

// Returns how long a big wave takes to rise, and to die away.
pub fn Swell.crest_seconds(self) -> F64 { crest_reach * @period }

// Says why a height over this limit is refused.
pub fn would_break(what: Str, limit: F64) -> Text {
  "at this period, {what} over {((limit * 100.0).floor() / 100.0).to_fixed(2)} metres would break"
}

// The chop's frequencies run between these multiples of the swell's.
const slowest_chop = 0.7
const fastest_chop = 3.0
const chop_waves = 12

// `size` is its share of the swell's height. `number` is radians per metre, and is negative for a
// wave that runs to the left.
type Wave { size: F64, frequency: F64, number: F64, phase: F64 }

// A change in the swell's height, which begins at `start`.
type Easing { start: F64, seconds: F64, from: F64, to: F64 }

// A big wave, whose top passes x = 0 at `time`. It's a short stretch of a regular swell.
type Crest { time: F64, height: F64, wave: Wave }

pub type Sea {
  pub readonly swell: Swell,
  waves: List<Wave>,
  easings: List<Easing> = [],
  crests: List<Crest> = [],
}

// The cues have to be in the order that they act.
pub fn Sea.new(swell: Swell, cues: [Cue] = []) -> Sea {
  var rng = random.new(swell.seed)

  // Each wave of the chop gets a frequency from a band of its own, so that they never all bunch up.
  var ratios = List<F64>()
  for band in 0..chop_waves {
    position = (F64(band) + rng.float()) / F64(chop_waves)
    ratios.push(slowest_chop * (fastest_chop / slowest_chop).pow(position))
  }

  total = ratios.sum(ratio => band_energy(ratio))
  var waves: List<Wave> = [Wave(swell, 1.0, 1.0 - swell.chop, tau * rng.float())]
  for ratio in ratios {
    waves.push(Wave(swell, ratio, swell.chop * band_energy(ratio) / total, tau * rng.float()))
  }

  var sea = Sea { swell, waves }
  for cue in cues {
    time = cue.time()
    match cue.action {
      :swell(to, seconds) =>
        sea.easings.push(Easing { start: time, seconds, from: sea.swell_height(time), to })
      :crest(height) => sea.crests.push(Crest {
        time,
        height,
        wave: Wave(swell, 1.0, 1.0, tau * time / swell.period),
      })
      :lashing(_) | :secure(_) | :mast(_, _) => {}
    }
  }

  sea
}

// The Pierson-Moskowitz spectrum of a wind sea, times the width of the band around `ratio`.
fn band_energy(ratio: F64) -> F64 { ratio.powi(-4) * (-1.25 * ratio.powi(-4)).exp() }

fn Wave.new(swell: Swell, frequency_ratio: F64, energy_share: F64, phase: F64) -> Wave {
  frequency = frequency_ratio * tau / swell.period
  Wave {
    size: energy_share.sqrt(),
    frequency,
    number: -swell.from.sign * frequency * frequency / gravity,
    phase,
  }
}

fn Wave.amplitude(self, swell_height: F64) -> F64 { swell_height / 2.0 * @size }

fn Wave.angle(self, x: F64, time: F64) -> F64 { @number * x - @frequency * time + @phase }

// Returns how much of the wave is left in a mean that's taken across this many metres.
fn Wave.share_across(self, width: F64) -> F64 {
  across = @number * width / 2.0
  across.sin() / across
}

fn Wave.mean_height(self, amplitude: F64, x: F64, width: F64, time: F64) -> F64 {
  @share_across(width) * amplitude * @angle(x, time).cos()
}

// Goes smoothly from 0 to 1 as `progress` does, and then stays there.
pub fn eased(progress: F64) -> F64 {
  done = min(progress, 1.0)
  done * done * (3.0 - 2.0 * done)
}

// Falls smoothly from 1 at 0, to nothing at -1 and 1 and beyond.
fn hump(at: F64) -> F64 {
  if at.abs() < 1.0 { (1.0 + (at * tau / 2.0).cos()) / 2.0 } else { 0.0 }
}

// Returns how much of the big wave there is, from 0 to 1. Its stretch travels along with its top.
fn Crest.presence(self, x: F64, time: F64) -> F64 {
  reach = crest_reach * tau
  hump(@wave.frequency * (time - @time) / reach) * hump(@wave.angle(x, time) / reach)
}

fn Crest.amplitude(self, x: F64, time: F64) -> F64 { @height * @presence(x, time) }

// Returns the big waves that have begun, and aren't yet gone.
fn Sea.crests_at(self, time: F64) -> [Crest] {
  begun = @crests.partition_point(crest => crest.time - @swell.crest_seconds() < time)
  gone = @crests[..begun].partition_point(crest => crest.time + @swell.crest_seconds() <= time)
  @crests[gone..begun]
}

// Returns how much of the seed's waves there is. They rise from calm over the first period, so that
// a ship at rest gets no jolt. They also give way to a big wave, so that the two never pile up, and
// its top is just as cued. Squaring that leaves too little of them to raise a higher top beside it.
fn Sea.strength(self, x: F64, time: F64) -> F64 {
  room = 1.0 - @crests_at(time).sum(crest => crest.presence(x, time))
  eased(time / @swell.period) * room * room
}

// Returns the height that the cues have brought the swell to.
pub fn Sea.swell_height(self, time: F64) -> F64 {
  begun = @easings.partition_point(easing => easing.start < time)
  latest = @easings[..begun].last() else return @swell.height
  latest.from + (latest.to - latest.from) * eased((time - latest.start) / latest.seconds)
}

pub fn Sea.height(self, x: F64, time: F64) -> F64 {
  height = @swell_height(time)
  seeded = @waves.sum(wave => wave.amplitude(height) * wave.angle(x, time).cos())
  big = @crests_at(time).sum(crest => crest.amplitude(x, time) * crest.wave.angle(x, time).cos())
  @strength(x, time) * seeded + big
}

// Returns the surface's mean height over a stretch whose middle is at `x`.
pub fn Sea.mean_height(self, x: F64, width: F64, time: F64) -> F64 {
  require width > 0.0

  height = @swell_height(time)
  seeded = @waves.sum(wave => wave.mean_height(wave.amplitude(height), x, width, time))
  big = @crests_at(time)
    .sum(crest => crest.wave.mean_height(crest.amplitude(x, time), x, width, time))
  @strength(x, time) * seeded + big
}

// Returns how far apart a surface's samples may be, and still follow the shortest waves.
pub fn Sea.sample_spacing(self) -> F64 {
  period = @swell.period / fastest_chop
  gravity * period * period / tau / 10.0
}

// Returns how far apart samples may be, if a line between two has to be this close to the surface.
pub fn Sea.spacing_within(self, metres: F64) -> F64 {
  highest = max(@swell.height, @easings.map(easing => easing.to).max() else 0.0)
  biggest = @crests.map(crest => crest.height).max() else 0.0
  curvature = @waves.sum(wave => wave.amplitude(highest) * wave.number * wave.number)
    + biggest * @waves[0].number * @waves[0].number
  (8.0 * metres / curvature).sqrt()
}

// Samples the surface at the ends of `pieces` equal pieces.
pub fn Sea.surface(self, left: F64, right: F64, pieces: Size, time: F64) -> Surface {
  require pieces > 0

  spacing = (right - left) / F64(pieces)
  heights = List.filled_by(pieces + 1, index => @height(left + F64(index) * spacing, time))
  Surface { left, spacing, heights }
}

// Returns the share of the main swell's motion that's left this many metres below the surface.
pub fn Sea.share_felt_at(self, depth: F64) -> F64 { (-@waves[0].number.abs() * depth).exp() }

pub data Flow { velocity: Point, acceleration: Point }

// Returns the water's mean motion over the wet part of a block, or at the surface if it's all dry.
// Waves die away with depth, and those that are short beside the block mostly cancel out.
pub fn Sea.flow(self, block: Bounds, time: F64) -> Flow {
  require block.width() > 0.0

  x = block.middle().x
  level = @height(x, time)
  cover = max(level - block.top, 0.0)
  depth = max(min(level, block.top) - block.bottom, 1e-6)
  strength = @strength(x, time)
  height = @swell_height(time)
  column = Column { x, width: block.width(), cover, depth }
  var flow = Flow { velocity: point(0.0, 0.0), acceleration: point(0.0, 0.0) }
  for wave in @waves {
    flow.add(wave, strength, wave.amplitude(height), column, time)
  }

  for crest in @crests_at(time) {
    flow.add(crest.wave, crest.presence(x, time), crest.height, column, time)
  }

  flow
}

// A block of water whose middle is at `x`, with `cover` metres of sea above it.
type Column { x: F64, width: F64, cover: F64, depth: F64 }

fn Flow.add(edit self, wave: Wave, strength: F64, amplitude: F64, column: Column, time: F64) {
  across = wave.share_across(column.width)
  down = wave.number.abs() * column.depth
  felt = across * -(-down).expm1() / down * (-wave.number.abs() * column.cover).exp()
  speed = strength * felt * amplitude * wave.frequency
  sine = wave.angle(column.x, time).sin()
  cosine = wave.angle(column.x, time).cos()
  @velocity += point(wave.number.sign() * cosine, sine).scale(speed)
  @acceleration += point(wave.number.sign() * sine, -cosine).scale(speed * wave.frequency)
}
