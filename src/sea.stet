// Deep-water waves: one main swell, and seeded chop on top of it. Still water is at y = 0.
import json { Json }
import math { tau }
import random
import ./cue { Cue }
import ./geometry { Bounds, Point, point }
import ./hull { Side }
import ./water { Surface, gravity }

pub type Height = F64 where 0.0 <= it <= 40.0, "must be from 0 to 40 metres"
pub type Period = F64 where 2.0 <= it <= 30.0, "must be from 2 to 30 seconds"
pub type Share = F64 where 0.0 <= it <= 1.0, "must be from 0 to 1"

pub data Swell is Json {
  height: Height,  // from trough to crest, for a typical wave
  period: Period,
  chop: Share = 0.4,  // the share of the energy that's in the seeded waves
  from: Side = :left,
  seed: Int = 1,
}

pub fn Swell.wavelength(self) -> F64 { gravity * @period * @period / tau }

// Returns the height beyond which waves would break.
pub fn Swell.breaking_height(self) -> F64 { @wavelength() / 7.0 }

// Says why a height over this limit is refused.
pub fn would_break(what: Str, limit: F64) -> Text {
  "at this period, {what} over {((limit * 100.0).floor() / 100.0).to_fixed(2)} metres would break"
}

// The chop's frequencies run between these multiples of the swell's.
const slowest_chop = 0.7
const fastest_chop = 3.0
const chop_waves = 12

// `size` is its share of the swell's height. `number` is radians per metre, and is negative for a
// wave that runs to the left.
type Wave { size: F64, frequency: F64, number: F64, phase: F64 }

// A change in the swell's height, which begins at `start`.
type Easing { start: F64, seconds: F64, from: F64, to: F64 }

pub type Sea { pub readonly swell: Swell, waves: List<Wave>, easings: List<Easing> = [] }

// The cues have to be in the order that they act.
pub fn Sea.new(swell: Swell, cues: [Cue] = []) -> Sea {
  var rng = random.new(swell.seed)

  // Each wave of the chop gets a frequency from a band of its own, so that they never all bunch up.
  var ratios = List<F64>()
  for band in 0..chop_waves {
    position = (F64(band) + rng.float()) / F64(chop_waves)
    ratios.push(slowest_chop * (fastest_chop / slowest_chop).pow(position))
  }

  total = ratios.sum(ratio => band_energy(ratio))
  var waves: List<Wave> = [Wave(swell, 1.0, 1.0 - swell.chop, tau * rng.float())]
  for ratio in ratios {
    waves.push(Wave(swell, ratio, swell.chop * band_energy(ratio) / total, tau * rng.float()))
  }

  var sea = Sea { swell, waves }
  for cue in cues {
    start = cue.time()
    match cue.action {
      :swell(to, seconds) =>
        sea.easings.push(Easing { start, seconds, from: sea.swell_height(start), to })
    }
  }

  sea
}

// The Pierson-Moskowitz spectrum of a wind sea, times the width of the band around `ratio`.
fn band_energy(ratio: F64) -> F64 { ratio.powi(-4) * (-1.25 * ratio.powi(-4)).exp() }

fn Wave.new(swell: Swell, frequency_ratio: F64, energy_share: F64, phase: F64) -> Wave {
  frequency = frequency_ratio * tau / swell.period
  Wave {
    size: energy_share.sqrt(),
    frequency,
    number: -swell.from.sign * frequency * frequency / gravity,
    phase,
  }
}

fn Wave.amplitude(self, swell_height: F64) -> F64 { swell_height / 2.0 * @size }

fn Wave.angle(self, x: F64, time: F64) -> F64 { @number * x - @frequency * time + @phase }

// Returns how much of the wave is left in a mean that's taken across this many metres.
fn Wave.share_across(self, width: F64) -> F64 {
  across = @number * width / 2.0
  across.sin() / across
}

// Goes smoothly from 0 to 1 as `progress` does, and then stays there.
fn eased(progress: F64) -> F64 {
  done = min(progress, 1.0)
  done * done * (3.0 - 2.0 * done)
}

// The sea rises from calm over its first period, so that a ship at rest gets no jolt.
fn Sea.strength(self, time: F64) -> F64 { eased(time / @swell.period) }

// Returns the height that the cues have brought the swell to.
pub fn Sea.swell_height(self, time: F64) -> F64 {
  begun = @easings.partition_point(easing => easing.start < time)
  latest = @easings[..begun].last() else return @swell.height
  latest.from + (latest.to - latest.from) * eased((time - latest.start) / latest.seconds)
}

pub fn Sea.height(self, x: F64, time: F64) -> F64 {
  height = @swell_height(time)
  @strength(time) * @waves.sum(wave => wave.amplitude(height) * wave.angle(x, time).cos())
}

// Returns the surface's mean height over a stretch whose middle is at `x`.
pub fn Sea.mean_height(self, x: F64, width: F64, time: F64) -> F64 {
  require width > 0.0

  height = @swell_height(time)
  @strength(time) * @waves.sum(wave => {
    wave.share_across(width) * wave.amplitude(height) * wave.angle(x, time).cos()
  })
}

// Returns how far apart a surface's samples may be, and still follow the shortest waves.
pub fn Sea.sample_spacing(self) -> F64 {
  period = @swell.period / fastest_chop
  gravity * period * period / tau / 10.0
}

// Returns how far apart samples may be, if a line between two has to be this close to the surface.
pub fn Sea.spacing_within(self, metres: F64) -> F64 {
  highest = max(@swell.height, @easings.map(easing => easing.to).max() else 0.0)
  curvature = @waves.sum(wave => wave.amplitude(highest) * wave.number * wave.number)
  (8.0 * metres / curvature).sqrt()
}

// Samples the surface at the ends of `pieces` equal pieces.
pub fn Sea.surface(self, left: F64, right: F64, pieces: Size, time: F64) -> Surface {
  require pieces > 0

  spacing = (right - left) / F64(pieces)
  heights = List.filled_by(pieces + 1, index => @height(left + F64(index) * spacing, time))
  Surface { left, spacing, heights }
}

// Returns the share of the main swell's motion that's left this many metres below the surface.
pub fn Sea.share_felt_at(self, depth: F64) -> F64 { (-@waves[0].number.abs() * depth).exp() }

pub data Flow { velocity: Point, acceleration: Point }

// Returns the water's mean motion over the wet part of a block, or at the surface if it's all dry.
// Waves die away with depth, and those that are short beside the block mostly cancel out.
pub fn Sea.flow(self, block: Bounds, time: F64) -> Flow {
  require block.width() > 0.0

  x = block.middle().x
  level = @height(x, time)
  cover = max(level - block.top, 0.0)
  depth = max(min(level, block.top) - block.bottom, 1e-6)
  strength = @strength(time)
  height = @swell_height(time)
  var velocity = point(0.0, 0.0), acceleration = point(0.0, 0.0)
  for wave in @waves {
    across = wave.share_across(block.width())
    down = wave.number.abs() * depth
    felt = across * -(-down).expm1() / down * (-wave.number.abs() * cover).exp()
    speed = strength * felt * wave.amplitude(height) * wave.frequency
    sine = wave.angle(x, time).sin()
    cosine = wave.angle(x, time).cos()
    velocity += point(wave.number.sign() * cosine, sine).scale(speed)
    acceleration += point(wave.number.sign() * sine, -cosine).scale(speed * wave.frequency)
  }

  Flow { velocity, acceleration }
}
