// Scenes as the animator writes them, for tests to vary a field at a time. These records follow
// README.md, and not the program's own types. A field that's none is left out of the JSON.
import json { Json }
import ./scene { Scene }
import ./study { Study }

pub type Tonnage = Decimal(3)

pub data Sketch is Json {
  name: Text? = none,
  hull: HullSketch,
  masts: List<MastSketch> = [],
  weights: List<WeightSketch> = [],
  crates: List<CrateSketch> = [],
  swell: SwellSketch,
  seconds: Int? = none,
  cues: List<CueSketch> = [],
}

pub data HullSketch is Json {
  outline: Text,
  beam: F64,
  length: F64,
  tonnes: Tonnage,
  roll_damping: F64? = none,
  rail_holds: F64? = none,
}

pub data MastSketch is Json { height: F64, tonnes: Tonnage, x: F64? = none }

pub data WeightSketch is Json {
  name: Text,
  tonnes: Tonnage,
  x: F64? = none,
  y: F64,
  width: F64? = none,
  height: F64? = none,
}

pub data CrateSketch is Json {
  name: Text,
  tonnes: Tonnage,
  x: F64,
  size: F64? = none,
  lashed: Bool? = none,
  slips_at: F64? = none,
}

pub data SwellSketch is Json {
  height: F64,
  period: F64,
  chop: F64? = none,
  from: Text? = none,
  seed: Int? = none,
}

pub data CueSketch is Json {
  at: F64?,
  swell: F64? = none,
  over: F64? = none,
  crest: F64? = none,
  lashing: Text? = none,
  secure: Text? = none,
  mast: Int? = none,
  falls: Text? = none,
}

pub fn Sketch.read(file: [u8]) -> Sketch { json.decode_strict<Sketch>(file) }
pub fn Sketch.file(self) -> Text { json.encode(self) }
pub fn Sketch.scene(self) -> Scene { Scene.read(@file()) }
pub fn Sketch.study(self) -> Study { Study(@scene()) }

// This is 10 m wide, 6 m deep and 20 m long. Each metre of draft displaces 205 t, so it draws 2 m.
pub const box = HullSketch {
  outline: "M 0 0 H 10 V 6 H 0 Z",
  beam: 10.0,
  length: 20.0,
  tonnes: 410,
}

pub fn waves_of(height: F64) -> SwellSketch { SwellSketch { height, period: 8.0 } }

pub const calm = waves_of(0.0)
pub const bare_barge = Sketch { name: "Barge", hull: box, swell: calm }

pub const ballast = WeightSketch { name: "ballast", tonnes: 205, y: 1.0 }
pub const ballasted_barge = Sketch { ..bare_barge, weights: [ballast] }

// She has something for every kind of cue to act on.
pub const rigged_barge = Sketch {
  ..ballasted_barge,
  masts: [
    MastSketch { height: 12.0, tonnes: 4, x: -2.0 },
    MastSketch { height: 20.0, tonnes: 10, x: 2.0 },
  ],
  crates: [
    CrateSketch { name: "tea", tonnes: 0.3, x: 3.0, slips_at: 5.0 },
    CrateSketch { name: "generator", tonnes: 6, x: 0.0, slips_at: 5.0, lashed: true },
    CrateSketch { name: "records", tonnes: 1, x: -3.0, slips_at: 5.0, lashed: true },
  ],
  seconds: 60,
}

pub const lead = CrateSketch { name: "lead", tonnes: 41, x: 3.0, size: 2.0, slips_at: 2.0 }

// The lead lists her enough to slide off to the right, and leaves her to come upright.
pub const barge_with_lead = Sketch {
  ..bare_barge,
  hull: HullSketch { ..box, rail_holds: 0.0 },
  crates: [lead],
  seconds: 10,
}
