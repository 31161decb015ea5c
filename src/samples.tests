// Ships that several modules' tests share.
import ./drawing
import ./geometry { Point }
import ./hull { Hull }
import ./mass { Loading }
import ./scene { Scene }
import ./sea { Swell }
import ./sketches {
  CrateSketch, CueSketch, HullSketch, MastSketch, Sketch, SwellSketch, WeightSketch, ballast,
  ballasted_barge, bare_barge, box, calm,
}
import ./study { Study }

pub const round_bilged_barge: Str = embed "../scenes/barge.json"
pub const radio_ship: [u8] = embed "../scenes/radio-ship.json"

// Sails the sample scene for 30 s, in waves of this height.
pub fn radio_ship_in(height: F64, seed: Int = 1964) -> Study {
  Study(radio_ship_scene(height, seed))
}

fn radio_ship_scene(height: F64, seed: Int) -> Scene {
  scene = Scene.read(radio_ship)
  Scene { ..scene, seconds: 30, swell: Swell { ..scene.swell, height, seed } }
}

const storm_with_cues: [u8] = embed "../scenes/directed-storm.json"

// Returns the sample of a directed storm, with her mast's cue at this many seconds.
pub fn directed_storm(mast_at: F64 = 33.0) -> Sketch {
  var storm = Sketch.read(storm_with_cues)
  for edit cue in storm.cues {
    if cue.mast is not none { cue.at = mast_at }
  }

  storm
}

pub const top_heavy: [u8] = embed "../scenes/top-heavy.json"

// Scenes in which a mast falls from an upright ship, a capsized one and a nearly full one.
pub const tall_mast_in_a_calm = Sketch {
  ..ballasted_barge,
  masts: [MastSketch { height: 36.0, tonnes: 0.001 }],
  seconds: 12,
  cues: [CueSketch { at: 2.0, mast: 1, falls: "right" }],
}

pub fn dismasted_after_capsizing() -> Sketch {
  Sketch {
    ..Sketch.read(top_heavy),
    swell: SwellSketch { height: 10.0, period: 12.0, chop: 0.6, from: "right", seed: 1 },
    cues: [CueSketch { at: 40.0, mast: 1, falls: "right" }],
  }
}

pub const heavy_mast_on_a_full_ship = Sketch {
  ..bare_barge,
  name: "Laden",
  weights: [WeightSketch { ..ballast, tonnes: 595, y: 0.5 }],
  masts: [MastSketch { height: 4.0, tonnes: 200 }],
  seconds: 12,
  cues: [CueSketch { at: 2.0, mast: 1, falls: "left" }],
}

// A box that's 10 m wide, under a 10 cm deck that overhangs each side by 2 m. She draws 4 m.
pub const pontoon = Sketch {
  name: "Pontoon",
  hull: HullSketch { ..box, outline: "M0 0 H14 V0.1 H12 V6 H2 V0.1 H0 Z", beam: 14.0, tonnes: 820 },
  swell: calm,
  seconds: 2,
}

// A boat that's a fifth as wide as the others, in a short sea. She loses a crate over each side.
const dinghy = Sketch {
  hull: HullSketch {
    outline: "M 0 0 H 10 L 8 5 H 2 Z",
    beam: 2.0,
    length: 5.0,
    tonnes: 3,
    rail_holds: 0.5,
  },
  masts: [MastSketch { height: 5.0, tonnes: 0.02, x: 0.2 }],
  weights: [WeightSketch { name: "keel", tonnes: 2, y: 0.15, height: 0.2 }],
  crates: [
    CrateSketch { name: "bait", tonnes: 0.05, x: -0.6, size: 0.3, slips_at: 8.0 },
    CrateSketch { name: "radio", tonnes: 0.03, x: 0.1, size: 0.2, lashed: true },
    CrateSketch { name: "anvil", tonnes: 0.1, x: 0.6, size: 0.25, slips_at: 12.0 },
  ],
  swell: SwellSketch { height: 1.4, period: 3.0, from: "right" },
  seconds: 13,
}

// Voyages in which water comes aboard and crates are lost.
pub type Rough = storm | capsize | small_boat

pub fn Rough.scene(self) -> Scene {
  match self {
    :storm => radio_ship_scene(10.0, 1964)
    :capsize => Scene { ..Scene.read(top_heavy), seconds: 40 }
    :small_boat => dinghy.scene()
  }
}

pub fn Rough.study(self) -> Study { Study(@scene()) }

pub fn barge() -> Hull {
  Hull(drawing.read_outline(box.outline), box.beam, box.length)
}

pub fn loaded(kilograms: Int, center: Point) -> Loading {
  Loading { kilograms, center, inertia: 12.0 * F64(kilograms) }
}

// How far a generated number is from one end of its range to the other.
pub type Tenths = u8 where it <= 10

pub table Shape | path: Str {
  box           | "M 0 0 H 10 V 6 H 0"
  raft          | "M 0 0 H 100 V 1.1 H 0"
  slab          | "M 0 0 H 1 V 9.9 H 0"
  vee           | "M 0 0 H 10 L 3 7"
  round         | "M 0 0 V 2 A 5 5 0 0 0 10 2 V 0"
  catamaran     | "M 0 0 H 10 V 4 H 8 V 1 H 2 V 4 H 0"
  tumblehome    | "M 3 0 C -4 8 14 8 7 0"
}
