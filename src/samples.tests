// Ships that several modules' tests share.
import ./drawing
import ./geometry { Point }
import ./hull { Hull }
import ./mass { Loading }
import ./scene { Scene }
import ./sea { Swell }
import ./study { Study }

pub const radio_ship: [u8] = embed "../scenes/radio-ship.json"

// Sails the sample scene for 30 s, in waves of this height.
pub fn radio_ship_in(height: F64, seed: Int = 1964) -> Study {
  Study(radio_ship_scene(height, seed))
}

fn radio_ship_scene(height: F64, seed: Int) -> Scene {
  scene = Scene.read(radio_ship)
  Scene { ..scene, seconds: 30, swell: Swell { ..scene.swell, height, seed } }
}

const storm_with_cues: Str = embed "../scenes/directed-storm.json"

// Returns the sample of a directed storm, with her mast's cue at this many seconds.
pub fn directed_storm(mast_at: Int = 33) -> Text {
  storm_with_cues.replace(`"at": 33`, "\"at\": {mast_at}")
}

pub const top_heavy: [u8] = embed "../scenes/top-heavy.json"

// Scenes in which a mast falls from an upright ship, a capsized one and a nearly full one.
pub const tall_mast_in_a_calm = `
  {
    "name": "Barge",
    "hull": {"outline": "M 0 0 H 10 V 6 H 0 Z", "beam": 10, "length": 20, "tonnes": 410},
    "weights": [{"name": "ballast", "tonnes": 205, "y": 1}],
    "masts": [{"height": 36, "tonnes": 0.001}],
    "swell": {"height": 0, "period": 8},
    "seconds": 12,
    "cues": [{"at": 2, "mast": 1, "falls": "right"}]
  }
  `

pub const dismasted_after_capsizing = `
  {
    "name": "Radio Folly",
    "hull": {"outline": "M 0 0 V 2.5 A 4 3 0 0 0 8 2.5 V 0 Z", "beam": 8, "length": 36, "tonnes": 420, "rail_holds": 4},
    "masts": [{"height": 42, "tonnes": 48}],
    "weights": [{"name": "ballast", "tonnes": 410, "y": 1.2, "width": 4, "height": 1}],
    "crates": [
      {"name": "transmitter", "tonnes": 24, "x": -1.0, "size": 1.6, "slips_at": 7},
      {"name": "generator", "tonnes": 16, "x": 1.2, "size": 1.4, "slips_at": 9},
      {"name": "records", "tonnes": 0.8, "x": 2.9, "size": 1.2, "lashed": true}
    ],
    "swell": {"height": 10, "period": 12, "chop": 0.6, "from": "right", "seed": 1},
    "seconds": 50,
    "cues": [{"at": 40, "mast": 1, "falls": "right"}]
  }
  `

pub const heavy_mast_on_a_full_ship = `
  {
    "name": "Laden",
    "hull": {"outline": "M 0 0 H 10 V 6 H 0 Z", "beam": 10, "length": 20, "tonnes": 410},
    "weights": [{"name": "ballast", "tonnes": 595, "y": 0.5}],
    "masts": [{"height": 4, "tonnes": 200}],
    "swell": {"height": 0, "period": 8},
    "seconds": 12,
    "cues": [{"at": 2, "mast": 1, "falls": "left"}]
  }
  `

// A boat that's a fifth as wide as the others, in a short sea. She loses a crate over each side.
const dinghy = `
  {
    "hull": {"outline": "M 0 0 H 10 L 8 5 H 2 Z", "beam": 2, "length": 5, "tonnes": 3, "rail_holds": 0.5},
    "masts": [{"height": 5, "tonnes": 0.02, "x": 0.2}],
    "weights": [{"name": "keel", "tonnes": 2, "y": 0.15, "height": 0.2}],
    "crates": [
      {"name": "bait", "tonnes": 0.05, "x": -0.6, "size": 0.3, "slips_at": 8},
      {"name": "radio", "tonnes": 0.03, "x": 0.1, "size": 0.2, "lashed": true},
      {"name": "anvil", "tonnes": 0.1, "x": 0.6, "size": 0.25, "slips_at": 12}
    ],
    "swell": {"height": 1.4, "period": 3, "from": "right"},
    "seconds": 13
  }
  `

// Voyages in which water comes aboard and crates are lost.
pub type Rough = storm | capsize | small_boat

pub fn Rough.scene(self) -> Scene {
  match self {
    :storm => radio_ship_scene(10.0, 1964)
    :capsize => Scene { ..Scene.read(top_heavy), seconds: 40 }
    :small_boat => Scene.read(dinghy)
  }
}

pub fn Rough.study(self) -> Study { Study(@scene()) }

// This is 10 m wide, 6 m deep and 20 m long, so each metre of draft displaces 205 t.
pub fn barge() -> Hull { Hull(drawing.read_outline("M 0 0 H 10 V 6 H 0"), 10.0, 20.0) }

pub fn loaded(kilograms: Int, center: Point) -> Loading {
  Loading { kilograms, center, inertia: 12.0 * F64(kilograms) }
}

pub table Shape | path: Str {
  box           | "M 0 0 H 10 V 6 H 0"
  raft          | "M 0 0 H 100 V 1.1 H 0"
  slab          | "M 0 0 H 1 V 9.9 H 0"
  vee           | "M 0 0 H 10 L 3 7"
  round         | "M 0 0 V 2 A 5 5 0 0 0 10 2 V 0"
  catamaran     | "M 0 0 H 10 V 4 H 8 V 1 H 2 V 4 H 0"
  tumblehome    | "M 3 0 C -4 8 14 8 7 0"
}
