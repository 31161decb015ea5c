// Ships that several modules' tests share.
import ./drawing
import ./geometry { Point }
import ./hull { Hull }
import ./mass { Loading }
import ./scene { Scene }
import ./sea { Swell }
import ./study { Study }

pub const radio_ship: [u8] = embed "../scenes/radio-ship.json"

// Sails the sample scene for 30 s, in waves of this height.
pub fn radio_ship_in(height: F64, seed: Int = 1964) -> Study {
  scene = Scene.read(radio_ship)
  Study(Scene { ..scene, seconds: 30, swell: Swell { ..scene.swell, height, seed } })
}

// This is 10 m wide, 6 m deep and 20 m long, so each metre of draft displaces 205 t.
pub fn barge() -> Hull { Hull(drawing.read_outline("M 0 0 H 10 V 6 H 0"), 10.0, 20.0) }

pub fn loaded(kilograms: Int, center: Point) -> Loading {
  Loading { kilograms, center, inertia: 12.0 * F64(kilograms) }
}

pub table Shape | path: Str {
  box           | "M 0 0 H 10 V 6 H 0"
  raft          | "M 0 0 H 100 V 1.1 H 0"
  slab          | "M 0 0 H 1 V 9.9 H 0"
  vee           | "M 0 0 H 10 L 3 7"
  round         | "M 0 0 V 2 A 5 5 0 0 0 10 2 V 0"
  catamaran     | "M 0 0 H 10 V 4 H 8 V 1 H 2 V 4 H 0"
  tumblehome    | "M 3 0 C -4 8 14 8 7 0"
}
