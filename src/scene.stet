// Reads the file in which the animator describes her scene, and checks that it makes sense.
import json { Json }
import ./drawing
import ./hull { Beam, Hull, Length }
import ./mass { Tonnes }
import ./ship { Mast, Name, Ship, Weight }

pub data Scene { ship: Ship }

pub data BadScene { message: Text }

data SceneFile is Json {
  name: Name = "The ship",
  hull: HullEntry,
  masts: List<Mast> = [],
  weights: List<Weight> = [],
}

data HullEntry is Json { outline: Text, beam: Beam, length: Length, tonnes: Tonnes }

pub fn Scene.read(source: [u8]) -> Scene {
  file = json.decode_strict<SceneFile>(source, accepts_non_finite: false) catch e {
    fail BadScene { message: "{e}" }
  }

  hull = read_hull(file.hull)
  for mast in file.masts {
    if not hull.deck.spans(mast.x, mast.x) {
      fail BadScene { message: "the mast at x = {mast.x} isn't on the deck" }
    }
  }

  Scene {
    ship: Ship {
      name: file.name,
      hull,
      tonnes: file.hull.tonnes,
      weights: file.weights,
      masts: file.masts,
    },
  }
}

fn read_hull(entry: HullEntry) -> Hull {
  drawn = drawing.read_outline(entry.outline) catch e {
    fail BadScene { message: "\"hull.outline\": {e.message}, at character {e.offset + 1}" }
  }

  Hull(drawn, entry.beam, entry.length) catch problem {
    fail BadScene { message: "\"hull.outline\": {problem.message}" }
  }
}
