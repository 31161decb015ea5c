// Reads the file in which the animator describes her scene, and checks that it makes sense.
import json { Json }
import ./cargo { Cargo, RailStrength }
import ./crate { Crate }
import ./cue { Cue }
import ./cue_sheet { CueEntry, read_cues }
import ./drawing
import ./hull { Beam, Hull, Length }
import ./mass { Tonnes }
import ./motion { Damping }
import ./sea { Swell }
import ./ship { Mast, Name, Ship, Weight }
import ./timing { Seconds }

pub data Scene {
  ship: Ship,
  cargo: Cargo,
  roll_damping: Damping,
  swell: Swell,
  seconds: Seconds,
  cues: List<Cue> = [],  // in the order that they act
}

pub data BadScene { message: Text }

data SceneFile is Json {
  name: Name = "The ship",
  hull: HullEntry,
  masts: List<Mast> = [],
  weights: List<Weight> = [],
  crates: List<Crate> = [],
  swell: Swell,
  seconds: Seconds = 40,
  cues: List<CueEntry> = [],
}

data HullEntry is Json {
  outline: Text,
  beam: Beam,
  length: Length,
  tonnes: Tonnes,
  roll_damping: Damping = 0.08,
  rail_holds: RailStrength = 3.0,
}

pub fn Scene.read(source: [u8]) -> Scene {
  file = json.decode_strict<SceneFile>(source, accepts_non_finite: false) catch e {
    fail BadScene { message: "{e}" }
  }

  hull = read_hull(file.hull)
  for mast in file.masts {
    if not hull.deck.spans(mast.x, mast.x) {
      fail BadScene { message: "the mast at x = {mast.x} isn't on the deck" }
    }
  }

  if file.swell.height > file.swell.breaking_height() {
    reason = sea.would_break("waves", file.swell.breaking_height())
    fail BadScene { message: "\"swell.height\": {reason}" }
  }

  var scene = Scene {
    ship: Ship {
      name: file.name,
      hull,
      tonnes: file.hull.tonnes,
      weights: file.weights,
      masts: file.masts,
    },
    cargo: stow(file.crates, hull, file.hull.rail_holds),
    roll_damping: file.hull.roll_damping,
    swell: file.swell,
    seconds: file.seconds,
  }

  scene.cues = read_cues(file.cues, scene)
  scene
}

fn stow(crates: [Crate], hull: Hull, rail_holds: RailStrength) -> Cargo {
  Cargo(crates, hull.deck, rail_holds) catch problem {
    span = "x = {hull.deck.left.round_to(3)} to {hull.deck.right.round_to(3)}"
    message = match problem {
      :off_deck(name) => "the crate \"{name}\" isn't all on the deck, which runs from {span}"
      :overlap(first, second) => "the crates \"{first}\" and \"{second}\" overlap"
    }

    fail BadScene { message }
  }
}

fn read_hull(entry: HullEntry) -> Hull {
  drawn = drawing.read_outline(entry.outline) catch e {
    fail BadScene { message: "\"hull.outline\": {e.message}, at character {e.offset + 1}" }
  }

  Hull(drawn, entry.beam, entry.length) catch problem {
    fail BadScene { message: "\"hull.outline\": {problem.message}" }
  }
}
