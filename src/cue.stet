// Something that the animator has asked for at a set time.
import ./geometry { Side }
import ./timing { frames_per_second }

pub type Action =
  | swell(height: F64, over: F64)
  | crest(height: F64)
  | lashing(crate: Text)
  | secure(crate: Text)
  | mast(index: Size, falls: Side)  // The scene and the log count masts from 1, and this from 0.

pub data Cue { frame: Size, action: Action }

pub fn Cue.time(self) -> F64 { F64(@frame) / F64(frames_per_second) }

pub fn Cue.acts_on_ship(self) -> Bool { @action is :lashing(_) | :secure(_) | :mast(_, _) }

// Whether a cue in the frame with this index parts the lashing of the crate with this name.
pub spec fn parts_at(cues: [Cue], name: Text, index: Int) -> Bool {
  any cue in cues {
    cue.frame == index and cue.action is :lashing(named) and named == name
  }
}

// Whether a cue before the frame with this index parts the lashing of the crate with this name.
pub spec fn parts_before(cues: [Cue], name: Text, index: Int) -> Bool {
  any cue in cues {
    cue.frame < index and cue.action is :lashing(named) and named == name
  }
}

// Whether a cue in the frame with this index calls for the crate with this name to be secured.
pub spec fn secures_at(cues: [Cue], name: Text, index: Int) -> Bool {
  any cue in cues {
    cue.frame == index and cue.action is :secure(named) and named == name
  }
}

// Whether a cue before the frame with this index brings this mast down.
pub spec fn falls_before(cues: [Cue], mast: Int, index: Int) -> Bool {
  any cue in cues {
    cue.frame < index and cue.action is :mast(named, _) and named == mast
  }
}
