// Something that the animator has asked for at a set time.
import ./voyage { frames_per_second }

pub type Action = swell(height: F64, over: F64) | crest(height: F64)

pub data Cue { frame: Size, action: Action }

pub fn Cue.time(self) -> F64 { F64(@frame) / F64(frames_per_second) }

pub fn Action.words(self) -> Text {
  match self {
    :swell(height, _) => "The swell heads for {height.to_fixed(2)} m"
    :crest(height) => "A big wave, with its crest at {height.to_fixed(2)} m"
  }
}
