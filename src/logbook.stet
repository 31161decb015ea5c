// Picks out the moments of a voyage that an animator would want to know of.
import ./cue { Action, Cue }
import ./frame { Frame }
import ./geometry { Side }
import ./rest { is_capsized }
import ./timing { frames_per_second }

pub type Event =
  | cue(Action)
  | too_late(Text)                   // A cue would have secured this crate, but it's already lost.
  | water(side: Side, frames: Size)  // It comes over for this many frames.
  | first_slide(Text)
  | rail_breaks(Side)
  | lost(Text)
  | capsizes

pub data Entry { frame: Size, event: Event }

pub fn Entry.time(self) -> F64 { F64(@frame) / F64(frames_per_second) }

pub fn Entry.words(self, frame_count: Size) -> Text {
  match @event {
    :cue(:swell(height, _)) => "The swell heads for {height.to_fixed(2)} m"
    :cue(:crest(height)) => "A big wave, with its crest at {height.to_fixed(2)} m"
    :cue(:mast(index, side)) => "Mast {index + 1} falls to the {side.name}"
    :cue(:lashing(name)) => "The lashing parts: {name}"
    :cue(:secure(name)) => "Lashed down: {name}"
    :too_late(name) => "Too late to lash down: {name}"
    :water(side, frames) if @frame + frames == frame_count =>
      "Water comes over the {side.name} side, until the film ends"
    :water(side, frames) => {
      seconds = F64(frames) / F64(frames_per_second)
      "Water comes over the {side.name} side, for {seconds.to_fixed(2)} s"
    }
    :first_slide(name) => "Starts to slide: {name}"
    :rail_breaks(side) => "The {side.name} rail gives way"
    :lost(name) => "Overboard: {name}"
    :capsizes => "She capsizes"
  }
}

// Returns the events in the order that they begin. A frame's cues come before its other events.
pub fn entries(frames: [Frame], cues: [Cue]) -> List<Entry> {
  require not frames.is_empty()

  var found = cues.map(cue => Entry { frame: cue.frame, event: outcome(cue, frames[cue.frame]) })
  for side in Side.all {
    found.append(spells_awash(frames, side))
    add_first(edit found, frames, :rail_breaks(side), frame => frame.cargo.broken_rails.has(side))
  }

  for index, item in frames[0].cargo.items {
    add_first(edit found, frames, :first_slide(item.crate.name), frame => {
      frame.cargo.items[index].place is :on_deck(x, _) and x != item.crate.x
    })

    add_first(edit found, frames, :lost(item.crate.name), frame => {
      not frame.cargo.items[index].is_aboard()
    })
  }

  add_first(edit found, frames, :capsizes, frame => is_capsized(frame.pose))
  found.sort_by(entry => entry.frame)
  found
}

fn outcome(cue: Cue, frame: Frame) -> Event {
  if cue.action is :secure(name)
      and frame.cargo.items.any(item => item.crate.name == name and not item.is_aboard()) {
    return :too_late(name)
  }

  :cue(cue.action)
}

fn add_first(edit found: List<Entry>, frames: [Frame], event: Event, has_begun: fn(Frame) -> Bool) {
  if frames.find_where(has_begun) is some(frame) { found.push(Entry { frame, event }) }
}

fn spells_awash(frames: [Frame], side: Side) -> List<Entry> {
  var spells = List<Entry>(), start = 0
  for run in frames.chunks_by(frame => frame.awash.has(side)) {
    if run[0].awash.has(side) {
      spells.push(Entry { frame: start, event: :water(side, run.size) })
    }

    start += run.size
  }

  spells
}
