// What cues do to her crates and masts, and the rules that a voyage is proved to keep about that.
// Each acts just after its own frame.
import ./cargo { Cargo, follows, is_held, is_secured_if, same_aboard }
import ./cue { Cue, falls_before, parts_at, parts_before, secures_at }
import ./frame { Frame }

// Parts the lashings that are cued for the frame with this index.
pub fn part_lashings(edit cargo: Cargo, cues: [Cue], index: Int) {
  claim same_aboard(old cargo.items, cargo.items)
  claim every j, item in cargo.items {
    item.has_parted == ((old cargo.items)[j].has_parted or parts_at(cues, item.crate.name, index))
  }

  claim every j, item in cargo.items {
    item.is_secured == (old cargo.items)[j].is_secured
      and identical(item.place, (old cargo.items)[j].place)
  }

  for cue in cues {
    if cue.frame == index and cue.action is :lashing(name) { cargo.part_lashing(name) }
  }
}

// Lashes down the crates that are cued for the frame with this index.
pub fn secure_crates(edit cargo: Cargo, cues: [Cue], index: Int) {
  claim same_aboard(old cargo.items, cargo.items)
  claim every j, item in cargo.items { item.has_parted == (old cargo.items)[j].has_parted }
  claim is_secured_on_cue(old cargo, cargo, cues, index)

  for cue in cues {
    invariant every j, item in cargo.items {
      item.is_secured or identical(item, (old cargo.items)[j])
    }

    if cue.frame == index and cue.action is :secure(name) { cargo.secure(name) }
  }
}

// Returns the masts that have fallen by the frame with this index.
pub fn fallen_by(cues: [Cue], index: Int) -> List<Size> {
  claim every mast: Size { result.has(mast) == falls_before(cues, mast, index) }

  cues.filter_map(cue => if cue.frame < index and cue.action is :mast(mast, _) {
    mast
  } else {
    none
  })
}

// Whether the lashings that have parted since she set out are just those cued before this frame.
pub spec fn has_parted_on_cue(stowed: Cargo, cargo: Cargo, cues: [Cue], index: Int) -> Bool {
  cargo.items.size == stowed.items.size and every j, item in stowed.items {
    cargo.items[j].has_parted == (item.has_parted or parts_before(cues, item.crate.name, index))
  }
}

// Whether each crate that was lashed is still on deck where it was put, unless one of these cues
// has named it before this frame.
pub spec fn lashings_hold(stowed: Cargo, cargo: Cargo, cues: [Cue], index: Int) -> Bool {
  cargo.items.size == stowed.items.size and every j, item in stowed.items {
    not item.crate.lashed
      or item.has_parted
      or parts_before(cues, item.crate.name, index)
      or (cargo.items[j].place is :on_deck(x, _) and identical(x, item.crate.x))
  }
}

pub proof fn only_a_cue_frees_a_crate(stowed: Cargo, cargo: Cargo, cues: [Cue], index: Int) {
  require follows(stowed.items, cargo.items), has_parted_on_cue(stowed, cargo, cues, index)
  claim lashings_hold(stowed, cargo, cues, index)
}

// Whether the crates that are secured after the frame with this index are just those that already
// were, and those aboard that its cues name, each where that frame had it.
pub spec fn is_secured_on_cue(earlier: Cargo, later: Cargo, cues: [Cue], index: Int) -> Bool {
  later.items.size == earlier.items.size and every j, item in earlier.items {
    is_secured_if(secures_at(cues, item.crate.name, index), item, later.items[j])
  }
}

// Whether each crate that's aboard in the frame of a cue that secures it is still on that spot of
// the deck, and secured, in the frame with this index, if that's a later one.
pub spec fn secured_crates_stay(frames: [Frame], cues: [Cue], index: Int) -> Bool {
  require 0 <= index < frames.size

  every at in 0..index {
    frames[at].cargo.items.size == frames[index].cargo.items.size
      and every j, item in frames[at].cargo.items {
        if secures_at(cues, item.crate.name, at) and item.place is :on_deck(_, _) {
          is_held(item, frames[index].cargo.items[j])
        }
      }
  }
}

pub proof fn nothing_frees_a_secured_crate(frames: [Frame], cues: [Cue], index: Int) {
  require 0 <= index < frames.size
  require every i in 1..frames.size {
    is_secured_on_cue(frames[i - 1].cargo, frames[i].cargo, cues, i - 1)
  }

  claim secured_crates_stay(frames, cues, index)

  if index > 0 { nothing_frees_a_secured_crate(frames, cues, index - 1) }
}
