// A hull's tendency to right itself, at each angle of heel in still water.
import ./geometry { Pose, Side }
import ./hull { Hull }
import ./mass { Loading }
import ./rest

// The ship, held at one angle. `arm` is the righting arm (GZ), in metres: the level distance from
// the weight to the buoyancy. It's positive where the two turn the ship back toward upright.
pub data Heeled { pose: Pose, arm: F64, is_deck_under: Bool }

// The index in `heeled` is the heel toward `side`, in degrees.
pub data Curve { side: Side, heeled: List<Heeled> } where heeled.size == 181

// The heels, in degrees, from which the ship rights herself.
pub data Recovery {
  strongest: Size,
  limit: F64?,  // Beyond this she capsizes. It's none if she comes back from any angle.
}

// Arms that are shorter than this, in metres, are put down to rounding.
const negligible = 1e-7

pub fn Curve.new(hull: Hull, loading: Loading, side: Side) -> Curve {
  var heeled = List<Heeled>()
  for degrees in 0..=180 {
    pose = rest.float_at(hull, loading.kilograms, -side.sign * F64(degrees).to_radians())
    heeled.push(Heeled {
      pose,
      arm: side.sign * rest.lever(hull, loading, pose),
      is_deck_under: pose.place(hull.deck.edge(side)).y < 0.0,
    })
  }

  Curve { side, heeled }
}

// Returns the first whole degree at which the lower edge of the deck is under water.
pub fn Curve.deck_under(self) -> Size? { @heeled.find_where(heeled => heeled.is_deck_under) }

// Returns none if nothing rights the ship before she's on her side.
pub fn Curve.recovery(self) -> Recovery? {
  claim (result is none) == not any heel in 0..=90 { @heeled[heel].arm > negligible }

  // She's never said to capsize from a heel if something would catch her before she's on her side.
  claim if result is some(found) and found.limit is some(limit) {
    every heel in 0..=90 { not (@heeled[heel].arm > negligible and limit < F64(heel)) }
  }

  // Nor is she said to come back from a heel that rolls her further over, unless she'd be caught.
  claim if result is some(found) {
    every heel in 0..=180 {
      not (@heeled[heel].arm < -negligible and (found.limit else 181.0) > F64(heel))
        or any later in heel..=90 { @heeled[later].arm > negligible }
    }
  }

  // Within a degree past the limit, she does roll further over.
  claim if result is some(found) and found.limit is some(limit) {
    any heel in 1..=180 {
      @heeled[heel].arm < -negligible and not (limit < F64(heel - 1) or limit > F64(heel))
    }
  }

  // A ship that lolls is pushed over and then caught, so it's her last chance that counts.
  caught = try @heeled[..=90].find_last_where(heeled => heeled.arm > negligible)
  for degrees in caught + 1..=180 {
    arm = @heeled[degrees].arm
    if arm < -negligible {
      // The arm before may be below 0 by rounding, which mustn't move the limit out of this degree.
      before = @heeled[degrees - 1].arm
      limit = (F64(degrees - 1) + before / (before - arm)).clamp(F64(degrees - 1), F64(degrees))
      return Recovery { strongest: @strongest_up_to(degrees), limit }
    }
  }

  Recovery { strongest: @strongest_up_to(180), limit: none }
}

fn Curve.strongest_up_to(self, degrees: Size) -> Size {
  @heeled[..=degrees].find_max_by(heeled => heeled.arm) else panic("a curve starts upright")
}

// Returns the metacentric height (GM), in metres, which is how stiffly the ship holds this pose.
pub fn metacentric_height(hull: Hull, loading: Loading, at_rest: Pose) -> F64 {
  nudge = 0.5.to_radians()
  clockwise = rest.float_at(hull, loading.kilograms, at_rest.angle - nudge)
  counterclockwise = rest.float_at(hull, loading.kilograms, at_rest.angle + nudge)
  (rest.lever(hull, loading, clockwise) - rest.lever(hull, loading, counterclockwise))
    / (2.0 * nudge)
}
