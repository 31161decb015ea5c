// The weight that she has lost, whatever the cause. For a moment, she's held up only as high as if
// she still had it. Without that, a nearly full ship would be raised in one jump, before her
// buoyancy had time to lift her.

// A loss fades away over this many seconds.
const easing_seconds = 2.0

type Loss { time: F64, kilograms: Int }

pub type Losses { latest_weight: Int, so_far: List<Loss> = [] }

pub fn Losses.new(kilograms: Int) -> Losses { Losses { latest_weight: kilograms } }

// Notes a loss if she's lighter than she was.
pub fn Losses.weigh(edit self, kilograms: Int, time: F64) {
  if kilograms < @latest_weight {
    @so_far.push(Loss { time, kilograms: @latest_weight - kilograms })
    @latest_weight = kilograms
  }
}

// Returns the lost kilograms that haven't yet faded.
pub fn Losses.recent_kilograms(self, time: F64) -> F64 {
  @so_far.sum(loss => F64(loss.kilograms) * max(1.0 - (time - loss.time) / easing_seconds, 0.0))
}
