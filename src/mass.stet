// Adds up the parts of a ship. Masses are whole kilograms, so that the total is exact.
import ./geometry { Point, point }

pub type Tonnes = Decimal(3) where 0 < it <= 1_000_000
pub type Kilograms = Int where 1 <= it <= 1_000_000_000

// `spread` is the mean squared distance of the part's mass from its own center.
pub data Part { kilograms: Kilograms, center: Point, spread: F64 }

// A solid rectangle.
pub fn Part.block(tonnes: Tonnes, center: Point, width: F64, height: F64) -> Part {
  Part { kilograms: tonnes.units, center, spread: (width * width + height * height) / 12.0 }
}

// All that the hull has to hold up. `inertia` is about the center of gravity, in kg·m².
pub data Loading { kilograms: Int, center: Point, inertia: F64 }

pub fn Loading.of(parts: [Part]) -> Loading {
  require not parts.is_empty()
  claim result.kilograms == parts.sum(part => part.kilograms)

  kilograms = parts.sum(part => Int(part.kilograms))
  var moment = point(0.0, 0.0)
  for part in parts { moment += part.center.scale(F64(part.kilograms)) }
  center = moment.scale(1.0 / F64(kilograms))

  var inertia = 0.0
  for part in parts {
    inertia += F64(part.kilograms) * (part.spread + (part.center - center).length_squared())
  }

  Loading { kilograms, center, inertia }
}

test "two blocks balance nearer to the heavier one" {
  loading =
    Loading.of([Part.block(3, point(0.0, 1.0), 0.0, 0.0), Part.block(1, point(4.0, 1.0), 6.0, 0.0)])
  expect loading.kilograms == 4000
  expect loading.center == point(1.0, 1.0)
  expect loading.inertia == 3000.0 * 1.0 + 1000.0 * (3.0 + 9.0)
}
