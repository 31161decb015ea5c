// A hull, and all that's fixed to it.
import json { Json }
import ./geometry { point }
import ./hull { Hull }
import ./mass { Part, Tonnes }

pub type Name = Text where is_name(it), "must be one line of text"
pub type Offset = F64 where -1000.0 <= it <= 1000.0, "must be from -1000 to 1000 metres"
pub type Extent = F64 where 0.1 <= it <= 1000.0, "must be from 0.1 to 1000 metres"

pub fn is_name(text: Str) -> Bool {
  not text.is_blank() and not text.chars.any(char => char.is_unsafe_to_print())
}

// A block, such as ballast or a deckhouse, whose center is at x and y.
pub data Weight is Json {
  name: Name,
  tonnes: Tonnes,
  x: Offset = 0.0,
  y: Offset,
  width: Extent = 1.0,
  height: Extent = 1.0,
}

// A mast stands on the deck, and its weight is spread evenly along it.
pub data Mast is Json { tonnes: Tonnes, height: Extent, x: Offset = 0.0 }

pub data Ship { name: Name, hull: Hull, tonnes: Tonnes, weights: List<Weight>, masts: List<Mast> }

// Returns the ship that never had the masts with these indexes.
pub fn Ship.without(self, fallen: [Size]) -> Ship {
  claim identical(result, Ship { ..self, masts: result.masts })
  claim identical(result.masts, masts_without(@masts, fallen))

  var masts = List<Mast>()
  for index, mast in @masts {
    if not fallen.has(index) { masts.push(mast) }
  }

  Ship { ..self, masts }
}

spec fn masts_without(masts: [Mast], fallen: [Size]) -> [Mast] {
  last = masts.last() else return []
  others = masts_without(masts[..masts.size - 1], fallen)
  if fallen.has(masts.size - 1) { others } else { others + [last] }
}

// Returns the parts that never move. The hull's own weight is spread over its section.
pub fn Ship.fixed_parts(self) -> List<Part> {
  claim result.size > 0
  claim result.sum(part => part.kilograms)
    == @tonnes.units
      + @weights.sum(weight => weight.tonnes.units)
      + @masts.sum(mast => mast.tonnes.units)

  center = @hull.center()
  spread = geometry.mean_squared_radius(@hull.outline, center)
  shell: List<Part> = [Part { kilograms: @tonnes.units, center, spread }]
  shell + @weights.map(weight => weight.part()) + @masts.map(mast => mast.part(@hull.deck.height))
}

fn Weight.part(self) -> Part { Part.block(@tonnes, point(@x, @y), @width, @height) }

fn Mast.part(self, deck_height: F64) -> Part {
  Part.block(@tonnes, point(@x, deck_height + @height / 2.0), 0.0, @height)
}
