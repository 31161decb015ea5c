// A hull is one cross section, which is the same along its whole length. Its origin is level with
// the keel, and halfway across the beam.
import ./deck { Deck }
import ./geometry { Point }
import ./section
import ./water

// The motion's time step is only short enough for a hull that's at least this big.
pub type Beam = F64 where 1.0 <= it <= 100.0, "must be from 1 to 100 metres"
pub type Length = F64 where 1.0 <= it <= 1000.0, "must be from 1 to 1000 metres"

pub type Hull {
  pub readonly outline: List<Point>,  // It runs counterclockwise, and doesn't cross itself.
  pub readonly deck: Deck,
  pub readonly beam: F64,
  pub readonly length: F64,
}

// Makes a hull from a drawing, in which y runs down, by scaling it until it's `beam` wide.
pub fn Hull.new(drawn: [Point], beam: Beam, length: Length) -> Hull {
  (outline, deck) = section.from_drawing(drawn, beam)
  Hull { outline, deck, beam, length }
}

// Returns the mass of the water, in kilograms, that this part of the cross section displaces.
pub fn Hull.displacement(self, part: [Point]) -> F64 {
  water.density * @length * geometry.area(part)
}

// Returns the kilograms that the hull displaces when all of it is under water.
pub fn Hull.capacity(self) -> F64 { @displacement(@outline) }

pub fn Hull.center(self) -> Point { geometry.centroid(@outline) else panic("a hull has an area") }
