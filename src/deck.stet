// The level top of a hull.
import ./geometry { Point, Side, point }

// Distances below this are put down to rounding.
const negligible = 1e-10

pub data Deck { left: F64, right: F64, height: F64 }

pub fn Deck.edge(self, side: Side) -> Point {
  point(if side is :left { @left } else { @right }, @height)
}

pub fn Deck.spans(self, left: F64, right: F64) -> Bool {
  @left - negligible <= left and right <= @right + negligible
}
