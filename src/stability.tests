import ./drawing
import ./geometry { point }
import ./samples { Shape, barge, loaded }

// At a draft of 3 m, the barge's metacenter is this far above its center of buoyancy, at 1.5 m.
const radius = 100.0 / (12.0 * 3.0)

test "a barge's righting arm follows the textbook's formula until its deck is under" {
  loading = loaded(615_000, point(0.0, 3.5))
  curve = Curve(barge(), loading, each(Side.all))
  height = 1.5 + radius - 3.5
  expect metacentric_height(barge(), loading, curve.heeled[0].pose).is_near(height, 1e-3)

  // The deck's edge is 3 m up and 5 m out, so it goes under at 30.96°.
  expect curve.deck_under() == 31
  for degrees in 0..31 {
    heel = F64(degrees).to_radians()
    expected = heel.sin() * (height + radius * heel.tan().powi(2) / 2.0)
    expect curve.heeled[degrees].arm.is_near(expected, 1e-9)
  }
}

test "a barge whose weight is at its middle balances on its side" {
  curve = Curve(barge(), loaded(615_000, point(0.0, 3.0)), :right)
  recovery = curve.recovery() else panic("it's stable")
  expect (recovery.limit else 0.0).is_near(90.0, 1e-6)
  expect curve.heeled.all(heeled => heeled.arm <= curve.heeled[recovery.strongest].arm)
}

test "a weight to the right weakens the ship on that side" {
  loading = loaded(615_000, point(0.2, 3.0))
  expect Curve(barge(), loading, :right).heeled[0].arm.is_near(-0.2, 1e-9)
  expect Curve(barge(), loading, :left).heeled[0].arm.is_near(0.2, 1e-9)
}

test "a deep keel always rights the ship, and a high weight never does" {
  expect Curve(barge(), loaded(615_000, point(0.0, -2.0)), :left).recovery()
    is some(Recovery { limit: none, .. })
  expect Curve(barge(), loaded(615_000, point(0.1, 9.0)), :right).recovery() is none
}

test "a kilogram to one side hardly changes the heel at which a lolling ship capsizes" {
  side = each(Side.all)
  height = 1.5 + radius + 0.1
  (some(balanced), some(nudged)) = (
    Curve(barge(), loaded(615_000, point(0.0, height)), side).recovery(),
    Curve(barge(), loaded(615_000, point(4.0 / 615_000.0, height)), side).recovery(),
  ) else panic("she lolls at 15°, and is caught there")
  expect (nudged.limit else 0.0).is_near(balanced.limit else 180.0, 0.01)
  expect nudged.strongest == balanced.strongest
}

test "a ship that rests just short of her side is righted from there" {
  slab = Hull(drawing.read_outline(Shape.slab.path), 1.0, 20.0)
  loading = loaded(20_000, point(0.0, 4.0))
  expect 89.0 < -rest.settle(slab, loading).angle.to_degrees() < 90.0
  expect Curve(slab, loading, :right).recovery() is not none
}
