import ./samples { radio_ship_in }

test "the chart names the limits of each side's curve" {
  study = radio_ship_in(0.0)
  picture = draw(study)
  for curve in study.curves {
    recovery = curve.recovery() else panic("she's stable")
    expect picture.contains(" m at {recovery.strongest}°<")
    expect picture.contains(">capsizes past {(recovery.limit else 0.0).to_fixed(0)}°<")
  }
}

test "a righting arm is drawn upward, on its own side, and inside the plot" {
  study = radio_ship_in(0.0)
  scale = Scale.fitting(study.curves)
  for curve in study.curves {
    for degrees, at in points_of(curve, scale) {
      expect plot.bottom < at.y < plot.top and plot.left <= at.x <= plot.right
      if degrees == 40 {
        expect at.y < scale.down(0.0) and (at.x < 660.0) == (curve.side is :left)
      }
    }
  }
}

test "there's a second curve only if the cargo has moved" {
  expect not draw(radio_ship_in(0.0)).contains("as the film ends")
  expect draw(radio_ship_in(8.0)).contains("as the film ends")
}
