import ./samples { radio_ship_in }

test "the wide shot has the top of the mast, and the keel, in every frame" {
  study = radio_ship_in(each(0.0, 4.0, 15.0))
  view = wide_view(study)
  for frame in study.frames {
    for at in frame.pose.place_all([point(0.0, 0.0), point(0.0, 6.6 + 36.0)]) {
      expect view.left < at.x < view.right and view.bottom < at.y < view.top
    }
  }
}

test "the film turns the ship by each frame's roll, clockwise on the page" {
  study = radio_ship_in(4.0)
  rolls = study.frames[300..310].map(frame => "{-frame.pose.angle.to_degrees().round_to(2)}")
  expect draw(study).contains(rolls.join(";"))
}

test "a name can't add markup to the film" {
  var study = radio_ship_in(0.0)
  study.scene.ship.name = "<script>&"
  study.scene.ship.weights[0].name = "<script>"
  expect not draw(study).contains("<script")
}
