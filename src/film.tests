import ./samples { radio_ship_in }

test "the wide shot has the top of the mast, and the keel, in every frame" {
  study = radio_ship_in(each(0.0, 4.0, 15.0))
  view = wide_view(study)
  for frame in study.frames {
    for at in frame.pose.place_all([point(0.0, 0.0), point(0.0, 6.6 + 36.0)]) {
      expect view.left < at.x < view.right and view.bottom < at.y < view.top
    }
  }
}

test "the film turns the ship by each frame's roll, clockwise on the page" {
  study = radio_ship_in(4.0)
  rolls = study.frames[300..310].map(frame => "{-frame.pose.angle.to_degrees().round_to(2)}")
  expect draw(study).contains(rolls.join(";"))
}

test "a name can't add markup to the film" {
  var study = radio_ship_in(0.0)
  study.scene.ship.name = "<script>&"
  study.scene.ship.weights[0].name = "<script>"
  expect not draw(study).contains("<script")
}

test "a lashed crate is drawn at one place on the ship, and a lost one changes places with its double" {
  study = radio_ship_in(10.0)
  stage = Stage(study)
  expect study.last_frame().cargo.overboard_count() > 0
  for index, item in study.last_frame().cargo.items {
    drawing = stage.crate_on_deck(index).text()
    expect drawing.contains("<animate") == not item.crate.lashed
    expect drawing.contains("inline;none") == not item.is_aboard()
    expect stage.lost_crates().text().contains(">{item.crate.name}<") == not item.is_aboard()
  }
}

test "the whole film runs on one clock" { expect draw(radio_ship_in(4.0)).count("<svg") == 1 }
