import ./samples { radio_ship_in }

const reel = Reel { seconds: 30 }

test "a flag goes up at the first frame in which water comes over its side" {
  study = radio_ship_in(8.0)
  drawing = flags(study, reel, 0.0)
  expect drawing.text().count("Water over the") == 2
  for group in drawing.text().split_text("</g>") {
    side = Side.all.first_where(side => group.contains("over the {side.name} side")) else continue
    first = study.frames.find_where(frame => frame.awash.has(side)) else panic("it has a flag")
    times = [first - 1, first].map(frame => "{((F64(frame) - 0.5) / 720.0).round_to(8)}")
    expect group.contains("keyTimes='0;{times.join(";")};")
    expect group.contains("values='none;none;inline;")
  }
}

test "a calm has no flags, and one count of the crates" {
  study = radio_ship_in(0.0)
  expect flags(study, reel, 0.0).text() == ""
  expect strip(study, reel, 0.0).text().count("Crates:") == 1
  expect strip(study, reel, 0.0).text().contains("Crates: 4 aboard, 0 overboard")
}
