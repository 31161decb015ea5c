import ./player { Picture }
import ./samples { Rough, radio_ship_in }
import ./sketches { CueSketch, Sketch, rigged_barge, waves_of }

const reel = Reel { seconds: 30 }

test "a flag goes up at the first frame in which water comes over its side" {
  study = radio_ship_in(8.0)
  drawing = flags(study, reel, 0.0)
  expect drawing.text().count("Water over the") == 2
  for group in drawing.text().split_text("</g>") {
    side = Side.all.first_where(side => group.contains("over the {side.name} side")) else continue
    first = study.frames.find_where(frame => frame.awash.has(side)) else panic("it has a flag")
    times = [first - 1, first].map(frame => "{((F64(frame) - 0.5) / 720.0).round_to(8)}")
    expect group.contains("keyTimes='0;{times.join(";")};")
    expect group.contains("values='none;none;inline;")
  }
}

test "a calm has no flags, and one count of the crates" {
  study = radio_ship_in(0.0)
  expect flags(study, reel, 0.0).text() == ""
  expect strip(study, reel, 0.0).text().count("Crates:") == 1
  expect strip(study, reel, 0.0).text().contains("Crates: 4 aboard, 0 overboard")
}

test "a flag stands on its own side" {
  study = radio_ship_in(8.0)
  side = each(Side.all)
  wet = study.frames.first_where(frame => frame.awash == [side]) else panic("water comes over it")
  picture = Picture(svg.document("", flags(study, reel, 500.0)))
  [banner, _] = picture.marks(wet.time) else panic("one flag is up")
  expect banner.points.all(corner => (corner.x - 500.0) * side.sign > 0.0)
}

test "the playhead is on a red bar while water comes over, and passes a dot as a crate is lost" {
  study = radio_ship_in(8.0)
  picture = Picture(svg.document("", strip(study, reel, 100.0)))
  expect study.last_frame().cargo.overboard_count() > 0
  for frame in study.frames[..720] {
    marks = picture.marks(frame.time + 0.5 / 24.0)
    playhead = marks[marks.size - 1].points[0].x
    bars = marks.filter(mark => mark.tag == "rect" and mark.paint.fill == alarm)
    expect bars.any(bar => bar.points[0].x < playhead < bar.points[1].x) != frame.awash.is_empty()

    dots_above = marks.filter(mark => mark.tag == "circle" and mark.points[0].y < 116.0)
    expect dots_above.count(dot => dot.points[0].x < playhead) == frame.cargo.overboard_count()
  }
}

test "no bar runs past the ends of the timeline" {
  study = each(Rough.all).study()
  picture = Picture(svg.document("", timeline(study, Reel { seconds: study.scene.seconds }, 0.0)))
  for bar in picture.marks().filter(mark => mark.tag == "rect") {
    // A bar's start and its length are each rounded to a tenth.
    expect timeline_left <= bar.points[0].x and bar.points[1].x < timeline_right + 0.11
  }
}

test "the playhead passes a mark at each cue, and a film without cues has no key for them" {
  cues = [
    CueSketch { at: 0.0, swell: 2.0 },
    CueSketch { at: 30.0, crest: 3.0 },
    CueSketch { at: 41.5, lashing: "records" },
    CueSketch { at: 59.9, mast: 1, falls: "left" },
  ]

  study = Sketch { ..rigged_barge, cues }.study()
  picture = Picture(svg.document("", timeline(study, Reel { seconds: 60 }, 100.0)))
  tips = picture.marks().filter(mark => mark.paint.fill == cue_color).map(mark => mark.points[0])
  expect tips.count(tip => tip.y == 116.0) == 4
  for index, time in [0.0, 30.0, 41.5, 1438.0 / 24.0] {
    marks = picture.marks(time)
    expect tips[index].x.is_near(marks[marks.size - 1].points[0].x, 0.06)
  }

  expect picture.marks().any(mark => mark.words == "cue")
  expect not timeline(radio_ship_in(0.0), reel, 0.0).text().contains(cue_color)
}

test "a secure cue is marked too, whether or not it's in time" {
  (at, is_in_time) = each((1.0, true), (50.0, false))
  cue = CueSketch { at, secure: "tea" }
  study = Sketch { ..rigged_barge, swell: waves_of(9.0), cues: [cue] }.study()
  expect study.last_frame().cargo.items[2].is_aboard() == is_in_time
  marks = Picture(svg.document("", timeline(study, Reel { seconds: 60 }, 100.0))).marks(at)
  [mark] = marks.filter(mark => mark.paint.fill == cue_color and mark.points[0].y == 116.0)
    else panic("one cue is marked")
  expect mark.points[0].x.is_near(marks[marks.size - 1].points[0].x, 0.06)
}
