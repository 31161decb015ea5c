import ./geometry { point }
import ./samples { Rough }
import ./sketches {
  CrateSketch, HullSketch, Sketch, WeightSketch, bare_barge, barge_with_lead, box, lead,
}

// By the formula for upright sides, tan(list) × (1.524 + 1.894 tan²(list)) = 0.2727, so the list is
// 9.79°. The low bilge is then 2.2 cos(list) + 5 sin(list) = 3.02 m down.
test "a list is reported to its own side, with the draft of the low bilge" {
  side = each(Side.all)
  crate = CrateSketch { ..lead, x: 3.0 * side.sign }
  text = summary(Sketch { ..barge_with_lead, crates: [crate] }.study())
  expect text.contains("  Floats        listing 9.8° to the {side.name}\n")
  expect text.contains("  Draft         3.02 m\n")
  expect text.contains("Starts to slide: lead\n")
  expect text.contains("The {side.name} rail gives way\n")
}

test "the rest position is reported with every crate aboard, whatever is lost later" {
  crate = CrateSketch { ..lead, x: -3.0 }
  lost = Sketch { ..barge_with_lead, crates: [crate] }.study()
  kept = Sketch { ..barge_with_lead, crates: [CrateSketch { ..crate, lashed: true }], seconds: 1 }
  expect lost.last_frame().cargo.overboard_count() == 1
  expect at_rest(lost) == at_rest(kept.study())
}

test "the rolls and the heave are the extremes of the frames" {
  study = each(Rough.all).study()

  // A positive angle is counterclockwise, which lowers the left side.
  middle = study.scene.ship.hull.center()
  range = Bounds.of(study.frames.map(frame => {
    point(frame.pose.angle.to_degrees(), frame.pose.place(middle).y)
  }))

  rolls = "{range.right.to_fixed(1)}° to the left and {(-range.left).to_fixed(1)}° to the right"
  expect at_sea(study).contains("  Rolls         {rolls}\n")
  expect at_sea(study).contains("  Heaves        {range.height().to_fixed(2)} m\n")
}

test "the log gives the times at which the film has a wave aboard and a capsize" {
  study = samples.dismasted_after_capsizing().study()
  frames = study.frames
  wet = frames.find_where(frame => frame.awash.has(:right)) else panic("a wave comes aboard")
  spell = frames[wet..].find_where(frame => not frame.awash.has(:right)) else panic("it runs off")
  over = frames.find_where(frame => frame.pose.angle.cos() < 0.0) else panic("she capsizes")
  seconds = [wet, spell, over].map(count => (F64(count) / 24.0).to_fixed(2))
  expect log(study)
    .contains(" {seconds[0]} s     Water comes over the right side, for {seconds[1]} s\n")
  expect log(study).contains(" {seconds[2]} s     She capsizes\n")
}

test "water isn't said to come over for longer than the film lasts" {
  deck_under = Sketch {
    ..bare_barge,
    hull: HullSketch { ..box, tonnes: 900 },
    weights: [WeightSketch { name: "lead", tonnes: 200, x: 2.0, y: 1.0 }],
    seconds: 2,
  }

  expect log(deck_under.study())
    == "\nLog\n     0.00 s     Water comes over the right side, until the film ends\n"
}

test "each wave in the log has run off by the time that it gives, within the film" {
  study = each(Rough.all).study()
  for line in log(study).lines() {
    (words, some(length)) = line.cut_text(" side, for ") else continue
    (some(start), some(seconds)) = (
      words[..9].trim().to_float(),
      length.trim_suffix(" s").to_float(),
    ) else panic("both are numbers")
    side = if words.ends_with("left") { Side.left } else { Side.right }
    end = ((start + seconds) * 24.0).round().to_int() else panic("it's a number")
    expect end < study.frames.size
    expect study.frames[end - 1].awash.has(side) and not study.frames[end].awash.has(side)
  }
}
