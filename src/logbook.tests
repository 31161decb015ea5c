import ./samples { radio_ship_in }

test "the log flags just the frames that are awash, and each crate that's lost" {
  frames = radio_ship_in(each(0.0, 10.0), seed: each(1..4)).frames
  log = entries(frames)
  expect log.map(entry => entry.frame).is_sorted()

  for side in Side.all {
    var flagged = List.filled(frames.size, false)
    for entry in log {
      if entry.event is :water(over, count) and over == side {
        for index in entry.frame..entry.frame + count { flagged[index] = true }
      }
    }

    expect flagged == frames.map(frame => frame.awash.has(side))
  }

  for index, frame in frames {
    lost_so_far = log.count(entry => entry.event is :lost(_) and entry.frame <= index)
    expect lost_so_far == frame.cargo.overboard_count()
  }
}
