import ./geometry { point }
import ./player { Picture }

const reel = Reel { seconds: 4 }

test "a value that's held is written only at the ends of the hold" {
  picture = reel.moving([0.0, 0.0, 0.0, 0.0, 2.5].map(x => point(x, 1.0)), "").text()
  expect picture.starts_with("<g transform='translate(0 1)'>")
  expect picture.contains("dur='4s'")
  expect picture.contains("keyTimes='0;0.75;1' values='0 1;0 1;2.5 1'")
}

test "what never changes isn't animated, and what's never shown is left out" {
  expect reel.turning([0.5, 0.5], "<g/>").text() == "<g transform='rotate(-28.65)'><g/></g>\n"
  expect reel.showing([false, false], "<g/>").text() == ""
  expect reel.showing([false, true, false], "").text().contains("values='none;inline;none'")
}

test "what's shown in a frame is on the page at that frame's time, and just to either side of it" (
  is_shown: [Bool; 25],
) {
  second = Reel { seconds: 1 }
  picture = Picture(svg.document("", second.showing(is_shown, svg.dot(point(0.0, 0.0), 1.0, ""))))
  for frame, expected in is_shown {
    for error in [-0.01, 0.0, 0.01] {
      time = F64(frame) / 24.0 + error
      if 0.0 <= time < 1.0 { expect picture.marks(time).is_empty() != expected }
    }
  }
}
