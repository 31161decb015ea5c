import math { pi }

// This is 4 m wide and 2 m high.
const box = [point(1.0, 1.0), point(5.0, 1.0), point(5.0, 3.0), point(1.0, 3.0)]

test "a box has the textbook's area, center and spread" {
  expect area(box) == 8.0
  expect area(box.reversed()) == -8.0
  expect centroid(box) == point(3.0, 2.0)
  expect mean_squared_radius(box, point(3.0, 2.0)).is_near((16.0 + 4.0) / 12.0, 1e-12)
  expect Bounds.of(box) == Bounds { left: 1.0, right: 5.0, bottom: 1.0, top: 3.0 }
}

test "a line has no center of area" { expect centroid([point(0.0, 0.0), point(1.0, 1.0)]) is none }

test "a pose turns a body counterclockwise, and then moves it" {
  pose = Pose { origin: point(10.0, 20.0), angle: pi / 2.0 }
  expect (pose.place(point(2.0, 1.0)) - point(9.0, 22.0)).length() < 1e-12
  for index, placed in pose.place_all(box) {
    expect (placed - pose.place(box[index])).length() < 1e-12
  }
}
