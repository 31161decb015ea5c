// The ship and her cargo, as one frame of the film has them.
import ./cargo { Cargo }
import ./geometry { Point, Pose, Side }
import ./mass { Loading }

pub data Frame {
  time: F64,
  pose: Pose,
  cargo: Cargo,
  fallen: List<Size>,  // the indexes of the masts that have fallen
  loading: Loading,
  buoyancy: Point?,   // the center of the submerged shape
  awash: List<Side>,  // the sides over which water is coming
}
