// The words that the command prints.
import ./geometry { Bounds, Pose }
import ./hull { Side }
import ./mass { Loading }
import ./rest { TooHeavy }
import ./ship { Ship }

pub fn too_heavy(ship: Ship, problem: TooHeavy) -> Text {
  weight = tonnes(F64(problem.kilograms))
  "{ship.name} is too heavy to float: she weighs {weight}, "
    + "and her whole hull displaces only {tonnes(problem.capacity)}"
}

pub fn at_rest(ship: Ship, loading: Loading, pose: Pose) -> Text {
  draft = -Bounds.of(pose.place_all(ship.hull.outline)).bottom
  """
    {ship.name}

    At rest
      Weight      {tonnes(F64(loading.kilograms))}
      Displaces   {tonnes(rest.displaced(ship.hull, pose))} (within {rest.tolerance * 100.0}%)
      Draft       {draft.to_fixed(2)} m
      Floats      {attitude(pose.angle)}

    """
}

fn tonnes(kilograms: F64) -> Text { "{(kilograms / 1000.0).to_fixed(3)} t" }

fn attitude(roll: F64) -> Text {
  tilt = geometry.within_half_turn(roll)
  degrees = tilt.abs().to_degrees()
  if degrees < 0.05 { return "upright" }
  heel = "{degrees.to_fixed(1)}° to the {Side.lowered_by(tilt).name}"
  if degrees > 90.0 { "capsized, {heel}" } else { "listing {heel}" }
}
