// The words that the command prints.
import ./geometry { Bounds, Pose }
import ./hull { Side }
import ./mass { Loading }
import ./rest { TooHeavy }
import ./ship { Ship }
import ./stability { Curve }
import ./study { Study }

pub fn too_heavy(ship: Ship, problem: TooHeavy) -> Text {
  weight = tonnes(F64(problem.kilograms))
  "{ship.name} is too heavy to float: she weighs {weight}, "
    + "and her whole hull displaces only {tonnes(problem.capacity)}"
}

pub fn summary(study: Study) -> Text {
  at_rest(study.scene.ship, study.loading, study.at_rest) + righting(study.curves)
}

fn at_rest(ship: Ship, loading: Loading, pose: Pose) -> Text {
  draft = -Bounds.of(pose.place_all(ship.hull.outline)).bottom
  displaced = tonnes(rest.displaced(ship.hull, pose))
  "{ship.name}\n\nAt rest\n"
    + row("Weight", tonnes(F64(loading.kilograms)))
    + row("Displaces", "{displaced} (within {rest.tolerance * 100.0}%)")
    + row("Draft", "{draft.to_fixed(2)} m")
    + row("Floats", attitude(pose.angle))
}

fn righting(curves: [Curve]) -> Text {
  var text = "\nRighting\n"
  for curve in curves { text.add(row("To the {curve.side.name}", recovery(curve))) }
  text
}

fn recovery(curve: Curve) -> Text {
  found = curve.recovery() else return "nothing rights her"
  arm = curve.heeled[found.strongest].arm
  strongest = "strongest at {found.strongest}°, with an arm of {arm.to_fixed(2)} m"
  limit = found.limit else return "{strongest}; comes back from any angle"
  "{strongest}; capsizes past {limit.to_fixed(0)}°"
}

fn row(label: Str, value: Str) -> Text { "  {label.pad_end(13)} {value}\n" }

fn tonnes(kilograms: F64) -> Text { "{(kilograms / 1000.0).to_fixed(3)} t" }

fn attitude(roll: F64) -> Text {
  tilt = geometry.within_half_turn(roll)
  degrees = tilt.abs().to_degrees()
  if degrees < 0.05 { return "upright" }
  heel = "{degrees.to_fixed(1)}° to the {Side.lowered_by(tilt).name}"
  if degrees > 90.0 { "capsized, {heel}" } else { "listing {heel}" }
}
