// The words that the command prints.
import ./cargo { Item }
import ./geometry { Bounds, Pose, Side }
import ./logbook
import ./rest { TooHeavy, is_capsized }
import ./ship { Ship }
import ./stability { Curve }
import ./study { Study }

pub fn too_heavy(ship: Ship, problem: TooHeavy) -> Text {
  weight = tonnes(F64(problem.kilograms))
  "{ship.name} is too heavy to float: she weighs {weight}, "
    + "and her whole hull displaces only {tonnes(problem.capacity)}"
}

pub fn summary(study: Study) -> Text {
  at_rest(study) + righting(study.curves) + at_sea(study) + log(study)
}

fn at_rest(study: Study) -> Text {
  ship = study.scene.ship
  pose = study.at_rest
  draft = -Bounds.of(pose.place_all(ship.hull.outline)).bottom
  displaced = tonnes(rest.displaced(ship.hull, pose))
  "{ship.name}\n\nAt rest\n"
    + row("Weight", tonnes(F64(study.loading.kilograms)))
    + row("Displaces", "{displaced} (within {rest.tolerance * 100.0}%)")
    + row("Draft", "{draft.to_fixed(2)} m")
    + row("Floats", attitude(pose))
    + row(
      "Roll period",
      if study.roll_period is some(period) { "{period.to_fixed(1)} s" } else { "none" },
    )
}

fn righting(curves: [Curve]) -> Text {
  var text = "\nRighting\n"
  for curve in curves { text.add(row("To the {curve.side.name}", recovery(curve))) }
  text
}

fn recovery(curve: Curve) -> Text {
  found = curve.recovery() else return "nothing rights her"
  arm = curve.heeled[found.strongest].arm
  strongest = "strongest at {found.strongest}°, with an arm of {arm.to_fixed(2)} m"
  limit = found.limit else return "{strongest}; comes back from any angle"
  "{strongest}; capsizes past {limit.to_fixed(0)}°"
}

fn at_sea(study: Study) -> Text {
  rolls = Side.all.map(side => "{study.largest_heel(side).to_fixed(1)}° to the {side.name}")
  cargo = study.last_frame().cargo
  "\nIn {study.scene.seconds} s at sea, with seed {study.scene.swell.seed}\n"
    + row("Rolls", rolls.join(" and "))
    + row("Heaves", "{study.heave().to_fixed(2)} m")
    + row("Crates", "{cargo.aboard_count()} aboard, {cargo.overboard_count()} overboard")
    + cargo.items.map(item => row("", "{item.crate.name}: {fate(item)}")).join("")
}

fn fate(item: Item) -> Str {
  if not item.is_aboard() {
    "overboard"
  } else if item.is_lashed() {
    "aboard, lashed"
  } else {
    "aboard"
  }
}

fn log(study: Study) -> Text {
  lines = logbook.entries(study.frames, study.scene.cues)
    .map(entry => row("{entry.time().to_fixed(2)} s".pad_start(9), entry.words(study.frames.size)))
  if lines.is_empty() { "" } else { "\nLog\n" + lines.join("") }
}

fn row(label: Str, value: Str) -> Text { "  {label.pad_end(13)} {value}\n" }

fn tonnes(kilograms: F64) -> Text { "{(kilograms / 1000.0).to_fixed(3)} t" }

fn attitude(pose: Pose) -> Text {
  tilt = geometry.within_half_turn(pose.angle)
  degrees = tilt.abs().to_degrees()
  if degrees < 0.05 { return "upright" }
  heel = "{degrees.to_fixed(1)}° to the {Side.lowered_by(tilt).name}"
  if is_capsized(pose) { "capsized, {heel}" } else { "listing {heel}" }
}
