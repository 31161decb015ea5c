import cli
import io
import system
import ./chart
import ./film
import ./report
import ./scene { Scene }
import ./study { Study }

// Floats the ship that a scene describes, prints a report, and saves film.svg and chart.svg in
// FOLDER.
data Options {
  scene: cli.File,   // a JSON file, as README.md describes
  folder: cli.File,  // where to save the pictures
  seed: Int?,        // use this seed for the waves, in place of the scene's
}

Options is cli.Cli { scene as "SCENE", folder as "FOLDER" }

table Trouble | exit_code: u8 {
  too_heavy   | 1
  bad_scene   | 2
  lost_output | 3
}

type Failure { trouble: Trouble, message: Text }

// Nothing is saved unless the ship has been found to float.
claim before io.save(_, _, _) { last Study.new returned _ }
claim never uses files except [io.read, io.is_same_file, io.make_folders, io.save]

// A film depends on its scene and seed, and not on when or how often the command is run.
claim never uses Clock
claim never uses Random

fn read_scene(file: cli.File) -> Scene {
  source = io.read(file.path()) catch e { fail Failure { trouble: :bad_scene, message: "{e}" } }
  Scene.read(source) catch e {
    fail Failure { trouble: :bad_scene, message: "{file.text()}: {e.message}" }
  }
}

fn picture_path(options: Options, name: Str) -> Path {
  path: Path = "{options.folder.path()}/{name}"
  if io.is_same_file(path, options.scene.path()) {
    fail Failure { trouble: :lost_output, message: "saving {name} would overwrite the scene" }
  }

  path
}

fn save_pictures(options: Options, study: Study) {
  // Both names are checked first, so that a refusal replaces neither picture.
  film_path = picture_path(options, "film.svg")
  chart_path = picture_path(options, "chart.svg")
  io.make_folders(options.folder.path())
  io.save(film_path, film.draw(study))
  io.save(chart_path, chart.draw(study))
}

fn run(options: Options) {
  var scene = read_scene(options.scene)
  if options.seed is some(seed) { scene.swell.seed = seed }
  study = Study(scene) catch e {
    fail Failure { trouble: :too_heavy, message: report.too_heavy(scene.ship, e) }
  }

  {
    save_pictures(options, study)
    io.write_stdout(report.summary(study))
  } catch io.Error(e) {
    fail Failure { trouble: :lost_output, message: "{e}" }
  }
}

fn main() -> u8 {
  options = cli.read<Options>("heavy-seas") catch e { return cli.report(e) }
  run(options) catch e {
    return io.report(e.trouble.exit_code, "heavy-seas: {system.unquoted_line(e.message)}")
  }

  0
}
