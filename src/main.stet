import cli
import io
import system
import ./report
import ./scene { Scene }
import ./study { Study }

// Floats the ship that a scene describes, and prints a report.
data Options {
  scene: cli.File,  // a JSON file, as README.md describes
}

Options is cli.Cli { scene as "SCENE" }

table Trouble | exit_code: u8 {
  too_heavy   | 1
  bad_scene   | 2
  lost_output | 3
}

type Failure { trouble: Trouble, message: Text }

fn read_scene(file: cli.File) -> Scene {
  source = io.read(file.path()) catch e { fail Failure { trouble: :bad_scene, message: "{e}" } }
  Scene.read(source) catch e {
    fail Failure { trouble: :bad_scene, message: "{file.text()}: {e.message}" }
  }
}

fn run(options: Options) {
  scene = read_scene(options.scene)
  study = Study(scene) catch e {
    fail Failure { trouble: :too_heavy, message: report.too_heavy(scene.ship, e) }
  }

  io.write_stdout(report.summary(study)) catch e {
    fail Failure { trouble: :lost_output, message: "{e}" }
  }
}

fn main() -> u8 {
  options = cli.read<Options>("heavy-seas") catch e { return cli.report(e) }
  run(options) catch e {
    return io.report(e.trouble.exit_code, "heavy-seas: {system.unquoted_line(e.message)}")
  }

  0
}
