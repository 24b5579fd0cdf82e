// The `wipe` command. Only this module touches files.
import cli
import io
import system
import ./scene { Scene }

// Uncovers a picture with a sponge, for an audience to guess.
type Command =
  | preview(scene: cli.File, image: cli.File)  // save the clean picture as PPM

Command is cli.Cli

// The ways that a run can fail. Each one holds the message for the user.
type Failure = bad_scene(Text) | refused(Text) | write_failed(Text)

fn read_scene(file: Path) -> Scene {
  text = io.read_text(file) catch e { fail Failure.refused("{e}") }
  scene.parse(text) catch e { fail Failure.bad_scene("line {e.line}: {e.message}") }
}

fn preview(scene_file: Path, image_file: Path) {
  picture = read_scene(scene_file).picture()
  if io.is_same_file(scene_file, image_file) {
    fail Failure.refused("the image would replace the scene")
  }

  io.save(image_file, picture.to_ppm())
}

fn run(command: Command) {
  match command {
    :preview(scene_file, image_file) => preview(scene_file.path(), image_file.path())
  } catch io.Error(e) {
    fail Failure.write_failed("{e}")
  }
}

// Prints the message on standard error, with any control characters escaped, and returns the code.
fn report_error(exit_code: u8, message: Str) -> u8 {
  io.report(exit_code, "wipe: {system.unquoted_line(message)}")
}

fn main() -> u8 {
  command = cli.read<Command>("wipe") catch e { return cli.report(e) }
  run(command) catch failure {
    return match failure {
      :bad_scene(message) => report_error(1, message)
      :refused(message) => report_error(2, message)
      :write_failed(message) => report_error(3, message)
    }
  }

  0
}
