// The `wipe` command. Only this module touches files.
import cli
import io
import system
import ./film { Film }
import ./scene { Scene }
import ./schedule { FrameRate, Prize }
import ./sheets

// Uncovers a picture with a sponge, for an audience to guess.
type Command =
  // save the frames and points.csv in a new folder
  | film(scene: cli.File, folder: cli.File, Round)
  | preview(scene: cli.File, image: cli.File)  // save the clean picture as PPM

data Round {
  seconds: Seconds = 40,  // how long the round lasts
  fps: FrameRate = 20,    // frames a second
  points: Prize = 1000,   // what a right guess earns at the start
  seed: Int = 1,          // another seed gives other strokes
}

type Seconds = Int where 1 <= it <= 86_400

Command is cli.Cli
Round is cli.Cli

// The ways that a run can fail. Each one holds the message for the user.
type Failure = bad_scene(Text) | refused(Text) | write_failed(Text)

fn read_scene(file: Path) -> Scene {
  text = io.read_text(file) catch e { fail Failure.refused("{e}") }
  scene.parse(text) catch e { fail Failure.bad_scene("line {e.line}: {e.message}") }
}

fn save_film(scene_file: Path, folder: Path, round: Round) {
  drawn = read_scene(scene_file)
  var playing = Film(
    drawn.grid,
    drawn.ranking,
    round.seconds * round.fps,
    round.seed,
  ) catch film.TooShort(e) {
    fail Failure.refused("these ranks need --seconds times --fps to be at least {e.least_frames}")
  }

  // Frames that another run left or is writing would be mixed in with these.
  io.make_folders(folder)
  _lock = io.lock("{folder}/")
  if not io.list_names(folder).is_empty() { fail Failure.refused("the folder isn't empty") }

  picture = drawn.picture()
  loop {
    name = sheets.frame_name(playing.frame, playing.schedule.last_frame)
    io.save("{folder}/{name}", playing.image(picture).to_ppm())
    if playing.is_over() { break }
    playing.advance()
  }

  // This comes last, so a folder that has it has every frame.
  io.save(
    "{folder}/points.csv",
    sheets.points_csv(playing.steps(round.fps, round.points), round.fps),
  )
  io.write_stdout(sheets.host_summary(playing, round.fps))
}

fn preview(scene_file: Path, image_file: Path) {
  picture = read_scene(scene_file).picture()
  if io.is_same_file(scene_file, image_file) {
    fail Failure.refused("the image would replace the scene")
  }

  io.save(image_file, picture.to_ppm())
}

fn run(command: Command) {
  match command {
    :film(scene_file, folder, round) => save_film(scene_file.path(), folder.path(), round)
    :preview(scene_file, image_file) => preview(scene_file.path(), image_file.path())
  } catch io.Error(e) {
    fail Failure.write_failed("{e}")
  }
}

// Prints the message on standard error, with any control characters escaped, and returns the code.
fn report_error(exit_code: u8, message: Str) -> u8 {
  io.report(exit_code, "wipe: {system.unquoted_line(message)}")
}

fn main() -> u8 {
  command = cli.read<Command>("wipe") catch e { return cli.report(e) }
  run(command) catch failure {
    return match failure {
      :bad_scene(message) => report_error(1, message)
      :refused(message) => report_error(2, message)
      :write_failed(message) => report_error(3, message)
    }
  }

  0
}
