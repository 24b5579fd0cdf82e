// The `wipe` command. Only this module touches files.
import cli
import io
import system
import ./film { Film }
import ./formats { Format }
import ./image { Image }
import ./layout { Layout }
import ./scene { Scene }
import ./schedule { Frame, FrameRate, Prize }
import ./sheets
import ./show { Hold, Show }

// Uncovers a picture with a sponge, for an audience to guess.
type Command =
  // film it over a board that gives the points, and then the answer
  | show(scene: cli.File, folder: cli.File, Round, Ending)
  // save the frames and points.csv in a new folder
  | film(scene: cli.File, folder: cli.File, Round)
  | preview(scene: cli.File, image: cli.File)  // save the clean picture as PPM

data Round {
  seconds: Seconds = 40,  // how long the round lasts
  fps: FrameRate = 20,    // frames a second
  points: Prize = 1000,   // what a right guess earns at the start
  seed: Int = 1,          // another seed gives other strokes
}

data Ending {
  hold: Hold = 3,  // seconds for which the last frame is repeated
}

type Seconds = Int where 1 <= it <= 86_400

Command is cli.Cli
Round is cli.Cli
Ending is cli.Cli { hold as "--hold SECONDS" }

// The ways that a run can fail. Each one holds the message for the user.
type Failure = bad_scene(Text) | refused(Text) | write_failed(Text)

// Nothing else writes a file, or prints the release times.
claim never uses files except [files.read, make_round, preview]
claim never uses io.write_stdout except [make_round]

fn read_scene(file: Path) -> Scene {
  text = io.read_text(file) catch e { fail Failure.refused("{e}") }
  scene.parse(text) catch e { fail Failure.bad_scene("line {e.line}: {e.message}") }
}

fn make_film(scene_file: Path, folder_path: Path, round: Round) {
  claim before make_round(drawn, path, asked, format) {
    is_read_from(scene_file, drawn) and path == folder_path and asked == round and format is :film
  }

  claim make_round.calls.size <= 1
  claim if succeeds { make_round returned _ }

  make_round(read_scene(scene_file), folder_path, round, :film)
}

fn make_show(scene_file: Path, folder_path: Path, round: Round, hold: Hold) {
  // It has a board, with the round's points and the scene's answer.
  claim before make_round(drawn, path, asked, format) {
    is_read_from(scene_file, drawn)
      and path == folder_path
      and asked == round
      and format is :show(show)
      and show.layout.picture == drawn.grid
      and show.rate == round.fps
      and show.prize == round.points
      and show.answer == drawn.answer
      and show.hold == hold
  }

  claim make_round.calls.size <= 1
  claim if succeeds { make_round returned _ }

  drawn = read_scene(scene_file)
  make_round(drawn, folder_path, round, :show(plan_show(drawn, round, hold)))
}

spec fn is_read_from(scene_file: Path, drawn: Scene) -> Bool {
  last read_scene(file) returned found and file == scene_file and identical(drawn, found)
}

fn plan_show(drawn: Scene, round: Round, hold: Hold) -> Show {
  fitted = Layout(drawn.grid) catch e { fail Failure.refused(e.message) }
  Show { layout: fitted, rate: round.fps, prize: round.points, answer: drawn.answer, hold }
}

// The round is planned before the folder is touched, so one that's refused leaves nothing behind.
fn make_round(drawn: Scene, folder_path: Path, round: Round, format: Format) {
  proved require drawn.has_a_small_teaser_or_none()

  claim never uses files except [
    files.read,
    io.Folder.open_or_create,
    io.Folder.lock,
    io.Folder.save_new,
  ]

  claim never uses io.Folder.save_new except [save_round]

  // One folder is opened, and every file goes into it, once it's locked and was found empty.
  claim io.Folder.open_or_create.calls.size <= 1
  claim before io.Folder.open_or_create(path) { path == folder_path }
  claim before io.Folder.save_new(to, _, _, _, _) {
    (any io.Folder.open_or_create returned opened { identical(to, opened) })
      and (any io.Folder.lock(locked, _, _) returned _ { identical(to, locked) })
      and any io.Folder.list_names(listed, below) returned names {
        identical(to, listed) and below == "" and names.is_empty()
      }
  }

  // The round is planned from the scene's size, regions and teaser, and from none of its colors.
  claim before Film.new(ranking, teaser, last_frame, seed) {
    ranking.grid == drawn.grid
      and identical(ranking, drawn.ranking)
      and identical(teaser, drawn.teaser)
      and last_frame == round.seconds * round.fps
      and seed == round.seed
  }

  // One round is saved, which is this scene's from its start. It opens on the scene's teaser.
  claim save_round.calls.size <= 1
  claim before save_round(_, film, picture, asked, saved_as) {
    film.opens_on(drawn.teaser)
      and film.schedule.last_frame == round.seconds * round.fps
      and identical(film.ranking, drawn.ranking)
      and picture == drawn.picture()
      and asked == round
      and saved_as == format
  }

  // The release times come last, and are for the film that was saved.
  claim before io.write_stdout(text) {
    last save_round returned whole and text == sheets.host_summary(whole, round.fps, format).bytes
  }

  claim if succeeds { io.write_stdout returned _ }

  film = plan_film(drawn, round)
  (folder, _lock) = take_empty_folder(folder_path)
  whole = save_round(folder, film, drawn.picture(), round, format)
  io.write_stdout(sheets.host_summary(whole, round.fps, format))
}

fn plan_film(drawn: Scene, round: Round) -> Film {
  proved require drawn.has_a_small_teaser_or_none()

  Film(drawn.ranking, drawn.teaser, round.seconds * round.fps, round.seed) catch e {
    fail Failure.refused("these ranks need --seconds times --fps to be at least {e.least_frames}")
  }
}

// The folder is held open, since its path may come to lead to another round. It's this run's for as
// long as the lock is kept.
fn take_empty_folder(path: Path) -> (io.Folder, io.Lock) {
  folder = io.Folder.open_or_create(path)

  // Frames that another run left or is writing would be mixed in with these.
  lock = folder.lock()
  if not folder.list_names().is_empty() { fail Failure.refused("the folder isn't empty") }
  (folder, lock)
}

// Plays the film from its start and saves it. Returns it at its end.
fn save_round(
  folder: io.Folder,
  take film: Film,
  picture: Image,
  round: Round,
  format: Format,
) -> Film {
  proved require film.frame == 0

  claim never uses io.Folder.save_new except [save_frame, save_hold, save_points]

  // Every frame of this film is saved once and in order.
  claim before save_frame(_, shown, painted, saved_as) {
    shown.frame == save_frame.calls.size
      and shown.has_played(old film)
      and (shown.frame > 0 or identical(shown, old film))
      and painted == picture
      and saved_as == format
  }

  // A show's hold repeats the last of them.
  claim before save_hold(_, whole, painted, show) {
    whole.is_over()
      and save_hold never called
      and last save_frame(_, shown, _, _) returned _
      and identical(whole, shown)
      and painted == picture
      and format == :show(show)
  }

  claim before save_points { format is :film or save_hold returned _ }

  // The points come after them all, and are for those same frames.
  claim before save_points(_, whole, rate, prize) {
    rate == round.fps
      and prize == round.points
      and whole.is_over()
      and save_frame.calls.size == whole.frame + 1
      and save_frame never failed
      and every save_frame(_, shown, _, _) returned _ { whole.has_played(shown) }
  }

  claim if succeeds {
    last save_points(_, whole, _, _) returned _ and identical(result, whole)
  }

  loop {
    invariant film.frame == save_frame.calls.size

    // The film remembers which of the saved frames had grout, and its points go by that.
    invariant every save_frame(_, shown, _, _) returned _ { film.has_played(shown) }

    save_frame(folder, film, picture, format)
    if film.is_over() { break }
    film.advance()
  }

  if format is :show(show) { save_hold(folder, film, picture, show) }

  // This comes last, so a folder that has it has every frame.
  save_points(folder, film, round.fps, round.points)
  film
}

fn save_frame(folder: io.Folder, shown: Film, picture: Image, format: Format) {
  claim before io.Folder.save_new(_, name, bytes, _, _) {
    if format is :show(show) {
      name == sheets.frame_name(shown.frame, show.last_frame(shown))
        and bytes == show.image(shown, picture).to_ppm()
    } else {
      name == sheets.frame_name(shown.frame, shown.schedule.last_frame)
        and bytes == shown.image(picture).to_ppm()
    }
  }

  claim if succeeds { io.Folder.save_new returned _ }

  name = sheets.frame_name(shown.frame, format.last_frame(shown))
  folder.save_new(name, format.image(shown, picture).to_ppm())
}

// Saves the film's last frame again, under each of the numbers that come after it.
fn save_hold(folder: io.Folder, whole: Film, picture: Image, show: Show) {
  require whole.is_over()

  claim before io.Folder.save_new(_, name, bytes, _, _) {
    name == sheets.frame_name(
      whole.frame + 1 + io.Folder.save_new.calls.size,
      show.last_frame(whole),
    ) and bytes == show.image(whole, picture).to_ppm()
  }

  claim if succeeds {
    io.Folder.save_new.calls.size == show.hold * show.rate and io.Folder.save_new never failed
  }

  ppm = show.image(whole, picture).to_ppm()
  last_frame = show.last_frame(whole)
  for frame in whole.frame..last_frame {
    folder.save_new(sheets.frame_name(frame + 1, last_frame), ppm)
  }
}

fn save_points(folder: io.Folder, whole: Film, rate: FrameRate, prize: Prize) {
  claim before io.Folder.save_new(_, name, bytes, _, _) {
    name == "points.csv" and bytes == sheets.points_csv(whole.steps(rate, prize), rate).bytes
  }

  claim if succeeds { io.Folder.save_new returned _ }

  folder.save_new("points.csv", sheets.points_csv(whole.steps(rate, prize), rate))
}

fn preview(scene_file: Path, image_file: Path) {
  claim before io.save(path, bytes, _) {
    path == image_file and last read_scene returned drawn and bytes == drawn.picture().to_ppm()
  }

  picture = read_scene(scene_file).picture()
  if io.is_same_file(scene_file, image_file) {
    fail Failure.refused("the image would replace the scene")
  }

  io.save(image_file, picture.to_ppm())
}

// Leaves off any final `/.`, which the system would refuse after a file's name.
fn path_of(file: cli.File) -> Path {
  given = file.setting()
  var end = given.size
  while end > 2 and given.bytes[..end].ends_with("/.") { end -= 2 }
  kept = given.part_at(0, end) else panic("it's cut at a slash or at its end")
  "{kept}"
}

fn run(command: Command) {
  match command {
    :show(scene_file, folder, round, ending) => {
      make_show(path_of(scene_file), path_of(folder), round, ending.hold)
    }
    :film(scene_file, folder, round) => make_film(path_of(scene_file), path_of(folder), round)
    :preview(scene_file, image_file) => preview(path_of(scene_file), path_of(image_file))
  } catch io.Error(e) {
    fail Failure.write_failed("{e}")
  }
}

// Prints the message on standard error, with any control characters escaped, and returns the code.
fn report_error(exit_code: u8, message: Str) -> u8 {
  io.report(exit_code, "wipe: {system.unquoted_line(message)}")
}

fn main() -> u8 {
  command = cli.read<Command>("wipe") catch e { return cli.report(e) }
  run(command) catch failure {
    return match failure {
      :bad_scene(message) => report_error(1, message)
      :refused(message) => report_error(2, message)
      :write_failed(message) => report_error(3, message)
    }
  }

  0
}
