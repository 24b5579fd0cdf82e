// The text that goes with a film: the points for the guessers, and a summary for the host.
import printf
import ./film { Film }
import ./schedule { Frame, FrameRate, Step }

// Every name has as many digits as the last, so the frames sort in order.
pub fn frame_name(frame: Frame, last_frame: Frame) -> Text {
  "frame-{frame.zero_pad(max(4, "{last_frame}".size))}.ppm"
}

// Guessers may see this, so it isn't given the regions, whose names would be clues.
pub fn points_csv(steps: [Step], rate: FrameRate) -> Text {
  var csv = "seconds,frame,points\n"
  for step in steps {
    csv.add("{seconds(step.frame, rate)},{step.frame},{step.points}\n")
  }

  csv
}

pub fn host_summary(film: Film, rate: FrameRate) -> Text {
  last = film.schedule.last_frame
  var summary = "{frame_name(0, last)} to {frame_name(last, last)}, at {rate} a second\n"
  for region in film.ranking.regions.sorted_by(each => -each.rank) {
    release = film.release_of(region)
    name = printf.replace_control_chars(region.name)
    summary.add("{name} (rank {region.rank}) is hidden until ")
    summary.add("{seconds(release, rate)} s, frame {release}\n")
  }

  wall = film.wall
  summary.add("grout: {wall.spread} units spread = {wall.on_picture()} on the picture")
  summary + " + {wall.carried} in the sponge + {wall.rinsed} rinsed away\n"
}

// This rounds down, so nothing shows before the time that's written for it.
fn seconds(frame: Frame, rate: FrameRate) -> Text {
  "{frame / rate}.{(frame % rate * 1000 / rate).zero_pad(3)}"
}

expect seconds(17, 15) == "1.133" and seconds(2, 3) == "0.666" and seconds(50, 25) == "2.000"
expect frame_name(7, 600) == "frame-0007.ppm" and frame_name(7, 10_000) == "frame-00007.ppm"

expect points_csv(schedule.Schedule([1], 4).steps(2, 10, 4), 2)
  == "seconds,frame,points\n0.000,0,10\n1.000,2,5\n2.000,4,0\n"
