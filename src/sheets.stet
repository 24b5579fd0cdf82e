// The text that goes with a film: the points for the guessers, and a summary for the host.
import printf
import ./film { Film }
import ./formats { Format }
import ./regions { Region }
import ./schedule { Frame, FrameRate, Step }
import ./wall { Wall }

// Every name has as many digits as the last, so the frames sort in order.
pub fn frame_name(frame: Frame, last_frame: Frame) -> Text {
  claim result
    == "frame-".bytes + zero_padded(frame, max(4, signed_decimal(last_frame).size)) + ".ppm".bytes

  "frame-{frame.zero_pad(max(4, "{last_frame}".size))}.ppm"
}

// When a frame appears, rounded down to the millisecond.
spec fn time_of(frame: Int, rate: FrameRate) -> [u8] {
  ms = frame * 1000 / rate
  signed_decimal(ms / 1000) + ".".bytes + zero_padded(ms % 1000, 3)
}

spec fn row_of(step: Step, rate: FrameRate) -> [u8] {
  time_of(step.frame, rate) + ",{step.frame},{step.points}\n".bytes
}

// Guessers may see this, so it isn't given the regions, whose names would be clues.
pub fn points_csv(steps: [Step], rate: FrameRate) -> Text {
  claim result == "seconds,frame,points\n".bytes + steps.flat_map(step => row_of(step, rate))

  var csv = "seconds,frame,points\n"
  for step in steps {
    csv.add("{seconds(step.frame, rate)},{step.frame},{step.points}\n")
  }

  csv
}

// The line that tells the host when a region is released.
fn release_line(film: Film, region: Region, rate: FrameRate) -> Text {
  claim result.ends_with(
    " (rank {region.rank}) is hidden until ".bytes
      + time_of(film.release_of(region), rate)
      + " s, frame {film.release_of(region)}\n".bytes
  )
  claim result.starts_with(printf.replace_control_chars(region.name))

  release = film.release_of(region)
  name = printf.replace_control_chars(region.name)
  "{name} (rank {region.rank}) is hidden until {seconds(release, rate)} s, frame {release}\n"
}

fn release_lines(film: Film, rate: FrameRate) -> List<Text> {
  claim result.size == film.ranking.regions.size
  claim every region in film.ranking.regions { result.has(release_line(film, region, rate)) }

  film.ranking.regions.sorted_by(each => -each.rank).map(region => release_line(film, region, rate))
}

// The line that tells the host when the board gives the answer, if it ever does.
fn answer_lines(film: Film, rate: FrameRate, format: Format) -> List<Text> {
  claim result.size == if format is :show(show) and show.answer is not none { 1 } else { 0 }
  claim every line in result {
    line
      == "the answer is hidden until ".bytes
        + time_of(film.clean_frame, rate)
        + " s, frame {film.clean_frame}\n".bytes
  }

  if not format.ends_on_an_answer() { return [] }
  frame = film.clean_frame
  ["the answer is hidden until {seconds(frame, rate)} s, frame {frame}\n"]
}

pub fn host_summary(film: Film, rate: FrameRate, format: Format) -> Text {
  claim every line in release_lines(film, rate) { result.contains(line) }
  claim every line in answer_lines(film, rate, format) { result.contains(line) }

  lines = release_lines(film, rate) + answer_lines(film, rate, format)
  var summary = frames_line(film, rate, format)
  for at, line in lines {
    invariant every earlier in lines[..at] { summary.contains(earlier) }

    prove appears_at(summary.bytes + line.bytes, line, summary.size)
    summary.add(line)
  }

  summary + grout_line(film.wall)
}

fn frames_line(film: Film, rate: FrameRate, format: Format) -> Text {
  last = format.last_frame(film)
  size = match format {
    :film => ""
    :show(show) => " {show.layout.frame.width} by {show.layout.frame.height},"
  }

  "{frame_name(0, last)} to {frame_name(last, last)},{size} at {rate} a second\n"
}

fn grout_line(wall: Wall) -> Text {
  "grout: {wall.spread} units spread = {wall.on_picture()} on the picture"
    + " + {wall.carried} in the sponge + {wall.rinsed} rinsed away\n"
}

// This rounds down, so nothing shows before the time that's written for it.
fn seconds(frame: Frame, rate: FrameRate) -> Text {
  claim result == time_of(frame, rate)

  "{frame / rate}.{(frame % rate * 1000 / rate).zero_pad(3)}"
}

expect seconds(17, 15) == "1.133" and seconds(2, 3) == "0.666" and seconds(50, 25) == "2.000"
expect frame_name(7, 600) == "frame-0007.ppm" and frame_name(7, 10_000) == "frame-00007.ppm"

expect points_csv(schedule.Schedule([1], 4).steps(2, 10, 4), 2)
  == "seconds,frame,points\n0.000,0,10\n1.000,2,5\n2.000,4,0\n"
