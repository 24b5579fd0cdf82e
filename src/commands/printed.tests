// What a command should print. It's written out here, with none of the program's own code.
import server/scenarios { CommandResult }

pub fn failure(exit_code: u8, message: Str) -> CommandResult {
  CommandResult { exit_code, stderr: "wipe: {message}\n" }
}

// When a frame appears, rounded down to the millisecond.
pub fn time_text(frame: Int, fps: Int) -> Text {
  ms = 1000 * frame / fps
  "{ms / 1000}.{(ms % 1000).zero_pad(3)}"
}

pub fn hidden_line(what: Str, frame: Int, fps: Int) -> Text {
  "{what} is hidden until {time_text(frame, fps)} s, frame {frame}"
}

// The result of a round that was finished. `hidden` pairs each region, and any answer, with the
// first frame that may show it. Only a show prints its frame's `size`.
pub fn summary(
  last_frame: Int,
  fps: Int,
  grout: Int,
  hidden: [(Str, Int)] = [],
  size: Str? = none,
) -> CommandResult {
  var stdout = "frame-0000.ppm to frame-{last_frame.zero_pad(4)}.ppm, "
  if size is some(sides) { stdout.add("{sides}, ") }
  stdout.add("at {fps} a second\n")
  for (what, frame) in hidden { stdout.add("{hidden_line(what, frame, fps)}\n") }
  stdout.add("grout: {grout} units spread")
  stdout.add(" = 0 on the picture + 0 in the sponge + {grout} rinsed away\n")
  CommandResult { stdout }
}
