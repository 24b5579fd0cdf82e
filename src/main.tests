// Runs the real main on a simulated machine. The tests in commands/ use this, a subject to a file.
import server/scenarios
import ./samples { plain }

pub const flag = "picture 2 1 blue\nrect 1 0 1 1 red\n"
pub const door = "picture 30 20 blue\nrect 20 5 6 9 red\nprotect 1 door rect 20 5 6 9\n"

// Runs the steps on a machine that has the tool, and the scenes `flag`, `door` and `plain`.
pub fn with_tool(steps: fn()) {
  files: [(Str, [u8])] = [("flag", flag), ("door", door), ("plain", plain)]
  scenarios.run(main, autostart: false, files: files, steps)
}
