// These tests run the real main on a simulated machine.
import server/scenarios { CommandResult, check_concurrent, read_file, read_file_bytes, run_command }

const flag = "picture 2 1 blue\nrect 1 0 1 1 red\n"
const broken = flag + "circle 1 1 red\n"
const door = "picture 30 20 blue\nrect 20 5 6 9 red\nprotect 1 door rect 20 5 6 9\n"

fn with_tool(steps: fn()) {
  files: [(Str, [u8])] = [("flag", flag), ("broken", broken), ("door", door)]
  scenarios.run(main, autostart: false, files: files, steps)
}

fn failure(exit_code: u8, message: Str) -> CommandResult {
  CommandResult { exit_code, stderr: "wipe: {message}\n" }
}

test "preview saves the clean picture" with scenarios {
  with_tool(() => {
    expect run_command("preview flag flag.ppm") == CommandResult {}
    expect read_file_bytes("flag.ppm") == concat(["P6\n2 1\n255\n", [0, 0, 255, 255, 0, 0]])
  })
}

test "preview never replaces the scene" with scenarios {
  with_tool(() => {
    expect run_command("preview flag ./flag") == failure(2, "the image would replace the scene")
    expect read_file("flag") == flag
  })
}

test "film saves the frames and the points, and tells the host the release times" with scenarios {
  with_tool(() => {
    result = run_command("film door out --seconds 3 --fps 2 --points 60")
    expect result == CommandResult {
      stdout: """
        frame-0000.ppm to frame-0006.ppm, at 2 a second
        door (rank 1) is hidden until 2.000 s, frame 4
        grout: 110217 units spread = 0 on the picture + 0 in the sponge + 110217 rinsed away

        """,
    }

    expect read_file("out/points.csv")
      == "seconds,frame,points\n0.000,0,60\n1.000,2,50\n2.000,4,10\n3.000,6,0\n"
    expect run_command("preview door door.ppm").exit_code == 0
    expect read_file_bytes("out/frame-0006.ppm") == read_file_bytes("door.ppm")
    expect read_file_bytes("out/frame-0000.ppm") is not none
    expect read_file_bytes("out/frame-0007.ppm") is none
  })
}

test "film leaves a folder that's in use alone" with scenarios {
  with_tool(() => {
    expect run_command("film flag out --seconds 2 --fps 1").exit_code == 0
    points = read_file("out/points.csv")
    expect run_command("film door out") == failure(2, "the folder isn't empty")
    expect read_file("out/points.csv") == points
  })
}

test "two films are never mixed in one folder" with scenarios {
  with_tool(() => {
    check_concurrent("film flag out --seconds 1 --fps 1", "film door out --seconds 2 --fps 1")
  })
}

test "film refuses a round that's too short, and options that are out of range" with scenarios {
  with_tool(() => {
    expect run_command("film door out --seconds 1 --fps 1")
      == failure(2, "these ranks need --seconds times --fps to be at least 2")
    for option in ["--seconds 0", "--fps 0", "--fps 1001", "--points 0"] {
      expect run_command("film door out {option}").exit_code == 2
    }

    expect read_file_bytes("out/frame-0000.ppm") is none
  })
}

test "each kind of failure has its exit code" with scenarios {
  with_tool(() => {
    expect run_command("preview broken out") == failure(1, "line 3: `circle` takes X Y RADIUS")
    expect run_command("preview absent out") == failure(2, "\"absent\": no such file or folder")
    expect run_command("preview flag no/out") == failure(3, "\"no/out\": no such file or folder")
  })
}
