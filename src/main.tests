// These tests run the real main on a simulated machine.
import server/scenarios { CommandResult, check_concurrent, read_file, read_file_bytes, run_command }

const flag = "picture 2 1 blue\nrect 1 0 1 1 red\n"
const broken = flag + "circle 1 1 red\n"
const door = "picture 30 20 blue\nrect 20 5 6 9 red\nprotect 1 door rect 20 5 6 9\n"

const plain = "picture 30 30 red\n"

const freckle =
  "picture 30 30 red\nprotect 2 freckle rect 10 10 4 4\nprotect 1 face rect 5 5 20 20\n"

const bridge = """
  picture 30 30 red
  protect 1 left rect 0 0 15 30
  protect 2 right rect 15 0 15 30
  protect 3 bridge rect 10 10 10 4
  protect 4 speck rect 2 2 2 2
  """

const cheek = """
  picture 30 30 red
  protect 2 face rect 5 5 20 20
  protect 2 cheek rect 6 16 4 4
  protect 1 eye rect 10 10 4 4
  """

fn with_tool(steps: fn()) {
  files: [(Str, [u8])] = [
    ("flag", flag),
    ("broken", broken),
    ("door", door),
    ("plain", plain),
    ("freckle", freckle),
    ("bridge", bridge),
    ("cheek", cheek),
  ]
  scenarios.run(main, autostart: false, files: files, steps)
}

fn failure(exit_code: u8, message: Str) -> CommandResult {
  CommandResult { exit_code, stderr: "wipe: {message}\n" }
}

test "preview saves the clean picture" with scenarios {
  with_tool(() => {
    expect run_command("preview flag flag.ppm") == CommandResult {}
    expect read_file_bytes("flag.ppm") == concat(["P6\n2 1\n255\n", [0, 0, 255, 255, 0, 0]])
  })
}

test "preview never replaces the scene" with scenarios {
  with_tool(() => {
    expect run_command("preview flag ./flag") == failure(2, "the image would replace the scene")
    expect read_file("flag") == flag
  })
}

test "film saves the frames and the points, and tells the host the release times" with scenarios {
  with_tool(() => {
    result = run_command("film door out --seconds 3 --fps 2 --points 60")
    expect result == CommandResult {
      stdout: """
        frame-0000.ppm to frame-0006.ppm, at 2 a second
        door (rank 1) is hidden until 2.000 s, frame 4
        grout: 110217 units spread = 0 on the picture + 0 in the sponge + 110217 rinsed away

        """,
    }

    expect read_file("out/points.csv")
      == "seconds,frame,points\n0.000,0,60\n1.000,2,50\n2.000,4,10\n3.000,6,0\n"
    expect run_command("preview door door.ppm").exit_code == 0
    expect read_file_bytes("out/frame-0006.ppm") == read_file_bytes("door.ppm")
    expect read_file_bytes("out/frame-0000.ppm") is not none
    expect read_file_bytes("out/frame-0007.ppm") is none
  })
}

test "film leaves a folder that's in use alone" with scenarios {
  with_tool(() => {
    expect run_command("film flag out --seconds 2 --fps 1").exit_code == 0
    points = read_file("out/points.csv")
    expect run_command("film door out") == failure(2, "the folder isn't empty")
    expect read_file("out/points.csv") == points
  })
}

test "two films are never mixed in one folder" with scenarios {
  with_tool(() => {
    check_concurrent("film flag out --seconds 1 --fps 1", "film door out --seconds 2 --fps 1")
  })
}

test "film refuses a round that's too short, and options that are out of range" with scenarios {
  with_tool(() => {
    expect run_command("film door out --seconds 1 --fps 1")
      == failure(2, "these ranks need --seconds times --fps to be at least 2")
    for option in ["--seconds 0", "--fps 0", "--fps 1001", "--points 0"] {
      expect run_command("film door out {option}").exit_code == 2
    }

    expect read_file_bytes("out/frame-0000.ppm") is none
  })
}

test "each kind of failure has its exit code" with scenarios {
  with_tool(() => {
    expect run_command("preview broken out") == failure(1, "line 3: `circle` takes X Y RADIUS")
    expect run_command("preview absent out") == failure(2, "\"absent\": no such file or folder")
    expect run_command("preview flag no/out") == failure(3, "\"no/out\": no such file or folder")
  })
}

test "a region that more telling ones cover is refused, and nothing is written" with scenarios {
  with_tool(() => {
    expect run_command("film freckle out --seconds 10 --fps 2")
      == failure(1, "line 2: more telling regions cover all of `freckle`")
    expect run_command("preview bridge out")
      == failure(1, "line 4: more telling regions cover all of `bridge`")
    expect run_command("preview out out.ppm") == failure(2, "\"out\": no such file or folder")
  })
}

test "regions of one rank may cover each other" with scenarios {
  with_tool(() => {
    expect run_command("film cheek out --seconds 3 --fps 1") == CommandResult {
      stdout: """
        frame-0000.ppm to frame-0003.ppm, at 1 a second
        face (rank 2) is hidden until 2.000 s, frame 2
        cheek (rank 2) is hidden until 2.000 s, frame 2
        eye (rank 1) is hidden until 3.000 s, frame 3
        grout: 165949 units spread = 0 on the picture + 0 in the sponge + 165949 rinsed away

        """,
    }
  })
}

test "no frame that earns points is the clean picture" with scenarios {
  set_time_limit(120s)
  with_tool(() => {
    expect run_command("film plain out --seconds 10 --fps 20") == CommandResult {
      stdout: """
        frame-0000.ppm to frame-0200.ppm, at 20 a second
        grout: 165949 units spread = 0 on the picture + 0 in the sponge + 165949 rinsed away

        """,
    }

    points = read_file("out/points.csv") else panic("the film is finished")
    end = points.lines().last()?.split(',').get(1)?.to_int() else panic("a row has a frame")
    clean = read_file_bytes("out/frame-0200.ppm")
    for frame in 0..end {
      expect read_file_bytes("out/{sheets.frame_name(frame, 200)}") != clean
    }
  })
}
