// Runs the real main on a simulated machine. The tests in commands/ use this, a subject to a file.
import file_details
import server/scenarios {
  CommandResult, main_host, read_file, read_file_bytes, run_command, write_file,
}
import ./commands/printed { failure, summary }
import ./commands/saved { exists, files_in, read_image, read_points }
import ./image { Rgb }
import ./samples { plain, plain_grout }

pub const flag = "picture 2 1 blue\nrect 1 0 1 1 red\n"
const broken = flag + "circle 1 1 red\n"
pub const door = "picture 30 20 blue\nrect 20 5 6 9 red\nprotect 1 door rect 20 5 6 9\n"

const freckle =
  "picture 30 30 red\nprotect 2 freckle rect 10 10 4 4\nprotect 1 face rect 5 5 20 20\n"

const bridge = """
  picture 30 30 red
  protect 1 left rect 0 0 15 30
  protect 2 right rect 15 0 15 30
  protect 3 bridge rect 10 10 10 4
  protect 4 speck rect 2 2 2 2
  """

const cheek = """
  picture 30 30 red
  protect 2 face rect 5 5 20 20
  protect 2 cheek rect 6 16 4 4
  protect 1 eye rect 10 10 4 4
  """

// Runs the steps on a machine that has the tool, and the scenes `flag`, `door` and `plain`.
pub fn with_tool(steps: fn()) {
  files: [(Str, [u8])] = [
    ("flag", flag),
    ("broken", broken),
    ("door", door),
    ("plain", plain),
    ("freckle", freckle),
    ("bridge", bridge),
    ("cheek", cheek),
  ]
  scenarios.run(main, autostart: false, files: files, steps)
}

test "preview saves the clean picture" with scenarios {
  with_tool(() => {
    expect run_command("preview flag flag.ppm") == CommandResult {}
    expect read_file_bytes("flag.ppm") == concat(["P6\n2 1\n255\n", [0, 0, 255, 255, 0, 0]])
  })
}

test "two triangles that make a square have no seam" with scenarios {
  with_tool(() => {
    write_file(
      "square",
      """
        picture 120 120 white
        polygon 10 10 110 10 10 110 black
        polygon 110 10 110 110 10 110 black
        """,
    )
    expect run_command("preview square a.ppm") == CommandResult {}
    for at, pixel in read_image("a.ppm").pixels {
      shade: u8 = if 10 <= at % 120 <= 109 and 10 <= at / 120 <= 109 { 0 } else { 255 }
      expect pixel == Rgb { red: shade, green: shade, blue: shade }
    }
  })
}

test "two colors that meet inside a pixel mix, with none of the background" with scenarios {
  with_tool(() => {
    write_file("halves", "picture 4 1 white\nrect 0 0 1.5 1 red\nrect 1.5 0 2.5 1 blue\n")
    expect run_command("preview halves a.ppm") == CommandResult {}
    expect read_file_bytes("a.ppm")
      == concat(["P6\n4 1\n255\n", [255, 0, 0, 128, 0, 128, 0, 0, 255, 0, 0, 255]])
  })
}

test "preview never replaces the scene" with scenarios {
  with_tool(() => {
    expect run_command("preview flag ./flag") == failure(2, "the image would replace the scene")
    expect read_file("flag") == flag
  })
}

test "film saves the frames and the points, and tells the host the release times" with scenarios {
  with_tool(() => {
    result = run_command("film door out --seconds 3 --fps 2 --points 60")
    expect result == CommandResult {
      stdout: """
        frame-0000.ppm to frame-0006.ppm, at 2 a second
        door (rank 1) is hidden until 2.000 s, frame 4
        grout: 110217 units spread = 0 on the picture + 0 in the sponge + 110217 rinsed away

        """,
    }

    expect read_file("out/points.csv")
      == "seconds,frame,points\n0.000,0,60\n1.000,2,50\n2.000,4,10\n3.000,6,0\n"
    expect run_command("preview door door.ppm").exit_code == 0
    expect read_file_bytes("out/frame-0006.ppm") == read_file_bytes("door.ppm")
    expect read_file_bytes("out/frame-0000.ppm") is not none
    expect read_file_bytes("out/frame-0007.ppm") is none
  })
}

test "a folder's path may end in /." with scenarios {
  with_tool(() => {
    if each(true, false) { main_host().run_function(() => io.make_folders("out")) }
    expect run_command("film plain out/. --seconds 1 --fps 1")
      == summary(last_frame: 1, fps: 1, grout: plain_grout)
    saved = files_in("out")
    expect saved.map(file => copy file.0) == ["frame-0000.ppm", "frame-0001.ppm", "points.csv"]
    expect run_command("show plain out/. --seconds 1 --fps 1")
      == failure(2, "the folder isn't empty")
    expect files_in("out") == saved
  })
}

test "any path works just as it does without a final /." with scenarios {
  set_time_limit(120s)
  command = each("film SCENE OUT --seconds 1 --fps 1", "preview SCENE OUT")
  (from, to) = each(
    ("flag", "new"),
    ("flag", "no/new"),
    ("flag", "empty"),
    ("flag", "link"),
    ("flag", "full"),
    ("flag", "flag"),
    ("absent", "new"),
  )
  (scene_end, out_end) = each(("/.", ""), ("", "/."), ("/./.", "/./."))
  with_tool(() => {
    for folder in ["a", "b"] {
      write_file("{folder}/flag", flag)
      write_file("{folder}/full/notes", "")
      main_host().run_function(() => io.make_folders("./{folder}/empty"))
    }

    main_host().run_function(() => {
      file_details.make_symlink("empty", "a/link")
      file_details.make_symlink("empty", "b/link")
    })

    plainly = run_command(command.replace("SCENE", "a/{from}").replace("OUT", "a/{to}"))
    dotted =
      run_command(command.replace("SCENE", "b/{from}{scene_end}").replace("OUT", "b/{to}{out_end}"))
    expect dotted == CommandResult { ..plainly, stderr: plainly.stderr.replace("\"a/", "\"b/") }
    for name in [to, "{to}/frame-0001.ppm", "{to}/points.csv"] {
      expect read_file_bytes("b/{name}") == read_file_bytes("a/{name}")
    }
  })
}

test "film refuses a round that's too short, and options that are out of range" with scenarios {
  with_tool(() => {
    expect run_command("film door out --seconds 1 --fps 1")
      == failure(2, "these ranks need --seconds times --fps to be at least 2")
    for option in ["--seconds 0", "--fps 0", "--fps 1001", "--points 0"] {
      expect run_command("film door out {option}").exit_code == 2
    }

    expect read_file_bytes("out/frame-0000.ppm") is none
  })
}

test "each kind of failure has its exit code" with scenarios {
  with_tool(() => {
    expect run_command("preview broken out") == failure(1, "line 3: `circle` takes X Y RADIUS")
    expect run_command("preview absent out") == failure(2, "\"absent\": no such file or folder")
    expect run_command("preview flag no/out") == failure(3, "\"no/out\": no such file or folder")
  })
}

test "a region that more telling ones cover is refused, and nothing is written" with scenarios {
  with_tool(() => {
    expect run_command("film freckle out --seconds 10 --fps 2")
      == failure(1, "line 2: more telling regions cover all of `freckle`")
    expect run_command("preview bridge out")
      == failure(1, "line 4: more telling regions cover all of `bridge`")
    expect not exists("out")
  })
}

test "so is a picture that's too large, by both commands" with scenarios {
  with_tool(() => {
    write_file("tall", "picture 6000 6001 red\n")
    write_file("huge", "picture 65535 65535 red\n")
    write_file("largest", "picture 6000 6000 red\nrect 1 1 1 1 blurple\n")
    command = each("film", "preview")
    expect run_command("{command} tall out")
      == failure(1, "line 1: the picture has 36006000 pixels, and the limit is 36000000")
    expect run_command("{command} huge out")
      == failure(1, "line 1: the picture has 4294836225 pixels, and the limit is 36000000")
    expect run_command("{command} largest out")
      == failure(1, "line 2: `blurple` isn't a solid color, such as tomato or #ff6347")
    expect not exists("out")
  })
}

test "regions of one rank may cover each other" with scenarios {
  with_tool(() => {
    expect run_command("film cheek out --seconds 3 --fps 1")
      == summary(last_frame: 3, fps: 1, grout: plain_grout, hidden: [
        ("face (rank 2)", 2),
        ("cheek (rank 2)", 2),
        ("eye (rank 1)", 3),
      ])
  })
}

test "no frame that earns points is the clean picture" with scenarios {
  set_time_limit(120s)
  with_tool(() => {
    expect run_command("film plain out --seconds 10 --fps 20")
      == summary(last_frame: 200, fps: 20, grout: plain_grout)
    points = read_points("out")
    end = points.lines().last()?.split(',').get(1)?.to_int() else panic("a row has a frame")
    clean = read_file_bytes("out/frame-0200.ppm")
    for frame in 0..end {
      expect read_file_bytes("out/{sheets.frame_name(frame, 200)}") != clean
    }
  })
}
