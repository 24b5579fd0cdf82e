// Runs the real main on a simulated machine. The tests in commands/ use this, a subject to a file.
import file_details
import server/scenarios {
  CommandResult, main_host, read_file, read_file_bytes, run_command, write_file,
}
import ./audience { Reader, bounds, count_marks, count_shown, crop, is_red, red }
import ./commands/printed { failure, summary }
import ./commands/saved { exists, files_in, read_board, read_frame, read_image, read_points }
import ./image { Rect, Rgb }
import ./samples { face, face_grout, plain, plain_grout }

pub const flag = "picture 2 1 blue\nrect 1 0 1 1 red\n"
const broken = flag + "circle 1 1 red\n"
pub const door = "picture 30 20 blue\nrect 20 5 6 9 red\nprotect 1 door rect 20 5 6 9\n"

const freckle =
  "picture 30 30 red\nprotect 2 freckle rect 10 10 4 4\nprotect 1 face rect 5 5 20 20\n"

const bridge = """
  picture 30 30 red
  protect 1 left rect 0 0 15 30
  protect 2 right rect 15 0 15 30
  protect 3 bridge rect 10 10 10 4
  protect 4 speck rect 2 2 2 2
  """

const cheek = """
  picture 30 30 red
  protect 2 face rect 5 5 20 20
  protect 2 cheek rect 6 16 4 4
  protect 1 eye rect 10 10 4 4
  """

const bad_answer = "an answer has 1 to 30 characters: A to Z, digits, spaces and ' - . , & ! ?"

// Runs the steps on a machine that has the tool, and the scenes `flag`, `door` and `plain`.
pub fn with_tool(steps: fn()) {
  files: [(Str, [u8])] = [
    ("flag", flag),
    ("broken", broken),
    ("door", door),
    ("plain", plain),
    ("freckle", freckle),
    ("bridge", bridge),
    ("cheek", cheek),
  ]
  scenarios.run(main, autostart: false, files: files, steps)
}

test "preview saves the clean picture" with scenarios {
  with_tool(() => {
    expect run_command("preview flag flag.ppm") == CommandResult {}
    expect read_file_bytes("flag.ppm") == concat(["P6\n2 1\n255\n", [0, 0, 255, 255, 0, 0]])
  })
}

test "two triangles that make a square have no seam" with scenarios {
  with_tool(() => {
    write_file(
      "square",
      """
        picture 120 120 white
        polygon 10 10 110 10 10 110 black
        polygon 110 10 110 110 10 110 black
        """,
    )
    expect run_command("preview square a.ppm") == CommandResult {}
    for at, pixel in read_image("a.ppm").pixels {
      shade: u8 = if 10 <= at % 120 <= 109 and 10 <= at / 120 <= 109 { 0 } else { 255 }
      expect pixel == Rgb { red: shade, green: shade, blue: shade }
    }
  })
}

test "two colors that meet inside a pixel mix, with none of the background" with scenarios {
  with_tool(() => {
    write_file("halves", "picture 4 1 white\nrect 0 0 1.5 1 red\nrect 1.5 0 2.5 1 blue\n")
    expect run_command("preview halves a.ppm") == CommandResult {}
    expect read_file_bytes("a.ppm")
      == concat(["P6\n4 1\n255\n", [255, 0, 0, 128, 0, 128, 0, 0, 255, 0, 0, 255]])
  })
}

test "preview never replaces the scene" with scenarios {
  with_tool(() => {
    expect run_command("preview flag ./flag") == failure(2, "the image would replace the scene")
    expect read_file("flag") == flag
  })
}

test "film saves the frames and the points, and tells the host the release times" with scenarios {
  with_tool(() => {
    result = run_command("film door out --seconds 3 --fps 2 --points 60")
    expect result == CommandResult {
      stdout: """
        frame-0000.ppm to frame-0006.ppm, at 2 a second
        door (rank 1) is hidden until 2.000 s, frame 4
        grout: 110217 units spread = 0 on the picture + 0 in the sponge + 110217 rinsed away

        """,
    }

    expect read_file("out/points.csv")
      == "seconds,frame,points\n0.000,0,60\n1.000,2,50\n2.000,4,10\n3.000,6,0\n"
    expect run_command("preview door door.ppm").exit_code == 0
    expect read_file_bytes("out/frame-0006.ppm") == read_file_bytes("door.ppm")
    expect read_file_bytes("out/frame-0000.ppm") is not none
    expect read_file_bytes("out/frame-0007.ppm") is none
  })
}

test "a folder's path may end in /." with scenarios {
  with_tool(() => {
    if each(true, false) { main_host().run_function(() => io.make_folders("out")) }
    expect run_command("film plain out/. --seconds 1 --fps 1")
      == summary(last_frame: 1, fps: 1, grout: plain_grout)
    saved = files_in("out")
    expect saved.map(file => copy file.0) == ["frame-0000.ppm", "frame-0001.ppm", "points.csv"]
    expect run_command("show plain out/. --seconds 1 --fps 1")
      == failure(2, "the folder isn't empty")
    expect files_in("out") == saved
  })
}

test "any path works just as it does without a final /." with scenarios {
  set_time_limit(120s)
  command = each("film SCENE OUT --seconds 1 --fps 1", "preview SCENE OUT")
  (from, to) = each(
    ("flag", "new"),
    ("flag", "no/new"),
    ("flag", "empty"),
    ("flag", "link"),
    ("flag", "full"),
    ("flag", "flag"),
    ("absent", "new"),
  )
  (scene_end, out_end) = each(("/.", ""), ("", "/."), ("/./.", "/./."))
  with_tool(() => {
    for folder in ["a", "b"] {
      write_file("{folder}/flag", flag)
      write_file("{folder}/full/notes", "")
      main_host().run_function(() => io.make_folders("./{folder}/empty"))
    }

    main_host().run_function(() => {
      file_details.make_symlink("empty", "a/link")
      file_details.make_symlink("empty", "b/link")
    })

    plainly = run_command(command.replace("SCENE", "a/{from}").replace("OUT", "a/{to}"))
    dotted =
      run_command(command.replace("SCENE", "b/{from}{scene_end}").replace("OUT", "b/{to}{out_end}"))
    expect dotted == CommandResult { ..plainly, stderr: plainly.stderr.replace("\"a/", "\"b/") }
    for name in [to, "{to}/frame-0001.ppm", "{to}/points.csv"] {
      expect read_file_bytes("b/{name}") == read_file_bytes("a/{name}")
    }
  })
}

test "film refuses a round that's too short, and options that are out of range" with scenarios {
  with_tool(() => {
    expect run_command("film door out --seconds 1 --fps 1")
      == failure(2, "these ranks need --seconds times --fps to be at least 2")
    for option in ["--seconds 0", "--fps 0", "--fps 1001", "--points 0"] {
      expect run_command("film door out {option}").exit_code == 2
    }

    expect read_file_bytes("out/frame-0000.ppm") is none
  })
}

test "each kind of failure has its exit code" with scenarios {
  with_tool(() => {
    expect run_command("preview broken out") == failure(1, "line 3: `circle` takes X Y RADIUS")
    expect run_command("preview absent out") == failure(2, "\"absent\": no such file or folder")
    expect run_command("preview flag no/out") == failure(3, "\"no/out\": no such file or folder")
  })
}

test "a region that more telling ones cover is refused, and nothing is written" with scenarios {
  with_tool(() => {
    expect run_command("film freckle out --seconds 10 --fps 2")
      == failure(1, "line 2: more telling regions cover all of `freckle`")
    expect run_command("preview bridge out")
      == failure(1, "line 4: more telling regions cover all of `bridge`")
    expect not exists("out")
  })
}

test "so is a picture that's too large, by both commands" with scenarios {
  with_tool(() => {
    write_file("tall", "picture 6000 6001 red\n")
    write_file("huge", "picture 65535 65535 red\n")
    write_file("largest", "picture 6000 6000 red\nrect 1 1 1 1 blurple\n")
    command = each("film", "preview")
    expect run_command("{command} tall out")
      == failure(1, "line 1: the picture has 36006000 pixels, and the limit is 36000000")
    expect run_command("{command} huge out")
      == failure(1, "line 1: the picture has 4294836225 pixels, and the limit is 36000000")
    expect run_command("{command} largest out")
      == failure(1, "line 2: `blurple` isn't a solid color, such as tomato or #ff6347")
    expect not exists("out")
  })
}

test "film and preview ignore an answer, unless it's a mistake" with scenarios {
  with_tool(() => {
    write_file("answered", door + "answer a door\n")
    expect run_command("film answered a --seconds 2 --fps 1")
      == run_command("film door b --seconds 2 --fps 1")
    for name in ["frame-0000.ppm", "frame-0001.ppm", "frame-0002.ppm", "points.csv"] {
      expect read_file_bytes("a/{name}") is some(saved) and saved == read_file_bytes("b/{name}")
    }

    expect run_command("preview answered a.ppm") == CommandResult {}
    expect read_file_bytes("a.ppm") == read_file_bytes("b/frame-0002.ppm")

    write_file("long", plain + "answer The Hanging Gardens of Babylon!\n")
    expect run_command("{each("film", "preview")} long out") == failure(1, "line 2: {bad_answer}")
  })
}

test "preview ignores a teaser" with scenarios {
  with_tool(() => {
    write_file("teased", plain + "teaser line 2 5 5 15 10\n")
    expect run_command("preview teased a.ppm") == CommandResult {}
    expect count_shown(read_image("a.ppm"), red) == 900
  })
}

test "every command refuses a bad teaser, and writes nothing" with scenarios {
  with_tool(() => {
    write_file("large", plain + "teaser rect 0 0 13 7\n")
    write_file("outside", plain + "\nteaser rect 30 0 5 5\n")
    write_file("twice", plain + "teaser circle 5 5 2\nanswer red\nteaser circle 20 20 2\n")
    write_file("colored", plain + "teaser circle 5 5 2 blue\n")
    write_file("hidden", door + "teaser rect 21 6 2 2\n")
    command = each("show", "film", "preview")
    expect run_command("{command} large out")
      == failure(1, "line 2: the teaser covers over a tenth of the picture: 91 of 900 pixels")
    expect run_command("{command} outside out")
      == failure(1, "line 3: the teaser covers no pixel of the picture")
    expect run_command("{command} twice out")
      == failure(1, "line 4: there's already a `teaser` line")
    expect run_command("{command} colored out") == failure(1, "line 2: `circle` takes X Y RADIUS")
    expect run_command("{command} hidden out")
      == failure(1, "line 4: protected regions cover all of the teaser")
    expect not exists("out")
  })
}

test "regions of one rank may cover each other" with scenarios {
  with_tool(() => {
    expect run_command("film cheek out --seconds 3 --fps 1")
      == summary(last_frame: 3, fps: 1, grout: plain_grout, hidden: [
        ("face (rank 2)", 2),
        ("cheek (rank 2)", 2),
        ("eye (rank 1)", 3),
      ])
  })
}

test "no frame that earns points is the clean picture" with scenarios {
  set_time_limit(120s)
  with_tool(() => {
    expect run_command("film plain out --seconds 10 --fps 20")
      == summary(last_frame: 200, fps: 20, grout: plain_grout)
    points = read_points("out")
    end = points.lines().last()?.split(',').get(1)?.to_int() else panic("a row has a frame")
    clean = read_file_bytes("out/frame-0200.ppm")
    for frame in 0..end {
      expect read_file_bytes("out/{sheets.frame_name(frame, 200)}") != clean
    }
  })
}

test "show puts the points under the picture, and holds on the answer" with scenarios {
  set_time_limit(120s)
  with_tool(() => {
    write_file("face", face)
    expect run_command("show face out --seconds 4 --fps 1") == CommandResult {
      stdout: """
        frame-0000.ppm to frame-0007.ppm, 320 by 280, at 1 a second
        mouth (rank 3) is hidden until 2.000 s, frame 2
        nose (rank 2) is hidden until 3.000 s, frame 3
        eyes (rank 1) is hidden until 4.000 s, frame 4
        the answer is hidden until 4.000 s, frame 4
        grout: 14197331 units spread = 0 on the picture + 0 in the sponge + 14197331 rinsed away

        """,
    }

    reader = Reader()
    boards = List.filled_by(8, frame => read_board("out", frame, 240))
    expect boards.map(each => reader.text_in(each)).join(" ")
      == "1000 875 583 291 AFACE AFACE AFACE AFACE"
    expect boards[..4].all(each => is_red(each) and count_marks(each) == 3)
    for frame in 5..=7 {
      expect read_file_bytes("out/frame-000{frame}.ppm") == read_file_bytes("out/frame-0004.ppm")
    }

    expect read_file_bytes("out/frame-0008.ppm") is none
  })
}

test "a teaser shows the sun in frame 0, and costs no points" with scenarios {
  set_time_limit(120s)
  with_tool(() => {
    write_file("sunny", face + "\ncircle 40 40 15 gold\nteaser circle 40 40 25\n")
    expect run_command("show sunny out --seconds 4 --fps 1") == summary(
      last_frame: 7,
      fps: 1,
      grout: face_grout,
      hidden: [
        ("mouth (rank 3)", 2),
        ("nose (rank 2)", 3),
        ("eyes (rank 1)", 4),
        ("the answer", 4),
      ],
      size: "320 by 280",
    )
    first = read_frame("out", 0)
    expect bounds(first, pixel => pixel == Rgb { red: 135, green: 206, blue: 235 })
      == Rect { left: 15, top: 15, width: 50, height: 50 }
    sun = Rect { left: 24, top: 24, width: 32, height: 32 }
    expect crop(first, sun) == crop(read_frame("out", 4), sun)
    reader = Reader()
    expect List.filled_by(4, frame => reader.text_in(read_board("out", frame, 240))).join(" ")
      == "1000 875 583 291"
  })
}

test "a teaser may be exactly a tenth of the picture" with scenarios {
  with_tool(() => {
    write_file("tenth", plain + "teaser rect 0 0 10 9\n")
    expect run_command("film tenth out --seconds 1 --fps 1")
      == summary(last_frame: 1, fps: 1, grout: plain_grout)
    expect count_shown(read_frame("out", 0), red) == 90
    expect bounds(read_frame("out", 0), pixel => pixel.green == 0)
      == Rect { left: 0, top: 0, width: 10, height: 9 }
  })
}

test "a release is still free and unmarked if only the teaser came before it" with scenarios {
  set_time_limit(120s)
  with_tool(() => {
    write_file("strip", plain + "teaser rect 0 28 30 2\nprotect 1 subject rect 0 0 30 28\n")
    expect run_command("show strip out --seconds 10 --hold 0") == summary(
      last_frame: 200,
      fps: 20,
      grout: plain_grout,
      hidden: [("subject (rank 1)", 2)],
      size: "320 by 70",
    )
    expect bounds(read_frame("out", 0), pixel => pixel.green == 0)
      == Rect { left: 145, top: 28, width: 30, height: 2 }
    for frame in 0..3 {
      shown = read_board("out", frame, 30)
      expect not is_red(shown) and count_marks(shown) == 0
    }

    points = read_points("out")
    expect points.lines()[1..3] == ["0.000,0,1000", "1.000,20,900"]
  })
}

test "a teaser shows nothing of a region that it overlaps" with scenarios {
  with_tool(() => {
    write_file("ajar", door + "teaser rect 16 5 6 5\n")
    expect run_command("film ajar out --seconds 2 --fps 1").exit_code == 0
    expect bounds(read_frame("out", 0), pixel => pixel.green == 0)
      == Rect { left: 16, top: 5, width: 4, height: 5 }
    expect count_shown(read_frame("out", 1), red) == 0
  })
}

test "the largest prize and the longest answer both fit" with scenarios {
  set_time_limit(120s)
  with_tool(() => {
    write_file(
      "moon",
      """
        picture 481 360 navy
        answer Who's   M-1 & W.W.0, mum?! Wow W
        circle 240 180 60 gold
        protect 1 moon circle 240 180 70
        """,
    )
    result = run_command("show moon out --seconds 1 --fps 2 --points 1000000000 --hold 2")
    expect result == summary(
      last_frame: 6,
      fps: 2,
      grout: 32_008_856,
      hidden: [("moon (rank 1)", 2), ("the answer", 2)],
      size: "482 by 422",
    )
    reader = Reader()
    expect reader.text_in(read_board("out", 0, 360)) == "1000000000"
    expect reader.text_in(read_board("out", 6, 360)) == "WHO'SM-1&W.W.0,MUM?!WOWW"
    navy = Rgb { red: 0, green: 0, blue: 128 }
    expect bounds(read_frame("out", 6), pixel => pixel == navy)
      == Rect { left: 0, top: 0, width: 481, height: 360 }
  })
}

test "show refuses a bad answer, frame or hold, and writes nothing" with scenarios {
  with_tool(() => {
    write_file("twice", plain + "answer red\nanswer crimson\n")
    write_file("accent", plain + "\nanswer a caf\u{e9}\n")
    write_file("large", "picture 6000 6000 red\n")
    write_file("tall", "picture 1 65535 red\n")
    expect run_command("show twice out") == failure(1, "line 3: there's already an `answer` line")
    expect run_command("show accent out") == failure(1, "line 3: {bad_answer}")
    expect run_command("show large out")
      == failure(2, "a frame would be 6000 by 6750, over the limit of 36000000 pixels")
    expect run_command("show tall out")
      == failure(2, "a frame would be 320 by 65576, over the limit of 65535 pixels a side")
    expect run_command("show door out --seconds 1 --fps 1")
      == failure(2, "these ranks need --seconds times --fps to be at least 2")
    for hold in ["61", "-1", "1.5"] {
      expect run_command("show door out --hold {hold}").exit_code == 2
    }

    expect run_command("film door out --hold 3").exit_code == 2
    expect not exists("out")
  })
}
