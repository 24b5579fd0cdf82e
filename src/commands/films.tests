// The frames, the points and the release times of a `film`.
import server/scenarios { CommandResult, read_file, read_file_bytes, run_command, write_file }
import /src/main { with_tool }
import /src/samples { plain_grout }
import /src/sheets
import ./printed { summary }
import ./saved { files_in, read_points }

test "film saves the frames and the points, and tells the host the release times" with scenarios {
  with_tool(() => {
    result = run_command("film door out --seconds 3 --fps 2 --points 60")
    expect result == CommandResult {
      stdout: """
        frame-0000.ppm to frame-0006.ppm, at 2 a second
        door (rank 1) is hidden until 2.000 s, frame 4
        grout: 110217 units spread = 0 on the picture + 0 in the sponge + 110217 rinsed away

        """,
    }

    expect read_file("out/points.csv")
      == "seconds,frame,points\n0.000,0,60\n1.000,2,50\n2.000,4,10\n3.000,6,0\n"
    expect run_command("preview door door.ppm").exit_code == 0
    expect read_file_bytes("out/frame-0006.ppm") == read_file_bytes("door.ppm")
    expect read_file_bytes("out/frame-0000.ppm") is not none
    expect read_file_bytes("out/frame-0007.ppm") is none
  })
}

const cheek = """
  picture 30 30 red
  protect 2 face rect 5 5 20 20
  protect 2 cheek rect 6 16 4 4
  protect 1 eye rect 10 10 4 4
  """

test "regions of one rank may cover each other" with scenarios {
  with_tool(() => {
    write_file("cheek", cheek)
    expect run_command("film cheek out --seconds 3 --fps 1")
      == summary(last_frame: 3, fps: 1, grout: plain_grout, hidden: [
        ("face (rank 2)", 2),
        ("cheek (rank 2)", 2),
        ("eye (rank 1)", 3),
      ])
  })
}

test "film takes a scene from Windows with ranks far apart, and makes the folders that it needs"
    with scenarios {
  with_tool(() => {
    write_file(
      "a.scene",
      "\u{feff}# From Windows\r\npicture 30 30 #f00\r\n\r\nprotect 7 west rect 2 2 4 4\r\n"
        + "protect 900 east rect 22 2 4 4\r\nprotect 7 south rect 2 22 4 4\r\n",
    )
    expect run_command("film a.scene/. quiz/one --seconds 1 --fps 3 --seed 7")
      == summary(last_frame: 3, fps: 3, grout: plain_grout, hidden: [
        ("east (rank 900)", 2),
        ("west (rank 7)", 3),
        ("south (rank 7)", 3),
      ])
    expect files_in("quiz/one").count(file => file.0.ends_with(".ppm")) == 4
    expect read_points("quiz/one") == "seconds,frame,points\n0.000,0,1000\n0.666,2,417\n1.000,3,0\n"
  })
}

test "no frame that earns points is the clean picture" with scenarios {
  set_time_limit(120s)
  with_tool(() => {
    expect run_command("film plain out --seconds 10 --fps 20")
      == summary(last_frame: 200, fps: 20, grout: plain_grout)
    points = read_points("out")
    end = points.lines().last()?.split(',').get(1)?.to_int() else panic("a row has a frame")
    clean = read_file_bytes("out/frame-0200.ppm")
    for frame in 0..end {
      expect read_file_bytes("out/{sheets.frame_name(frame, 200)}") != clean
    }
  })
}
