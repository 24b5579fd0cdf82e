// What a teaser shows in frame 0, and when one is refused.
import server/scenarios { CommandResult, run_command, write_file }
import /src/audience { Reader, blue, bounds, count_marks, count_shown, crop, is_red, red }
import /src/image { Rect, Rgb }
import /src/main { door, with_tool }
import /src/samples { face, face_grout, plain, plain_grout }
import ./printed { failure, summary }
import ./saved { exists, read_board, read_frame, read_image, read_points }

test "a teaser shows the sun in frame 0, and costs no points" with scenarios {
  set_time_limit(120s)
  with_tool(() => {
    write_file("sunny", face + "\ncircle 40 40 15 gold\nteaser circle 40 40 25\n")
    expect run_command("show sunny out --seconds 4 --fps 1") == summary(
      last_frame: 7,
      fps: 1,
      grout: face_grout,
      hidden: [
        ("mouth (rank 3)", 2),
        ("nose (rank 2)", 3),
        ("eyes (rank 1)", 4),
        ("the answer", 4),
      ],
      size: "320 by 280",
    )
    first = read_frame("out", 0)
    expect bounds(first, pixel => pixel == Rgb { red: 135, green: 206, blue: 235 })
      == Rect { left: 15, top: 15, width: 50, height: 50 }
    sun = Rect { left: 24, top: 24, width: 32, height: 32 }
    expect crop(first, sun) == crop(read_frame("out", 4), sun)
    reader = Reader()
    expect List.filled_by(4, frame => reader.text_in(read_board("out", frame, 240))).join(" ")
      == "1000 875 583 291"
  })
}

test "a teaser may be exactly a tenth of the picture" with scenarios {
  with_tool(() => {
    write_file("tenth", plain + "teaser rect 0 0 10 9\n")
    expect run_command("film tenth out --seconds 1 --fps 1")
      == summary(last_frame: 1, fps: 1, grout: plain_grout)
    expect count_shown(read_frame("out", 0), red) == 90
    expect bounds(read_frame("out", 0), pixel => pixel.green == 0)
      == Rect { left: 0, top: 0, width: 10, height: 9 }
  })
}

test "a teaser shows nothing of a region that it overlaps" with scenarios {
  with_tool(() => {
    write_file("ajar", door + "teaser rect 16 5 6 5\n")
    expect run_command("film ajar out --seconds 2 --fps 1")
      == summary(last_frame: 2, fps: 1, grout: 110_217, hidden: [("door (rank 1)", 2)])
    expect count_shown(read_frame("out", 0), blue) == 20
    expect bounds(read_frame("out", 0), pixel => pixel.green == 0)
      == Rect { left: 16, top: 5, width: 4, height: 5 }
    expect count_shown(read_frame("out", 1), red) == 0
  })
}

test "a release is still free and unmarked if only the teaser came before it" with scenarios {
  set_time_limit(120s)
  with_tool(() => {
    write_file("strip", plain + "teaser rect 0 28 30 2\nprotect 1 subject rect 0 0 30 28\n")
    expect run_command("show strip out --seconds 10 --hold 0") == summary(
      last_frame: 200,
      fps: 20,
      grout: plain_grout,
      hidden: [("subject (rank 1)", 2)],
      size: "320 by 70",
    )
    expect bounds(read_frame("out", 0), pixel => pixel.green == 0)
      == Rect { left: 145, top: 28, width: 30, height: 2 }
    for frame in 0..3 {
      shown = read_board("out", frame, 30)
      expect not is_red(shown) and count_marks(shown) == 0
    }

    points = read_points("out")
    expect points.lines()[1..3] == ["0.000,0,1000", "1.000,20,900"]
  })
}

test "preview ignores a teaser" with scenarios {
  with_tool(() => {
    write_file("teased", plain + "teaser line 2 5 5 15 10\n")
    expect run_command("preview teased a.ppm") == CommandResult {}
    expect count_shown(read_image("a.ppm"), red) == 900
  })
}

test "every command refuses a bad teaser, and writes nothing" with scenarios {
  with_tool(() => {
    write_file("large", plain + "teaser rect 0 0 13 7\n")
    write_file("outside", plain + "\nteaser rect 30 0 5 5\n")
    write_file("twice", plain + "teaser circle 5 5 2\nanswer red\nteaser circle 20 20 2\n")
    write_file("colored", plain + "teaser circle 5 5 2 blue\n")
    write_file("hidden", door + "teaser rect 21 6 2 2\n")
    command = each("show", "film", "preview")
    expect run_command("{command} large out")
      == failure(1, "line 2: the teaser covers over a tenth of the picture: 91 of 900 pixels")
    expect run_command("{command} outside out")
      == failure(1, "line 3: the teaser covers no pixel of the picture")
    expect run_command("{command} twice out")
      == failure(1, "line 4: there's already a `teaser` line")
    expect run_command("{command} colored out") == failure(1, "line 2: `circle` takes X Y RADIUS")
    expect run_command("{command} hidden out")
      == failure(1, "line 4: protected regions cover all of the teaser")
    expect not exists("out")
  })
}
