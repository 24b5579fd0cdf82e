// A margin's turn, the wait of one that's too small, and the free release that follows that.
import server/scenarios { read_file, read_file_bytes, run_command, write_file }
import /src/audience { Reader, bounds, count_marks, count_shown, crop, is_red, red }
import /src/image { Rect, Rgb }
import /src/main { with_tool }
import /src/samples { plain, plain_grout }
import ./printed { failure, summary }
import ./saved { read_board, read_frame, read_points }

const teal = "picture 480 360 teal\n"
const teal_grout = 31_942_871

test "a margin is wiped first, even in the shortest round" with scenarios {
  set_time_limit(120s)
  with_tool(() => {
    write_file(
      "large",
      "picture 480 360 skyblue\ncircle 240 180 120 gold\nprotect 1 subject rect 30 30 420 300\n",
    )
    expect run_command("film large out --seconds 2 --fps 1")
      == summary(last_frame: 2, fps: 1, grout: teal_grout, hidden: [("subject (rank 1)", 2)])
    expect count_shown(read_frame("out", 1), Rgb { red: 135, green: 206, blue: 235 }) >= 23_400
    expect read_file("out/points.csv")
      == "seconds,frame,points\n0.000,0,1000\n1.000,1,750\n2.000,2,0\n"
  })
}

test "a strip of margin that's exactly a tenth is wiped first" with scenarios {
  with_tool(() => {
    write_file("tenth", plain + "protect 1 subject rect 0 0 30 27\n")
    expect run_command("film tenth out --seconds 2 --fps 1")
      == summary(last_frame: 2, fps: 1, grout: plain_grout, hidden: [("subject (rank 1)", 2)])
    expect count_shown(read_frame("out", 1), red) >= 45
    expect read_file("out/points.csv")
      == "seconds,frame,points\n0.000,0,1000\n1.000,1,750\n2.000,2,0\n"
  })
}

test "a corner of margin that's exactly a tenth is wiped first" with scenarios {
  set_time_limit(120s)
  with_tool(() => {
    write_file("tenth", teal + "protect 1 all polygon 144 0 480 0 480 360 0 360 0 120 144 120\n")
    expect run_command("film tenth out --seconds 2 --fps 1")
      == summary(last_frame: 2, fps: 1, grout: teal_grout, hidden: [("all (rank 1)", 2)])
    expect count_shown(read_frame("out", 1), Rgb { red: 0, green: 128, blue: 128 }) >= 8640
  })
}

test "a small margin doesn't hold up the release, even where the sponge could reach it"
    with scenarios {
  set_time_limit(120s)
  with_tool(() => {
    write_file("corner", teal + "protect 1 all polygon 75 0 480 0 480 360 0 360 0 75\n")
    expect run_command("film corner out --seconds 10 --fps 2")
      == summary(last_frame: 20, fps: 2, grout: teal_grout, hidden: [("all (rank 1)", 2)])
    expect read_file_bytes("out/frame-0001.ppm") == read_file_bytes("out/frame-0000.ppm")
    points = read_points("out")
    rows = List.filled_by(11, second => "{second}.000,{2 * second},{1000 - 100 * second}\n")
    expect points == "seconds,frame,points\n" + rows.join("")
  })
}

test "a margin that's just under a tenth waits, and the release has no mark" with scenarios {
  set_time_limit(120s)
  with_tool(() => {
    write_file("under", teal + "protect 1 all polygon 143 0 480 0 480 360 0 360 0 120 143 120\n")
    expect run_command("show under out --seconds 10 --fps 2 --hold 0") == summary(
      last_frame: 20,
      fps: 2,
      grout: teal_grout,
      hidden: [("all (rank 1)", 2)],
      size: "480 by 420",
    )
    picture = Rect { left: 0, top: 0, width: 480, height: 360 }
    expect crop(read_frame("out", 1), picture) == crop(read_frame("out", 0), picture)
    expect count_marks(read_board("out", 1, 360)) == 0 and not is_red(read_board("out", 1, 360))
  })
}

// The second subject leaves a margin, but one that's under a tenth of the picture.
test "a release that comes before any wiping costs nothing, and has no row" with scenarios {
  set_time_limit(120s)
  with_tool(() => {
    write_file("full", plain + "protect 1 subject rect 0 0 30 {each(30, 28)}\n")
    expect run_command("film full out --seconds 10 --fps 20")
      == summary(last_frame: 200, fps: 20, grout: plain_grout, hidden: [("subject (rank 1)", 2)])
    points = read_points("out")
    expect points.lines()[1..4] == ["0.000,0,1000", "1.000,20,900", "2.000,40,800"]
  })
}

test "a free release's share of the prize is lost at the later releases" with scenarios {
  with_tool(() => {
    write_file("face", plain + "protect 2 face rect 0 0 30 30\nprotect 1 eye rect 10 10 4 4\n")
    expect run_command("film face out --seconds 2 --fps 1")
      == failure(2, "these ranks need --seconds times --fps to be at least 3")
    expect run_command("film face out --seconds 3 --fps 1")
      == summary(last_frame: 3, fps: 1, grout: plain_grout, hidden: [
        ("face (rank 2)", 2),
        ("eye (rank 1)", 3),
      ])
    expect read_file("out/points.csv")
      == "seconds,frame,points\n0.000,0,1000\n1.000,1,834\n2.000,2,667\n3.000,3,0\n"
  })
}

test "a free release has no mark or warning, and a show with no answer ends on 0" with scenarios {
  set_time_limit(120s)
  with_tool(() => {
    write_file("full", plain + "protect 1 subject rect 0 0 30 30\n")
    expect run_command("show full out --seconds 10 --hold 0") == summary(
      last_frame: 200,
      fps: 20,
      grout: plain_grout,
      hidden: [("subject (rank 1)", 2)],
      size: "320 by 70",
    )
    for frame in 0..=200 {
      shown = read_board("out", frame, 30)
      expect not is_red(shown) and count_marks(shown) == 0
    }

    expect Reader().text_in(read_board("out", 200, 30)) == "0"
    expect bounds(read_frame("out", 200), pixel => pixel.green == 0)
      == Rect { left: 145, top: 0, width: 30, height: 30 }
    expect read_file_bytes("out/frame-0201.ppm") is none
  })
}
