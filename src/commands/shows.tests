// What `show` adds to a film: the board, the answer and the hold.
import server/scenarios { CommandResult, read_file_bytes, run_command, write_file }
import /src/audience { Reader, bounds, count_marks, is_red }
import /src/image { Rect, Rgb }
import /src/main { door, with_tool }
import /src/samples { face, plain, plain_grout }
import ./printed { failure, summary }
import ./saved { exists, read_board, read_frame }

test "show puts the points under the picture, and holds on the answer" with scenarios {
  set_time_limit(120s)
  with_tool(() => {
    write_file("face", face)
    expect run_command("show face out --seconds 4 --fps 1") == CommandResult {
      stdout: """
        frame-0000.ppm to frame-0007.ppm, 320 by 280, at 1 a second
        mouth (rank 3) is hidden until 2.000 s, frame 2
        nose (rank 2) is hidden until 3.000 s, frame 3
        eyes (rank 1) is hidden until 4.000 s, frame 4
        the answer is hidden until 4.000 s, frame 4
        grout: 14197331 units spread = 0 on the picture + 0 in the sponge + 14197331 rinsed away

        """,
    }

    reader = Reader()
    boards = List.filled_by(8, frame => read_board("out", frame, 240))
    expect boards.map(each => reader.text_in(each)).join(" ")
      == "1000 875 583 291 AFACE AFACE AFACE AFACE"
    expect boards[..4].all(each => is_red(each) and count_marks(each) == 3)
    for frame in 5..=7 {
      expect read_file_bytes("out/frame-000{frame}.ppm") == read_file_bytes("out/frame-0004.ppm")
    }

    expect read_file_bytes("out/frame-0008.ppm") is none
  })
}

test "the largest prize and the longest answer both fit" with scenarios {
  set_time_limit(120s)
  with_tool(() => {
    write_file(
      "moon",
      """
        picture 481 360 navy
        answer Who's   M-1 & W.W.0, mum?! Wow W
        circle 240 180 60 gold
        protect 1 moon circle 240 180 70
        """,
    )
    result = run_command("show moon out --seconds 1 --fps 2 --points 1000000000 --hold 2")
    expect result == summary(
      last_frame: 6,
      fps: 2,
      grout: 32_008_856,
      hidden: [("moon (rank 1)", 2), ("the answer", 2)],
      size: "482 by 422",
    )
    reader = Reader()
    expect reader.text_in(read_board("out", 0, 360)) == "1000000000"
    expect reader.text_in(read_board("out", 6, 360)) == "WHO'SM-1&W.W.0,MUM?!WOWW"
    navy = Rgb { red: 0, green: 0, blue: 128 }
    expect bounds(read_frame("out", 6), pixel => pixel == navy)
      == Rect { left: 0, top: 0, width: 481, height: 360 }
  })
}

test "a prize of one point keeps its marks, though it only falls at the end" with scenarios {
  with_tool(() => {
    regions = "protect 1 a rect 2 2 4 4\nprotect 2 b rect 22 2 4 4\nprotect 3 c rect 2 22 4 4\n"
    write_file("three", plain + regions)
    expect run_command("film three out --seconds 3 --fps 1")
      == failure(2, "these ranks need --seconds times --fps to be at least 4")
    expect not exists("out")

    expect run_command("show three out --seconds 4 --fps 1 --points 1 --hold 0") == summary(
      last_frame: 4,
      fps: 1,
      grout: plain_grout,
      hidden: [("c (rank 3)", 2), ("b (rank 2)", 3), ("a (rank 1)", 4)],
      size: "320 by 70",
    )
    reader = Reader()
    boards = List.filled_by(5, frame => read_board("out", frame, 30))
    expect boards.map(each => reader.text_in(each)).join(" ") == "1 1 1 1 0"
    expect boards[..4].all(each => count_marks(each) == 3)
  })
}

const bad_answer = "an answer has 1 to 30 characters: A to Z, digits, spaces and ' - . , & ! ?"

test "film and preview ignore an answer, unless it's a mistake" with scenarios {
  with_tool(() => {
    write_file("answered", door + "answer a door\n")
    expect run_command("film answered a --seconds 2 --fps 1")
      == run_command("film door b --seconds 2 --fps 1")
    for name in ["frame-0000.ppm", "frame-0001.ppm", "frame-0002.ppm", "points.csv"] {
      expect read_file_bytes("a/{name}") is some(saved) and saved == read_file_bytes("b/{name}")
    }

    expect run_command("preview answered a.ppm") == CommandResult {}
    expect read_file_bytes("a.ppm") == read_file_bytes("b/frame-0002.ppm")

    write_file("long", plain + "answer The Hanging Gardens of Babylon!\n")
    expect run_command("{each("film", "preview")} long out") == failure(1, "line 2: {bad_answer}")
  })
}

test "show refuses a bad answer, frame or hold, and writes nothing" with scenarios {
  with_tool(() => {
    write_file("twice", plain + "answer red\nanswer crimson\n")
    write_file("accent", plain + "\nanswer a caf\u{e9}\n")
    write_file("large", "picture 6000 6000 red\n")
    write_file("tall", "picture 1 65535 red\n")
    write_file("just-too-tall", "picture 1 65495 red\n")
    expect run_command("show twice out") == failure(1, "line 3: there's already an `answer` line")
    expect run_command("show accent out") == failure(1, "line 3: {bad_answer}")
    expect run_command("show large out")
      == failure(2, "a frame would be 6000 by 6750, over the limit of 36000000 pixels")
    expect run_command("show tall out")
      == failure(2, "a frame would be 320 by 65576, over the limit of 65535 pixels a side")
    expect run_command("show just-too-tall out")
      == failure(2, "a frame would be 320 by 65536, over the limit of 65535 pixels a side")
    expect run_command("show door out --seconds 1 --fps 1")
      == failure(2, "these ranks need --seconds times --fps to be at least 2")
    for hold in ["61", "-1", "1.5"] {
      expect run_command("show door out --hold {hold}").exit_code == 2
    }

    expect run_command("film door out --hold 3").exit_code == 2
    expect not exists("out")
  })
}
