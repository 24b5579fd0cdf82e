// Mistakes in a scene or a command, and their exit codes.
import server/scenarios { read_file_bytes, run_command, write_file }
import /src/main { flag, with_tool }
import ./printed { failure }
import ./saved { exists }

test "each kind of failure has its exit code" with scenarios {
  with_tool(() => {
    write_file("broken", flag + "circle 1 1 red\n")
    expect run_command("preview broken out") == failure(1, "line 3: `circle` takes X Y RADIUS")
    expect run_command("preview absent out") == failure(2, "\"absent\": no such file or folder")
    expect run_command("preview flag no/out") == failure(3, "\"no/out\": no such file or folder")
    expect not exists("out") and not exists("no")
  })
}

test "film refuses a round that's too short, and options that are out of range" with scenarios {
  with_tool(() => {
    expect run_command("film door out --seconds 1 --fps 1")
      == failure(2, "these ranks need --seconds times --fps to be at least 2")
    for option in ["--seconds 0", "--fps 0", "--fps 1001", "--points 0"] {
      expect run_command("film door out {option}").exit_code == 2
    }

    expect read_file_bytes("out/frame-0000.ppm") is none
  })
}

const freckle =
  "picture 30 30 red\nprotect 2 freckle rect 10 10 4 4\nprotect 1 face rect 5 5 20 20\n"

const bridge = """
  picture 30 30 red
  protect 1 left rect 0 0 15 30
  protect 2 right rect 15 0 15 30
  protect 3 bridge rect 10 10 10 4
  protect 4 speck rect 2 2 2 2
  """

test "a region that more telling ones cover is refused, and nothing is written" with scenarios {
  with_tool(() => {
    write_file("freckle", freckle)
    write_file("bridge", bridge)
    expect run_command("film freckle out --seconds 10 --fps 2")
      == failure(1, "line 2: more telling regions cover all of `freckle`")
    expect run_command("preview bridge out")
      == failure(1, "line 4: more telling regions cover all of `bridge`")
    expect not exists("out")
  })
}

test "film and preview refuse a picture that's too large, and write nothing" with scenarios {
  with_tool(() => {
    write_file("tall", "picture 6000 6001 red\n")
    write_file("huge", "picture 65535 65535 red\n")
    write_file("largest", "picture 6000 6000 red\nrect 1 1 1 1 blurple\n")
    command = each("film", "preview")
    expect run_command("{command} tall out")
      == failure(1, "line 1: the picture has 36006000 pixels, and the limit is 36000000")
    expect run_command("{command} huge out")
      == failure(1, "line 1: the picture has 4294836225 pixels, and the limit is 36000000")
    expect run_command("{command} largest out")
      == failure(1, "line 2: `blurple` isn't a solid color, such as tomato or #ff6347")
    expect not exists("out")
  })
}
