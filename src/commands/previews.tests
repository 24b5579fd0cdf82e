// The clean picture, as `preview` saves it.
import server/scenarios { CommandResult, read_file, read_file_bytes, run_command, write_file }
import /src/image { Rgb }
import /src/main { flag, with_tool }
import ./printed { failure }
import ./saved { read_image }

test "preview saves the clean picture" with scenarios {
  with_tool(() => {
    expect run_command("preview flag flag.ppm") == CommandResult {}
    expect read_file_bytes("flag.ppm") == concat(["P6\n2 1\n255\n", [0, 0, 255, 255, 0, 0]])
  })
}

test "two triangles that make a square have no seam" with scenarios {
  with_tool(() => {
    write_file(
      "square",
      """
        picture 120 120 white
        polygon 10 10 110 10 10 110 black
        polygon 110 10 110 110 10 110 black
        """,
    )
    expect run_command("preview square a.ppm") == CommandResult {}
    for at, pixel in read_image("a.ppm").pixels {
      shade: u8 = if 10 <= at % 120 <= 109 and 10 <= at / 120 <= 109 { 0 } else { 255 }
      expect pixel == Rgb { red: shade, green: shade, blue: shade }
    }
  })
}

test "two colors that meet inside a pixel mix, with none of the background" with scenarios {
  with_tool(() => {
    write_file("halves", "picture 4 1 white\nrect 0 0 1.5 1 red\nrect 1.5 0 2.5 1 blue\n")
    expect run_command("preview halves a.ppm") == CommandResult {}
    expect read_file_bytes("a.ppm")
      == concat(["P6\n4 1\n255\n", [255, 0, 0, 128, 0, 128, 0, 0, 255, 0, 0, 255]])
  })
}

test "preview never replaces the scene" with scenarios {
  with_tool(() => {
    expect run_command("preview flag ./flag") == failure(2, "the image would replace the scene")
    expect read_file("flag") == flag
  })
}
