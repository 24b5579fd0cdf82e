// Helpers that read what a command has left on the simulated machine.
import io
import server/scenarios { main_host, read_file, read_file_bytes }
import /src/audience { crop }
import /src/image { Grid, Image, Rect, Rgb }

// Even an empty folder counts, so a command that's refused can be seen to have made nothing.
pub fn exists(name: Str) -> Bool { main_host().run_function(() => io.exists("./{name}")) }

// The name and the bytes of each file in a folder, which may be missing.
pub fn files_in(folder: Str) -> List<(Text, List<u8>)> {
  main_host().run_function(() => {
    here = io.Folder.open_to_read(".")
    names = here.list_names(folder) catch io.Error { reason: :missing, .. } { [] }
    names.map(name => (copy name, here.read("{folder}/{name}")))
  })
}

pub fn read_points(folder: Str) -> Text {
  read_file("{folder}/points.csv") else panic("the film is finished")
}

pub fn read_image(file: Str) -> Image {
  ppm = read_file_bytes(file) else panic("an image is missing")
  (header, some(body)) = ppm.cut_bytes("\n255\n") else panic("the header is wrong")
  [width, height] = header.words().filter_map(word => word.to_int()) else panic("it has a size")
  expect header == "P6\n{width} {height}".bytes and body.size == 3 * width * height
  pixels = body.chunks(3).map(color => Rgb { red: color[0], green: color[1], blue: color[2] })
  Image { grid: Grid { width, height }, pixels }
}

pub fn read_frame(folder: Str, frame: Int) -> Image {
  read_image("{folder}/frame-{frame.zero_pad(4)}.ppm")
}

// The part of a saved frame that's below a picture of this height.
pub fn read_board(folder: Str, frame: Int, top: Int) -> Image {
  whole = read_frame(folder, frame)
  crop(whole, Rect { left: 0, top, width: whole.grid.width, height: whole.grid.height - top })
}
