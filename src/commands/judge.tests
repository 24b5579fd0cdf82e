// Judges random rounds as a host could, from their files and what's printed. It uses none of the
// program's own code, except to learn what the board's characters look like.
import server/scenarios { read_file, read_file_bytes, run_command, write_file }
import /src/audience { Reader, blue, crop, red }
import /src/image { Grid, Rect, Rgb }
import /src/main { with_tool }
import /src/schedule { Prize }
import ./printed { hidden_line, time_text }
import ./saved { read_board, read_frame, read_points }

const width = 24
const height = 16

type Few = Int where 1 <= it <= 3
type Span = Int where 1 <= it <= 16
type Rate = Int where 1 <= it <= 7

// A rectangle, whose corner is a pixel of the picture.
data Patch { rank: Few, left: Span, top: Span, across: Span, down: Span }

fn Patch.shape(self) -> Text { "rect {@left - 1} {@top - 1} {@across} {@down}" }

fn Patch.holds(self, pixel: Int) -> Bool {
  0 <= pixel % width + 1 - @left < @across and 0 <= pixel / width + 1 - @top < @down
}

fn Patch.own_pixels(self, all: [Patch]) -> List<Int> {
  List.filled_by(width * height, pixel => pixel).filter(pixel => {
    @holds(pixel) and not all.any(other => other.rank < @rank and other.holds(pixel))
  })
}

fn read_pixels(folder: Str, frame: Int) -> List<Rgb> {
  shown = read_frame(folder, frame)
  expect shown.grid == Grid { width, height }
  shown.pixels
}

fn printed_release(stdout: Str, name: Str, rank: Int, fps: Int) -> Int {
  line = stdout.lines().first_where(each => each.starts_with("{name} ")) else panic("no line")
  frame = line.cut_last(' ').1?.to_int() else panic("a line ends with a frame")
  expect line == hidden_line("{name} (rank {rank})", frame, fps)
  frame
}

// Checks that the points only fall, from the prize to 0, and returns the frame at which they end.
fn end_of_points(csv: Str, prize: Int, fps: Int) -> Int {
  expect csv.starts_with("seconds,frame,points\n0.000,0,{prize}\n")
  var frame = 0, points = prize
  for row in csv.lines()[2..] {
    [time, from, earns] = row.split(',').list() else panic("a row has three fields")
    next = (from.to_int() else panic("no frame"), earns.to_int() else panic("no points"))
    expect next.0 > frame and next.1 < points and time == time_text(next.0, fps)
    (frame, points) = next
  }

  expect points == 0
  frame
}

fn check_files(drawn: [Patch], seconds: Int, fps: Int, prize: Int, seed: Int) {
  patches = drawn.filter(patch => not patch.own_pixels(drawn).is_empty())
  var text = "picture {width} {height} blue\n"
  for at, patch in patches { text.add("protect {patch.rank} patch{at} {patch.shape()}\n") }
  write_file("blue", text)
  write_file("red", text + "{patches[0].shape()} red\n")
  options = "--seconds {seconds} --fps {fps} --points {prize} --seed {seed}"
  result = run_command("film blue a {options}")
  expect result.exit_code == 0
  releases = List.filled_by(
    patches.size,
    at => printed_release(result.stdout, "patch{at}", patches[at].rank, fps),
  )

  // The first patch's color changes no time, no points and no frame before its release.
  expect run_command("film red b {options}") == result
  expect read_file("b/points.csv") == read_file("a/points.csv")
  for frame in 0..releases[0] { expect read_pixels("a", frame) == read_pixels("b", frame) }

  // Each patch has its turn before a more telling one, and the margin before them all.
  margin = List
    .filled_by(width * height, pixel => pixel)
    .filter(pixel => not patches.any(patch => patch.holds(pixel)))
  for late, telling in patches {
    shown = read_pixels("a", releases[late] - 1)
    if 10 * margin.size >= width * height {
      expect 2 * margin.count(pixel => shown[pixel] == blue) >= margin.size
    }

    for early, patch in patches {
      expect (releases[early] < releases[late]) == (patch.rank > telling.rank)
      if patch.rank <= telling.rank { continue }
      own = patch.own_pixels(patches)
      expect 2 * own.count(pixel => shown[pixel] == blue) >= own.size
    }
  }

  // The points outlast every release, and the clean picture earns none.
  end = end_of_points(read_points("a"), prize, fps)
  expect releases.all(release => release <= end) and end <= seconds * fps
  for frame in 0..end { expect read_pixels("a", frame).any(color => color != blue) }
  expect read_pixels("b", seconds * fps)
    == List.filled_by(width * height, pixel => if patches[0].holds(pixel) { red } else { blue })
}

test "in any round, the frames keep to the printed times and to points.csv" (
  first: Patch,
  others: List<Patch>,
  extra_seconds: Few,
  fps: Rate,
  prize: Prize,
  seed: u32,
) with scenarios {
  set_time_limit(120s)
  with_tool(() => check_files([first] + others.first_items(4), 3 + extra_seconds, fps, prize, seed))
}

test "the frames keep to the printed times with three ranks that overlap, listed out of order"
    with scenarios {
  set_time_limit(120s)
  patches = [
    Patch { rank: 2, left: 5, top: 3, across: 9, down: 9 },
    Patch { rank: 3, left: 1, top: 1, across: 16, down: 16 },
    Patch { rank: 1, left: 8, top: 6, across: 16, down: 3 },
  ]
  with_tool(() => check_files(patches, 4, each(1, 7), 1000, 1))
}

test "any teaser shows just what isn't protected, at the full prize, or is refused" (
  spot: Patch,
  patch: Patch,
  fps: Few,
  prize: Prize,
  seed: u32,
) with scenarios {
  set_time_limit(120s)
  with_tool(() => {
    text = "picture {width} {height} blue\nteaser {spot.shape()}\nprotect 1 it {patch.shape()}\n"
    write_file("blue", text)
    write_file("red", text + "{patch.shape()} red\n")
    options = "--seconds 3 --fps {fps} --points {prize} --seed {seed}"
    result = run_command("film blue a {options}")
    pixels = List.filled_by(width * height, pixel => pixel)
    opening = pixels.filter(pixel => spot.holds(pixel) and not patch.holds(pixel))
    if opening.is_empty() or 10 * pixels.count(pixel => spot.holds(pixel)) > pixels.size {
      expect result.exit_code == 1 and result.stderr.starts_with("wipe: line 2: ")
      return
    }

    (first, last) = (read_pixels("a", 0), read_pixels("a", 3 * fps))
    expect pixels.filter(pixel => first[pixel] == blue) == opening
    expect last.all(color => color == blue)
    _ = end_of_points(read_points("a"), prize, fps)

    expect run_command("film red b {options}") == result
    for frame in 0..printed_release(result.stdout, "it", 1, fps) {
      expect read_pixels("a", frame) == read_pixels("b", frame)
    }
  })
}

// The points in the last row that begins by this frame.
fn listed_points(csv: Str, frame: Int) -> Text {
  rows = csv.lines()[1..].map(row => row.split(',').list())
  row = rows.last_where(each => each[1].to_int() is some(from) and from <= frame)
    else panic("the first row is for frame 0")

  "{row[2]}"
}

type ShortHold = Int where 0 <= it <= 2

test "any show is its film, over a board that reads as points.csv does" (
  patch: Patch,
  extra_seconds: Few,
  fps: Few,
  prize: Prize,
  hold: ShortHold,
  seed: u32,
) with scenarios {
  set_time_limit(120s)
  with_tool(() => {
    write_file("blue", "picture {width} {height} blue\nprotect 1 it {patch.shape()}\nanswer Blue")
    seconds = 1 + extra_seconds
    options = "--seconds {seconds} --fps {fps} --points {prize} --seed {seed}"
    expect run_command("film blue film {options}").exit_code == 0
    result = run_command("show blue out {options} --hold {hold}")
    csv = read_points("film")
    expect result.exit_code == 0 and read_file("out/points.csv") == csv
    end = end_of_points(csv, prize, fps)
    expect result.stdout.lines()[2] == hidden_line("the answer", end, fps)

    reader = Reader()
    last = (seconds + hold) * fps
    for frame in 0..=last {
      whole = read_frame("out", frame)
      expect crop(whole, Rect { left: 148, top: 0, width, height })
        == read_frame("film", min(frame, seconds * fps))
      points = listed_points(csv, frame)
      expect reader.text_in(read_board("out", frame, height))
        == if points == "0" { "BLUE" } else { points }
    }

    expect read_file_bytes("out/frame-{(last + 1).zero_pad(4)}.ppm") is none
  })
}
