import ./audience { Reader, bounds, is_ink, patches, written }
import ./scene { answer_characters }

fn as_art(text: Str) -> Text {
  shown = written(text, 94, 10)
  inked = audience.crop(shown, bounds(shown, is_ink) else panic("it has ink"))
  rows = inked.pixels.chunks(inked.grid.width).map(row => {
    "{row.map(pixel => if is_ink(pixel) { "#" } else { "." }).join("")}"
  })

  rows.join("\n")
}

test "each character has its own shape" {
  expect as_art("ABCDEFGHIJK") == """
    ...#.....#####....####...#####...######..######...####...#....#..####......#..#....#
    ..##.....######..######..######..######..#####...######..#....#..####......#..#...##
    ..###....#...##..##...#..##...#..##......#.......#....#..#....#...##.......#..#..##.
    ..###....#...##..#.......##...##.##......#......##.......#....#...##.......#..####..
    .##.#....#####...#.......##...##.#####...#####..##.......#######..##.......#..###...
    .##.##...######..#.......##...##.#####...#####..##.####..#######..##.......#..####..
    ######...#...##..#.......##...##.##......#......##....#..#....#...##.......#..##.##.
    #######..#...##..##...#..##...#..##......#.......#....#..#....#...##...#...#..#..##.
    #....##..######..######..######..######..#.......######..#....#..####..#####..#...##
    #.....#..#####....####...#####...######..#........####...#....#..####...###...#....#
    """
  expect as_art("LMNOPQRSTU") == """
    #......#......#..#....#....####...#####.....####...#####.....###...#######..#....#
    #......##....##..##...#...######..######...######..######...#####...######..#....#
    #......##....##..##...#..##....#..##...#..##....#..##...##.##...#.....#.....#....#
    #......###..###..###..#..##....#..##...#..##....#..##...##..#.........#.....#....#
    #......#.####.#..#.##.#..##....##.##..##..##....##.##.###...####......#.....#....#
    #......#.####.#..#.##.#..##....##.######..##....##.######.....###.....#.....#....#
    #......#..##..#..#..###..##....#..##......##.##.#..##.##........##....#.....#....#
    #......#..##..#..#...##..##....#..##......##..###..##..##..##...##....#.....#....#
    #####..#......#..#...##...######..##.......######..##...#...#####.....#.....######
    #####..#......#..#....#....####...##........#####..##...##...###......#......####.
    ................................................##................................
    """
  expect as_art("VWXYZ'-.,&!?") == """
    #.....#..#.......#..#....##.##....#..######..#.................###.....#...####.
    ##...##..#...#..##..##..##..##...##..######..#................#####....#..######
    ##...##..##..#..##...##.##...##..#.......#...#................##..#....#..##...#
    .#...#...##.###.##...####.....#.##......##...#.................#.##....#......##
    .##.##...##.###.#.....##......###......##......................###.....#.....##.
    .##.##....#.#.#.#.....##.......##......##.......####..........####.##..#....##..
    ..#.#.....###.###....####......#......##.....................##..####..#.....#..
    ..###.....###.###....##.##.....#......#......................##...##............
    ..###.....##...##...##..##.....#.....######...........##..##..#######..##...##..
    ...#.......#...#....#....##....#.....######...........##..##..####..#..##...##..
    .........................................................##.....................
    ..........................................................#.....................
    """
  expect as_art("0123456789") == """
    ..###......#......###....######....##.....#####.....##...#######...###.....####.
    .#####...###.....#####...#####.....#.....#####.....###....######..#####...######
    ##..##..####....##...##.....#.....##.....##.......##.........##...#...##..#...##
    ##.###.....#.........##....##.....##.....#####....#.#........##...#...#..##...##
    ##.#.##....#........##....####....#.##...######..######......#....#####...#...##
    ####.##....#........##.......##..##.##........#..##...#.....##....######..######
    ###..#.....#.......##........##..######.......#..##...##....##...##...##....#.#.
    ###..#.....#......##.....#...##..######..#....#..##...#....##....##...##.....##.
    .#####...#####...#####...######.....##...######..######....##.....######...###..
    ..###...#######.#######...####......##....####....####.....#.......####....##...
    """
}

test "each character that an answer may have can be told from the rest, large or small" {
  text = each("ABCDEFGHIJKLMNOPQRSTUVWXYZ", "O0D0Q8B0 I1 S5 Z2 G6 3479'-.,&!?")
  expect Reader().text_in(written(text, each(300, 450, 1200), 60)) == text.replace(" ", "")
}

test "all digits have the same width" {
  for digit in "0123456789".bytes { expect Glyph(digit).width == Glyph('0').width }
}

test "a space is plainly wider than the gap between letters" {
  [a, b, c] = patches(written("HH H", 300, 22), is_ink) else panic("there are three letters")
  expect c.left - b.left - b.width >= 2 * (b.left - a.left - a.width)
}

test "a short line is as tall as its box, and a long one shrinks" {
  expect bounds(written("A FACE", 300, 22), is_ink)?.height == 22
  expect bounds(written("W".repeat(30), 300, 22), is_ink)?.height == 9
}

type Width = Int where 300 <= it <= 500

test "any line is whole and centered" (first: u8, others: List<u8>, width: Width) {
  set_time_limit(120s)
  characters = ([first] + others.first_items(29)).map(choice => {
    "{Char(answer_characters[Int(choice) % answer_characters.size])}"
  })

  text = characters.join("")
  if text.is_blank() { return }
  shown = written(text.trim(), width, 22)
  expect patches(shown, is_ink).size == text.replace(" ", "").size
  ink = bounds(shown, pixel => pixel.red > 0) else panic("it has ink")
  (before, after) = (ink.left, shown.grid.width - ink.left - ink.width)
  expect before >= 10 and after >= 10 and (before - after).abs() <= 1
  expect ink.top >= 10 and ink.top + ink.height <= 10 + 22 + 4
}
