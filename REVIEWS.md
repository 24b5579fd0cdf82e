# Reviews

## 2027-01-09, at db6f28b

One bug, of speed. No panic, lost data, wrong total or protected pixel shown early.

### Bug: an outline with many corners takes minutes

The input is a 4K picture of one outline with 5,000 corners, as a traced map might have. It's
filled, edged and protected, in a scene of 200 KB:

    awk 'BEGIN { for (i = 0; i < 5000; i++) { a = i * 6.2832 / 5000
      p = p sprintf(" %.1f %.1f", 1920 + 1500 * cos(a), 1080 + 850 * sin(a)) }
      print "picture 3840 2160 skyblue\npolygon" p " green\nline 3" p " black"
      print "protect 1 land polygon" p }' > map.scene
    tmp/main preview map.scene map.ppm
    tmp/main film map.scene round --seconds 2 --fps 1

- **The right answer** is these files in seconds. Drawn with ellipses, the same picture takes 0.2 s
  to preview and 15 s to film. Corners have no limit, and README.md gives two minutes for the
  largest pictures, which have over four times the pixels.
- **The program** took 95 s to preview it and 230 s to film its three frames, with nothing printed
  meanwhile. A jagged coastline took as long to film, or 95 s with 2,000 corners. At 1080p, with
  5,000 corners and no edge line, it took 16 s to preview and 46 s to film.

### For the owner to decide

These follow the tickets or NOTES.md, but could spoil a round. All use the default options unless
they say otherwise.

1. **A teaser can give the answer away in frame 0, with no warning.** This is NOTES.md's open
   question. The scene below opens on a perfect star of grout in a navy hole, at 1000 points, though
   the star "is hidden until" much later. Should an overlap be refused, or warned of?

       picture 480 360 navy
       polygon 240 130 269 220 192 164 288 164 211 220 gold
       protect 1 star polygon 240 130 269 220 192 164 288 164 211 220
       teaser circle 240 180 70

2. **A teaser can take the margin's turn, and lower what a later guess earns.** Below, it moves the
   body's release from 7.6 s to 0.1 s, and the face's from 31.8 s to 29.35 s. A guess at 30 s then
   earns 125, and 375 without the teaser. Is that within "the teaser costs no points"?

       picture 480 360 teal
       protect 2 body rect 0 40 480 320
       protect 1 face circle 240 200 50
       teaser rect 0 0 480 20

3. **With a small prize, the board warns of releases that cost nothing.** Show examples/cat.scene
   with `--points 5`. The tail (frame 461) and the face (671) each have a mark and three seconds of
   red digits, and the points don't fall at either. The ticket asks for those marks, but README.md
   said that they're at releases that cost points, and is corrected. Should they be left out?

4. **Two shapes that share a slanting edge have a faint seam,** even in the last frame. On white,
   `polygon 10 10 110 10 10 110 black` and `polygon 110 10 110 110 10 110 black` make a square with
   a gray diagonal. Many drawing programs do the same. Is that acceptable?

### What was tried

- 35,000 random small scenes with teasers, strips among them. The 14,000 that were accepted were
  each filmed in two colors, and judged from the files: frame 0, early pixels, turns, the free
  release, the points and the last frame. Each of the rest had a reason to be refused.
- The cat with a teaser over its ear, and thin, crossed and ring shapes, by eye.
- Odd numbers, colors, ranks, names and answers, keywords as names, CRLF, and bytes that aren't
  UTF-8.
- Scenes from pipes, `preview` onto its own scene through links, a linked folder, two runs into one
  folder, a kill and a rerun, and a full standard output.
- 6000 by 6000 (88 s for 41 frames), 8K with a teaser (64 s), 65,535 by 3 (1 s), 100 ranks at 1080p
  (11 s), and 576 regions at 4K (37 s).

## 2027-01-09, again, at 84bfd83

Two bugs, both about the output folder. No panic, wrong total or protected pixel shown early. The
code hasn't changed since the review above, so its bug stands.

### Bug 1: a run overwrites another round if its folder is replaced meanwhile

A host starts a slow round, moves its folder aside, and makes another round under the same name:

    printf 'picture 3840 2160 red\nanswer red\n' > big.scene
    printf 'picture 320 240 blue\nanswer blue\n' > small.scene
    tmp/main show big.scene round --seconds 2 &
    until [ -e round/frame-0010.ppm ]; do sleep 0.01; done
    mv round old
    tmp/main show small.scene round --seconds 2
    wait

- **The right answer** is that `round` holds just the blue round. The red run should finish in `old`,
  or fail with exit code 3. README.md says that a run only fills a new or empty folder, and a test
  is named "two films are never mixed in one folder".
- **The program** left 11 blue frames and 90 red ones in `round`, with a points.csv, in 10 tries of
  10. Both runs exited with 0 and printed their usual lines. It's a race: with other sizes, the first
  run mostly failed with exit code 3, as it should.

The examples do it too, with the default options:

- Suspend a show of the lighthouse after frame 100, `rm -r round`, show the cat there, and resume the
  first. In 6 tries of 10, about 760 of the finished cat's 861 frames became the lighthouse's, as did
  its points.csv, and both runs exited with 0.
- Show the lighthouse into a link, and after frame 100 point the link at a finished round of the cat.
  That round lost 758 frames and its points.csv, and the exit code was 0.

### Bug 2, a small one: an empty folder is refused if its path ends in `/.`

    mkdir empty
    tmp/main show examples/cat.scene empty/.

- **The right answer** is the round, since that's an empty folder. `.` and `empty/./` both work.
- **The program** wrote nothing, and exited with 3 and a message that doesn't name the folder:
  `wipe: "(an invalid path, such as one with a name that's empty, . or .., or contains a slash)": the
  path or the operation is invalid`.

### For the owner to decide

1. **One dab in a corner can take a quarter of the round and most of the prize.** The margin below is
   under 2% of the picture, so it has no turn. But the sponge can reach it, so its stage gets an even
   share of the time and the release counts. By 10.45 s, 0.7% of the picture shows, and the points
   drop to 370. With 60 for each 75, the release is free and at 0.1 s, and a guess at 10.45 s earns
   750. This follows NOTES.md. Should so small a margin wait for the first region's stage?

       picture 480 360 teal
       protect 1 all polygon 75 0 480 0 480 360 0 360 0 75

2. **The largest round takes more than README.md suggests.** It gives two minutes for the largest
   pictures, and no size on disk. A show of `picture 6000 5250` with one region and the default
   options took four minutes, and wrote 93 GB with no warning. (Its frames were deleted as they came.)
   Should the size be printed or checked first?

### What was tried

- 6,300 random scenes without teasers, up to 420 by 320 or strips up to 3,000 long, with up to 17
  regions: nested rings, tiles with gaps near the sponge's width, and edged or crossed polygons. Each
  was filmed in two colors, and judged from the files for early pixels, turns and the last frame.
- Many shapes and regions, in 102 frames. At 1080p: 129,600 rectangles (5 s), 5,400 protected dots
  (29 s), and 900 one-pixel rows, 480 stripes, tiles, rings or hatching (12 s at most). At 4K: 3,000
  long lines (38 s). A picture of 549 by 65,535 with a narrow margin took 54 s and 3.7 GB.
- Odd, repeated and extreme options and seeds, rounds of up to 7,200 frames, and one core against
  four, which gave the same files.
- Folders named with bytes that aren't UTF-8, a newline, `..`, `//` or a dangling link, and `preview`
  to standard output, a pipe and a folder.
- By eye, the cat's whole round, and every letter and digit on the smallest board.
