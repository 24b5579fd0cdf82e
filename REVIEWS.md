# Reviews

## 2027-01-09, at db6f28b

One bug, of speed. No panic, lost data, wrong total or protected pixel shown early.

### Bug: an outline with many corners takes minutes

The input is a 4K picture of one outline with 5,000 corners, as a traced map might have. It's
filled, edged and protected, in a scene of 200 KB:

    awk 'BEGIN { for (i = 0; i < 5000; i++) { a = i * 6.2832 / 5000
      p = p sprintf(" %.1f %.1f", 1920 + 1500 * cos(a), 1080 + 850 * sin(a)) }
      print "picture 3840 2160 skyblue\npolygon" p " green\nline 3" p " black"
      print "protect 1 land polygon" p }' > map.scene
    tmp/main preview map.scene map.ppm
    tmp/main film map.scene round --seconds 2 --fps 1

- **The right answer** is these files in seconds. Drawn with ellipses, the same picture takes 0.2 s
  to preview and 15 s to film. Corners have no limit, and README.md gives two minutes for the
  largest pictures, which have over four times the pixels.
- **The program** took 95 s to preview it and 230 s to film its three frames, with nothing printed
  meanwhile. A jagged coastline took as long to film, or 95 s with 2,000 corners. At 1080p, with
  5,000 corners and no edge line, it took 16 s to preview and 46 s to film.

### For the owner to decide

These follow the tickets or NOTES.md, but could spoil a round. All use the default options unless
they say otherwise.

1. **A teaser can give the answer away in frame 0, with no warning.** This is NOTES.md's open
   question. The scene below opens on a perfect star of grout in a navy hole, at 1000 points, though
   the star "is hidden until" much later. Should an overlap be refused, or warned of?

       picture 480 360 navy
       polygon 240 130 269 220 192 164 288 164 211 220 gold
       protect 1 star polygon 240 130 269 220 192 164 288 164 211 220
       teaser circle 240 180 70

2. **A teaser can take the margin's turn, and lower what a later guess earns.** Below, it moves the
   body's release from 7.6 s to 0.1 s, and the face's from 31.8 s to 29.35 s. A guess at 30 s then
   earns 125, and 375 without the teaser. Is that within "the teaser costs no points"?

       picture 480 360 teal
       protect 2 body rect 0 40 480 320
       protect 1 face circle 240 200 50
       teaser rect 0 0 480 20

3. **With a small prize, the board warns of releases that cost nothing.** Show examples/cat.scene
   with `--points 5`. The tail (frame 461) and the face (671) each have a mark and three seconds of
   red digits, and the points don't fall at either. The ticket asks for those marks, but README.md
   said that they're at releases that cost points, and is corrected. Should they be left out?

4. **Two shapes that share a slanting edge have a faint seam,** even in the last frame. On white,
   `polygon 10 10 110 10 10 110 black` and `polygon 110 10 110 110 10 110 black` make a square with
   a gray diagonal. Many drawing programs do the same. Is that acceptable?

### What was tried

- 35,000 random small scenes with teasers, strips among them. The 14,000 that were accepted were
  each filmed in two colors, and judged from the files: frame 0, early pixels, turns, the free
  release, the points and the last frame. Each of the rest had a reason to be refused.
- The cat with a teaser over its ear, and thin, crossed and ring shapes, by eye.
- Odd numbers, colors, ranks, names and answers, keywords as names, CRLF, and bytes that aren't
  UTF-8.
- Scenes from pipes, `preview` onto its own scene through links, a linked folder, two runs into one
  folder, a kill and a rerun, and a full standard output.
- 6000 by 6000 (88 s for 41 frames), 8K with a teaser (64 s), 65,535 by 3 (1 s), 100 ranks at 1080p
  (11 s), and 576 regions at 4K (37 s).
