# Wiping Away the Cover

`wipe` makes a picture round for a quiz. You draw a picture from colored shapes, and rank the regions
that would give the answer away. It hides the picture under grout, and films a sponge wiping it off
in curved strokes, the most telling parts last. The sponge fills up, smears, and leaves the frame to
be rinsed. A board under the picture says what a guess earns, and ends on the answer.

## Running it

    stet build
    tmp/main show examples/lighthouse.scene tmp/round

`show` fills a new or empty folder with PPM frames, and with points.csv, which lists what a right
answer earns from each moment on. That's nothing once the last grout is off. It prints the release
times, which are for the host's eyes:

    frame-0000.ppm to frame-0860.ppm, 480 by 420, at 20 a second
    island (rank 3) is hidden until 17.000 s, frame 340
    stripes (rank 2) is hidden until 25.600 s, frame 512
    beam (rank 2) is hidden until 25.600 s, frame 512
    lantern (rank 1) is hidden until 33.650 s, frame 673
    the answer is hidden until 39.050 s, frame 781
    grout: 31942871 units spread = 0 on the picture + 0 in the sponge + 31942871 rinsed away

The board has each frame's points, over a bar that fills as the round goes on. The bar has a mark at
each release but a free first one, and the digits are red for the three seconds before a mark. The
points fall there, unless the prize is too small to share among the marks. From the first frame that
earns nothing, the board has only the answer, or 0 if the scene has none.

A frame is as wide as the picture and at least 320, and the board adds an eighth of that below. Both
sides are rounded up to even. A frame may have 36,000,000 pixels, and 65,535 on a side.

    tmp/main film examples/lighthouse.scene tmp/bare-round
    tmp/main preview examples/lighthouse.scene tmp/lighthouse.ppm

`film` makes the same round and points.csv with no board or hold. `preview` saves the clean picture.

`show` and `film` only write into the folder that they found empty. If it's moved or renamed, or a
link to it is repointed, the round is finished in that same folder. If it's deleted, the run fails.
A final `/.` on any path is ignored.

| Option of `show` and `film` | Default | Meaning |
|-|-|-|
| `--seconds` | 40 | how long the round lasts, up to a day |
| `--fps` | 20 | frames a second, up to 1,000 |
| `--points` | 1000 | what a right guess earns at the start, up to a billion |
| `--seed` | 1 | another seed gives other strokes, and slightly different release times |
| `--hold` | 3 | only for `show`: how many seconds the last frame is repeated for, up to 60 |

A very slow round repeats frames, because the hand has a fixed number of positions. For the
examples, that begins at about 3,000 frames, which is 150 seconds at 20 a second, or 50 seconds at
60. At 7,200 frames, about a quarter are repeats.

PPM isn't compressed, so that round takes about 500 MB. Filming needs 20 to 40 bytes of memory for
each pixel of the picture, or about 60 to wipe a narrow margin, and more if the picture is a long
strip. The largest pictures take about two minutes, and 0.6 to 3.7 GB. The exit code is 1 for a
mistake in the scene, 2 for a wrong command, a scene that can't be read or a frame that's too large,
and 3 if something couldn't be written.

## A scene

    # The first line gives the width, the height and the background.
    picture 320 240 skyblue
    answer a house
    rect 0 180 320 60 #4a9c48
    rect 110 110 100 80 wheat
    polygon 100 110 160 60 220 110 firebrick
    protect 2 walls rect 110 110 100 80
    protect 1 roof rect 100 60 120 50
    teaser circle 50 180 25

| Shape | Its numbers, in pixels from the top left |
|-|-|
| `rect` | `X Y WIDTH HEIGHT` |
| `circle` | `X Y RADIUS` |
| `ellipse` | `X Y X_RADIUS Y_RADIUS` |
| `polygon` | `X Y X Y X Y ...` |
| `line` | `WIDTH X Y X Y ...` |

A shape and a color paint over what came before, and shapes that meet have no seam. A color is a CSS
name or a hex code. A picture may have up to 36,000,000 pixels, which leaves room for 8K. An outline
may have any number of corners: a 4K map with 5,000 previews in under a second, or in a few if it's
all long spikes.

`answer TEXT` is optional, and may come once, anywhere after `picture`. Its words are joined by
single spaces, and then have 1 to 30 characters: A to Z in either case, digits, spaces and
`' - . , & ! ?`. `show` ends on it, in capitals. The other commands only check it.

`protect RANK NAME SHAPE` paints nothing, and keeps that region hidden until its release. Rank 1 is
the most telling, and goes last. The name is one word. The grout that's left takes roughly the
region's shape, and exactly that where a thin margin or less telling region lies along it. So if an
outline would be a clue, protect a plainer and larger one.

A region's own pixels are those that aren't in any more telling region. At least half of them are
uncovered before any more telling region is released. If that takes passing the sponge over one
that's still protected, that one stays wholly hidden. A region with no own pixels is a mistake in
the scene. Regions of one rank may cover each other.

The margin is the pixels that are in no region. If it's at least a tenth of the picture, it has its
turn in the same way, before any region. If it's less, it waits, even where the sponge could reach
it. The first release then comes in frame 2, before any wiping, and costs the guessers no points.

`teaser SHAPE` is optional, and may come once, anywhere after `picture`. It paints nothing. Its spot
is every pixel that the shape would tint, and is already wiped in frame 0 of `show` and `film`, so
there's a glimpse of the picture while you introduce the round. It costs no points, its grout counts
as rinsed away, and a loaded sponge may smear it later. `preview` only checks it.

Any part of the spot that's in a protected region stays hidden until that region's release, which
shows the region's outline there. A spot is a mistake in the scene if it has no pixels, if it has
more than a tenth of the picture's, or if all of it is protected.

## How sure it is

The proofs hold for every scene, size and seed.

**Proved**
- Until a region's release frame, its pixels are drawn from the grout and the sponge alone, and
  repainting them changes no pixel of the frame. The strokes, the grout, the release times and the
  points are worked out without the picture's colors.
- A more telling region is released in a later frame than a less telling one. In the frame before,
  at least half of each less telling region's own pixels have no grout. A scene is only accepted if
  every region has some.
- In the frame before each release, at least half of the margin has no grout, if the margin is a
  tenth of the picture or more. If it's less, no grout moves before the first release, which comes
  in frame 2, and is free and unmarked.
- No picture with more than 36,000,000 pixels is accepted. Nor is a teaser that covers more than a
  tenth of its picture, or that has no unprotected pixel to show.
- In frame 0, the unprotected part of a teaser's spot looks just as it does in the clean picture,
  and a guess earns the full prize. All other pixels have their usual grout, the units spread are
  the same as with no teaser, and the sponge is empty.
- The whole units of grout on the picture, in the sponge and rinsed away always add up to what was
  spread, and the sponge never holds more than its capacity.
- By the last frame all of it has been rinsed away, and that frame is the clean picture.
- The film goes just as it was planned. Planning can't loop for ever, but that rests on two checks
  that are made on every run. See below.
- The sponge is only pressed on arcs that are within a wrist's reach, turn and length, and is
  carried from one to the next. It's only rinsed at least 1.9 radii outside the frame.
- The points start at the prize and never rise. A frame earns at least 1 if it has any grout, and
  otherwise nothing.
- A release is free if the sponge has wiped nothing before it, teaser or no teaser. Up to and at
  that release, the points only fall on whole seconds, and by no more than time alone takes. They
  still drop to 0 if the release's own frame is clean.
- `film` and `show` save each frame once and in order, as a PPM. Only then do they save that round's
  points.csv, and print each region's release frame. Times are rounded down, so nothing shows before
  the time that's written for it.
- They open one folder, lock it and find it empty before they save anything. They save only into
  that open folder, and only by a call that refuses to replace a file.
- `show` also repeats the last frame for the hold, before it saves points.csv. If there's an answer,
  it prints the first frame whose board has it.
- A frame of `show` has the size given above, and is refused just if that's over a limit. The
  picture's part is `film`'s frame, pixel for pixel. Beside it is plain background, and below it is
  the board, which is drawn without the picture's colors.
- The number that the board is given to draw is what points.csv lists for that frame. Once that's 0,
  it's given only the answer. Drawing them so that they can be read is only tested.
- While points.csv gives a frame any points, another answer, or none, changes no pixel of it. That
  reading the `answer` line leaves the rest of the scene alone is only tested.
- The board is told to warn in just the three seconds before each mark. Apart from whole seconds and
  the end, the points only fall at a mark, with a warning in the frame before.

**Where the proofs stop**
- They begin at the scene as it was read, and take as given which pixels a shape covers and how the
  clean picture is painted.
- They hide a region's colors, but not its outline. The grout can take its exact shape, and does so
  from frame 0 wherever a teaser overlaps it.
- They don't compare the points with and without a teaser. It can bring a release forward, so a
  later guess may earn less than it would have.
- They don't say that the points fall at every mark. With a very small prize, they may not.
- They speak of an arc's radius and angles, and can't follow sines and cosines. That the sponge's
  path is that arc, traveled once, is only tested, at sizes up to the largest.
- They allow any number of strokes, at any speed, and a stroke so short that it's a dab.
- They don't say how long planning takes, or that memory lasts. Nor do they rule out a stop with
  exit code 101. See below.
- They say what's handed to the system to save, and not that the frames' names all differ or that
  the disk keeps them.

**Checked on every run**
- Each stroke leaves some grout in the sponge, and a region that's owed its turn has a pixel to aim
  at. The proof that planning ends rests on these. If one failed, the program would stop before it
  wrote anything. No scene is known to do that.
- Indexes and arithmetic that the compiler couldn't prove safe.

**Only tested**
- A picture of up to 36,000,000 pixels is accepted, and the planner finds a plan for every scene
  that is.
- Strokes steer around what's protected wherever they can, and clear what's far from it first. The
  sponge only moves the grout that's under it, smears when it's loaded, and uncovers the picture
  gradually. It can't be seen while it's rinsed, or in the frame before a release.
- Thin regions around more telling ones don't make a round much more work for the hand.
- How time is shared among the stages, how fast the points fall, and what the other releases cost.
- Reading scenes, painting each shape without cracks, and that a region or a teaser's spot holds
  just the pixels that its shape would tint. A teaser is only refused for the reasons given above.
- Nothing shows through shapes that together cover a pixel. Pixels with a gap of a quarter keep their
  blend, and a shape's color reaches no pixel that it doesn't tint.
- Outlines with thousands of corners preview in seconds, and film in about the time of ellipses.
- The examples' files and printed lines don't change. The test has their checksums.
- How the board looks: the digits' size and color, the bar and its marks, and that any prize or
  answer fits and is centered. Tests read the text back from the pixels, and tell every character
  from the rest.
- A release is marked just if the sponge wiped something before it. The regions' names change
  nothing outside the picture.
- A run whose folder is moved, deleted or replaced at any moment finishes there or fails, and leaves
  other rounds alone.
- The files' names, the rest of what's printed, and the exit codes. Random rounds are also judged
  from their files and printed times alone.
