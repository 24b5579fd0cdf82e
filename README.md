# Wiping Away the Cover

`wipe` makes a picture round for a quiz. You draw a picture from colored shapes, and rank the regions
that would give the answer away. It hides the picture under grout, and films a sponge wiping it off
in curved strokes, the most telling parts last. The sponge fills up, smears, and leaves the frame to
be rinsed.

## Running it

    stet build
    tmp/main preview examples/lighthouse.scene tmp/lighthouse.ppm
    tmp/main film examples/lighthouse.scene tmp/round

`preview` saves the clean picture. `film` fills a new or empty folder with PPM frames, and with
points.csv, which tells the guessers what a right answer earns from each moment on. That's nothing
once the last grout is off. It prints the release times, which are for the host's eyes:

    frame-0000.ppm to frame-0800.ppm, at 20 a second
    island (rank 3) is hidden until 17.000 s, frame 340
    stripes (rank 2) is hidden until 25.600 s, frame 512
    beam (rank 2) is hidden until 25.600 s, frame 512
    lantern (rank 1) is hidden until 33.650 s, frame 673
    grout: 31942871 units spread = 0 on the picture + 0 in the sponge + 31942871 rinsed away

| Option of `film` | Default | Meaning |
|-|-|-|
| `--seconds` | 40 | how long the round lasts, up to a day |
| `--fps` | 20 | frames a second, up to 1,000 |
| `--points` | 1000 | what a right guess earns at the start, up to a billion |
| `--seed` | 1 | another seed gives other strokes, and slightly different release times |

PPM isn't compressed, so that round takes about 400 MB. The exit code is 1 for a mistake in the
scene, 2 for a wrong command or a scene that can't be read, and 3 if something couldn't be written.

## A scene

    # The first line gives the width, the height and the background.
    picture 320 240 skyblue
    rect 0 180 320 60 #4a9c48
    rect 110 110 100 80 wheat
    polygon 100 110 160 60 220 110 firebrick
    protect 2 walls rect 110 110 100 80
    protect 1 roof rect 100 60 120 50

| Shape | Its numbers, in pixels from the top left |
|-|-|
| `rect` | `X Y WIDTH HEIGHT` |
| `circle` | `X Y RADIUS` |
| `ellipse` | `X Y X_RADIUS Y_RADIUS` |
| `polygon` | `X Y X Y X Y ...` |
| `line` | `WIDTH X Y X Y ...` |

A shape and a color paint over what came before. A color is a CSS name or a hex code.

`protect RANK NAME SHAPE` paints nothing, and keeps that region hidden until its release. Rank 1 is
the most telling, and goes last. The name is one word. The grout that's left takes roughly the
region's shape, so if an outline would be a clue, protect a plainer and larger one.

A region's own pixels are those that aren't in any more telling region. At least half of them are
uncovered before any more telling region is released. If that takes passing the sponge over one
that's still protected, that one stays wholly hidden. A region with no own pixels is a mistake in
the scene. Regions of one rank may cover each other.

## How sure it is

**Proved**
- Until a region's release frame, its pixels are drawn from the grout and the sponge alone, and the
  picture has no part in them. Which pixels a shape covers is only tested.
- A more telling region is released in a later frame than a less telling one.
- The whole units of grout on the picture, in the sponge and rinsed away always add up to what was
  spread, and the sponge never holds more than its capacity.
- The points start at the prize, fall at every step of the schedule, and are 0 by any frame that has
  no grout on the picture. That they last until the first such frame is only tested.

**Checked on every run**
- Before each release, at least half of every less telling region's own pixels have no grout, or
  else the program stops. Finding a region's own pixels is only tested.
- No grout is left for the last frame, or else the program stops without writing it. Given that, the
  frame is proved to equal the clean picture.

**Only tested**
- The planner finishes, gives each region its turn, and gets all the grout off.
- Strokes stay within a wrist's limits, steer around what's protected wherever they can, and clear
  what's far from it first. The sponge smears when it's loaded, and is only rinsed out of frame.
- Reading scenes, painting shapes, and writing the frames, points.csv and the release times.
