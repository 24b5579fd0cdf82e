# Wiping Away the Cover

`wipe` makes a picture round for a quiz. You draw a picture from colored shapes, and rank the
regions that would give the answer away. The program hides the picture under grout, and films a
sponge that wipes it off in curved strokes, saving the most telling parts for last. Your audience
guesses as it watches, and the longer it waits, the fewer points a right guess earns.

## Your first round

You describe the picture in a text file, which is called a scene. This one is examples/house.scene:

    # The first line gives the width, the height and the background.
    picture 320 240 skyblue
    answer a house
    rect 0 180 320 60 #4a9c48
    rect 110 110 100 80 wheat
    polygon 100 110 160 60 220 110 firebrick
    protect 2 walls rect 110 110 100 80
    protect 1 roof rect 100 60 120 50
    teaser circle 50 180 25

It draws a lawn, walls and a roof. The two `protect` lines name the regions that would give the
house away. Rank 1 is the most telling, so the roof is uncovered last. The teaser is a glimpse of
the lawn, which shows while you introduce the round.

From the project's folder, build the program, save the clean picture to look at, and make a round of
ten seconds:

    stet build
    tmp/main preview examples/house.scene tmp/house.ppm
    tmp/main show examples/house.scene tmp/house --seconds 10

The last command prints when each part may first be seen, so keep these lines from your guessers:

    frame-0000.ppm to frame-0260.ppm, 320 by 280, at 20 a second
    walls (rank 2) is hidden until 5.350 s, frame 107
    roof (rank 1) is hidden until 7.650 s, frame 153
    the answer is hidden until 9.850 s, frame 197
    grout: 14197331 units spread = 0 on the picture + 0 in the sponge + 14197331 rinsed away

The folder tmp/house now holds 70 MB of frames. Each has the picture, and under it a board that says
what a right guess earns. The board ends on the answer. The folder also holds points.csv, which
lists the points from each moment on, for keeping score. The folder has to be new or empty, so
remove it or choose another before you make the round again.

The frames are still pictures in the PPM format, with no sound. You need another tool to turn them
into a video. For example, if you have FFmpeg, give it the frame rate that was printed:

    ffmpeg -framerate 20 -i tmp/house/frame-%04d.ppm -pix_fmt yuv420p tmp/house.mp4

The examples folder also has a cat and a lighthouse to try.

## How a round goes

The **margin** is all of the picture that's in no protected region. The sponge starts there. It
fills up as it wipes, smears what it carries, and leaves the frame to be rinsed.

A region's **release** is the moment from which it may be seen. The program works out the releases
from the ranks and the length of the round. Regions of one rank are released together, and a pixel
that's in several regions waits for the most telling of them.

A region's **own pixels** are those that aren't in any more telling region. Every region has its
**turn**, which means that at least half of its own pixels are uncovered before any more telling
region is released. The margin has its turn before them all, unless it's under a tenth of the
picture. So small a margin waits, and the first release then comes in frame 2, before any wiping.

The points start at the **prize**, and fall as time passes. They also drop at each release, unless
it's **free**. A release is free if the sponge has wiped nothing before it, which can only be so for
the first. A guess earns nothing once the last grout is off.

The board shows the points over a bar that fills as the round goes on. A **mark** is a yellow tick
on that bar, and there's one at each release that isn't free. The digits turn red as a warning for
the three seconds before each mark. From the first frame that earns nothing, the board has only the
answer, or 0 if the scene has none.

## The commands

| Command | What it saves |
|-|-|
| `show SCENE FOLDER` | It saves a round's frames, with the board, and points.csv. |
| `film SCENE FOLDER` | It saves the same round and points.csv, with no board and no hold at the end. |
| `preview SCENE IMAGE` | It saves the clean picture as one PPM file. |

| Option of `show` and `film` | Default | Meaning |
|-|-|-|
| `--seconds` | 40 | This is how long the round lasts, up to a day. |
| `--fps` | 20 | This is the number of frames a second, up to 1,000. |
| `--points` | 1000 | This is the prize, up to a billion. |
| `--seed` | 1 | Another seed gives other strokes, and slightly different release times. |
| `--hold` | 3 | `show` repeats the last frame for this many seconds, up to 60. |

The exit code is 1 for a mistake in the scene. It's 2 for a wrong command, a scene that can't be
read, a folder that isn't empty or a frame that's too large. It's 3 if something couldn't be
written.

## Writing a scene

A scene begins with `picture WIDTH HEIGHT COLOR`. A color is a CSS name or a hex code. A line that
has a shape and then a color paints over what came before, and shapes that meet have no seam.

| Shape | Its numbers, in pixels from the top left |
|-|-|
| `rect` | `X Y WIDTH HEIGHT` |
| `circle` | `X Y RADIUS` |
| `ellipse` | `X Y X_RADIUS Y_RADIUS` |
| `polygon` | `X Y X Y X Y ...` |
| `line` | `WIDTH X Y X Y ...` |

`protect RANK NAME SHAPE` paints nothing, and keeps that region hidden until its release. The name
is one word. The grout that's left takes roughly the region's shape, and exactly that shape where a
thin margin or a less telling region lies along it. So if an outline would be a clue, protect a
plainer and larger one. Regions of one rank may cover each other, but a region with no own pixels is
a mistake.

`answer TEXT` gives the words that `show` ends on, in capitals. They're joined by single spaces, and
then must have 1 to 30 characters: A to Z in either case, digits, spaces and `' - . , & ! ?`. The
other commands only check the answer.

`teaser SHAPE` paints nothing. Its **spot** is every pixel that the shape would tint, and is already
wiped in frame 0 of `show` and `film`. It costs no points, its grout counts as rinsed away, and a
loaded sponge may smear it later. A spot is a mistake if it has no pixels, if it has more than a
tenth of the picture's, or if all of it is protected. `preview` only checks the teaser.

The answer and the teaser are both optional. Each may come once, anywhere after `picture`.

## How large a round is

PPM isn't compressed, so a round can fill a disk, and the program doesn't warn you. Estimate it
first:

- A frame takes 3 bytes for each pixel, so multiply its width by its height by 3.
- A frame of `film` is the picture's size. A frame of `show` is as wide as the picture, or 320 if
  that's more, and the board adds an eighth of that width to its height. `show` rounds both sides up
  to even numbers.
- The number of frames is the seconds, with any hold, times the frames a second, plus one. A show
  with the default options has (40 + 3) × 20 + 1 = 861.

| Picture | Frame of `show` | One frame | A default show |
|-|-|-|-|
| 480 by 360 | 480 by 420 | 0.6 MB | 520 MB |
| 1920 by 1080 | 1920 by 1320 | 7.6 MB | 6.5 GB |
| 6000 by 5250 | 6000 by 6000 | 108 MB | 93 GB |

The last of those has the largest frame that's allowed, and took four and a half minutes on four
cores. The first takes a few seconds.

Filming needs 20 to 40 bytes of memory for each pixel of the picture, or about 60 to wipe a narrow
margin, and more if the picture is a long strip. The largest pictures need 0.6 to 3.7 GB.

## Limits and special cases

- A picture may have up to 36,000,000 pixels, which leaves room for 8K. A frame of `show` has the
  same limit, counting its board, and may have up to 65,535 pixels on a side.
- An outline may have any number of corners. A 4K map with 5,000 previews in under a second, or in a
  few seconds if it's all long spikes.
- The sponge may have to pass over a protected region to give a less telling one its turn. The
  protected one stays wholly hidden.
- Any part of a teaser's spot that's in a protected region stays hidden until that region's release,
  so frame 0 shows the region's outline there.
- A teaser can bring a release forward, so a later guess may earn less than it would have.
- A prize that's too small to share among the marks keeps them all, but doesn't drop at every one.
- A very slow round repeats frames, because the hand has a fixed number of positions. For the cat
  and the lighthouse, that begins at about 3,000 frames, which is 150 seconds at 20 a second. At
  7,200 frames, about a quarter are repeats.
- `show` and `film` only write into the folder that they found empty. If it's moved or renamed, or a
  link to it is repointed, the round is finished in that same folder. If it's deleted, the run
  fails.
- A final `/.` on any path is ignored.

## What's proved, and what's only tested

A proof holds for every scene, size and seed. A test only covers the cases that it tries.
`stet prove` checks the proofs, and `stet test --scripts` runs the tests.

### Proved

**Nothing is given away early.**
- Until a region is released, you see only grout or the sponge there. Painting it another color
  would change nothing in any frame before its release.
- The picture's colors have no effect on the strokes, the grout, the release times, the points or
  the board.
- While a guess still earns points, a frame looks the same whatever the answer is, or if there's
  none.
- The time that's printed for a region is its release, and the time for the answer is when the board
  first has it. Times are rounded down, so nothing shows before the time that you were told.

**Each clue has its turn.**
- A more telling region is released in a later frame than a less telling one. In the frame before,
  at least half of each less telling region's own pixels are bare. A scene is only accepted if every
  region has some own pixels.
- If the margin is a tenth of the picture or more, at least half of it is bare in the frame before
  each release. If it's less, no grout moves before the first release, which comes in frame 2, is
  free, and has no mark.
- In frame 0, the unprotected part of a teaser's spot looks just as it does in the clean picture,
  and a guess earns the full prize. The rest of the picture has its usual grout, as much was spread
  as with no teaser, and the sponge is empty.

**The points are fair.**
- They start at the prize and never rise. A guess earns at least 1 while there's any grout on the
  picture, and nothing after that.
- A free release costs nothing, with or without a teaser. Up to and at that release, the points only
  fall on whole seconds, and by no more than time alone takes. They still drop to 0 if the picture
  is clean in the release's own frame.
- The board and points.csv agree on every frame's points. Once those are 0, the board has only the
  answer. That you can read the number or the answer is only tested.
- Guessers are warned for just the three seconds before each mark. Apart from whole seconds and the
  end, the points only fall at a mark, with a warning in the frame before. That a warning turns the
  digits red is only tested.

**The wiping is honest.**
- No grout appears or vanishes. The units on the picture, in the sponge and rinsed away always add
  up to what was spread, and the sponge never holds more than it has room for.
- By the last frame all of the grout has been rinsed away, and that frame is the clean picture.
- Every stroke is an arc within a wrist's reach, turn and length, and the sponge is carried from one
  stroke to the next. It's only rinsed well outside the frame, by at least 1.9 times its radius.
- The film goes just as it was planned. Planning can't go on for ever, though that rests on two
  checks that are made on every run, which are listed below.

**You get the whole round, and no other round is harmed.**
- `film` and `show` save each frame once and in order, and `show` then repeats the last one for the
  hold. Only then do they save points.csv and print the times.
- They save into just one folder, which they have locked and found empty, and they never ask the
  system to replace a file there.
- A frame of `show` has the size that's given above, and is refused just if that's over a limit. Its
  picture is `film`'s frame, pixel for pixel, with plain background beside it and the board below.
- No picture with more than 36,000,000 pixels is accepted. Nor is a teaser that covers more than a
  tenth of its picture, or that has no unprotected pixel to show.

### Where the proofs stop

- They begin once the scene has been read. They take it as given which pixels a shape covers, and
  how the clean picture is painted.
- They hide a region's colors, but not its outline, which the grout can trace.
- They don't compare the points with and without a teaser, or say that the points drop at every
  mark.
- They speak of an arc's radius and angles, but can't follow the sponge's path along it.
- They allow any number of strokes, at any speed, and a stroke so short that it's a dab.
- They don't say how long planning takes, or that there's enough memory.
- They say what the system is asked to save, but not that the frames' names all differ or that the
  disk keeps them.

### Checked on every run

If one of these checks failed, the program would stop with exit code 101. No scene is known to do
that.

- Each stroke leaves some grout in the sponge, and a region that's owed its turn has a pixel to aim
  at. The proof that planning ends rests on these two, which are checked before anything is written.
- Any index or arithmetic that the compiler couldn't prove safe is checked as it's used.

### Only tested

- Scenes are read as described above, and the `answer` line changes nothing else in a scene. A
  picture of up to 36,000,000 pixels is accepted, and a teaser is only refused for the reasons
  given.
- Each shape is painted without cracks. A region or a teaser's spot holds just the pixels that its
  shape would tint, and a shape's color reaches no other pixel.
- Nothing shows through shapes that together cover a pixel, but a pixel with a real gap of a
  quarter keeps its usual blend.
- Every scene that's accepted gets a plan. Its strokes steer around what's protected wherever they
  can, and clear what's far from it first. The sponge follows each arc once, at any size of picture.
- The sponge only moves the grout that's under it, smears when it's loaded, and uncovers the picture
  gradually. It can't be seen while it's rinsed, or in the frame before a release.
- Thin regions around more telling ones don't make a round much more work for the hand.
- The time is shared out, and the points fall, as NOTES.md says. A release has a mark just if the
  sponge wiped something before it.
- The board's digits, bar and marks have the right sizes, places and colors, and any prize or answer
  fits and is centered. The tests read the text back from the pixels. The regions' names change
  nothing outside the picture.
- A run whose folder is moved, deleted or replaced at any moment finishes there or fails, and leaves
  other rounds alone.
- The files' names, the rest of what's printed and the exit codes are right. Random rounds are also
  judged from their files and printed times alone.
- Outlines with thousands of corners preview in seconds, and film in about the time of ellipses.
- The cat's and the lighthouse's rounds match their checksums, and the first round above prints what
  this page shows.

## For programmers

src/main.stet has the commands, and is the only module that touches files. A module's tests are
beside it, and src/commands has those that run whole commands. The scripts in test/ try the built
program, and slow/largest.sh tries the largest pictures. NOTES.md has the rules that must always
hold.
