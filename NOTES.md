# Notes

README.md says what the program does, and defines the words that are used here.

## What must always hold
1. Nobody sees any pixel of a protected region before its release time, even under the sponge.
2. A more telling region is released later than a less telling one. In the frame before, at least
   half of each less telling region's own pixels have no grout on them.
3. A margin of at least a tenth of the picture has its turn as the least telling region. A smaller
   one never delays the first release: nothing is wiped before that, and it comes in frame 2.
4. No grout appears or vanishes: each unit is on the picture, in the sponge or rinsed away.
5. The last frame is exactly the clean picture. In `show`, that's the picture's part of it.
6. Waiting never earns a guesser more points. A frame with no grout on the picture earns none, and
   any other earns at least 1.
7. A release is free if the sponge has wiped nothing before it, and then costs no points.
8. Every stroke is a curve that a wrist could make, and the sponge is only rinsed out of frame.
9. While a guess earns any points, no pixel of a frame depends on the answer, its length, or whether
   there is one.
10. The board shows exactly the points that points.csv gives for that frame.
11. The picture's part of each frame of `show` is exactly `film`'s frame, and nothing outside it
    depends on the picture's colors or the regions' names.
12. A round with a teaser opens with it showing, at the full prize, apart from what rule 1 hides.
13. A run never changes another round's files.
14. Nothing shows through shapes that together cover a pixel of the picture.

## Other rules

### Scenes
- A picture's sides are 1 to 65,535 pixels. Coordinates are within a million of 0, lengths are at
  least 0.001, and colors are solid. A comment takes a whole line.
- A region holds every pixel that its shape would tint.
- A teaser's limit of a tenth counts all of its spot that's in the picture, protected or not.
- A mistake within a line is reported first, then a teaser's spot that's all protected, and then the
  first region in the file that has no own pixels. A frame that's too large is refused after all of
  those, and before the round is planned. That message gives each limit that it's over.

### Painting
- A shape is solid wherever it crosses or touches itself. Its edges are smoothed, and a slit in it
  that's under a quarter of a pixel wide may be painted over. A shape that's thinner than a pixel
  can look as much as a pixel thick.
- In a pixel that shapes only cover together, the lowest that shows is taken to run on under the
  others. One that's painted over there adds no color. One that covers just a corner, too little to
  tint the pixel, helps to close the seam and adds no color either.

### Wiping
- Frame 0 is all grout, apart from any teaser. The round then has a stage for the margin, and one
  for each rank. It needs a frame for each stage, even one that has nothing to wipe.
- The margin has no name, printed line or release. Whatever its own stage leaves of it is wiped as
  any other grout is.
- A teaser's spot counts toward the margin's bare half, so the margin's stage may have nothing to
  wipe. The spot has a sharp edge, and the grout along it catches the light as at any wiped place.
- Within a stage, grout counts as less revealing the further it is from what's still protected.
- Grout within 1.5 sponge radii of a protected region may stay until that region's release, apart
  from what rules 2 and 3 need wiped.
- The sponge is only pressed on a protected region to uncover a less telling one that it can't wipe
  half of from outside, and then with its center on that one. From outside, it keeps about a pixel
  clear, hangs over the frame by up to 0.6 radii, and wipes as far as 0.97 radii from its center.
- Strokes leave a soft edge, but those that only serve rules 2 and 3 are firm, and leave a sharp
  one.
- The sponge's radius is 1/14 of the square root of the picture's area, and at least 3 pixels.
- A wrist's stroke is an arc around a pivot 2.5 to 12 sponge radii away. It turns by at most 120
  degrees, and is at most 11 radii long. It may be just a dab where the sponge is hemmed in.
- Once the whole picture is clean it stays so: even a loaded sponge leaves no smear on it.

### Time and points
- Half of the round's time is shared among the stages by their work, and half evenly. The hand goes
  as fast as that takes, so a very short round looks hurried.
- Half of the points drain away with time, and half are lost in equal parts at the marks. With no
  marks, they all go with time. They change each second and at the marks.
- The points fall as if they had the whole round, but they end at the first frame that has no grout,
  even if the sponge is still in view.

### The board
- The picture is at the top of the frame, centered, with any odd column on its right, on the board's
  background.
- The digits are at least half the board's height, and the same size for any prize. A zero has a
  slash. An answer stays on one line, and is as tall as the digits unless it has to shrink to fit.
- The letters and digits keep their joins: no seam is closed where two of their strokes meet.
- The bar spans the whole round without the hold, so it isn't yet full when the answer replaces it.
  Marks that are very close together merge.

### Files
- Every frame's name has as many digits as the last one's, counting the hold, and at least four.
- points.csv names no region. It's written last, so a folder without it holds an unfinished film.
- A run never replaces a file in its folder. If one turns up under a name that it needs, it exits
  with 3. It doesn't notice if frames that it has saved are taken away.
- The same scene and options give the same files.
