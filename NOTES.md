# Notes

## Open questions about the spec
- Shapes that together cover a pixel let nothing through, and a shape changes no pixel that it
  doesn't tint. These clash where a shape covers just a corner of a pixel, too little to tint it,
  and others cover the rest. Rule 14 wins: that shape helps to close the seam, but none of its color
  gets into the pixel.
- Should the board's letters have their seams closed too, where two strokes join? They're left as
  they were, since any change there would change the files of every `show`.

## What must always hold
1. Nobody sees any pixel of a protected region before its release time, even under the sponge.
2. A more telling region is released later than a less telling one. In the frame before, at least
   half of each less telling region's own pixels have no grout on them. The margin, which is all the
   pixels in no region, counts as the least telling region if it's at least a tenth of the picture.
3. No grout appears or vanishes: each unit is on the picture, in the sponge or rinsed away.
4. The last frame is exactly the clean picture. In `show`, that's the picture's part of it.
5. Waiting never earns a guesser more points. A frame with no grout on the picture earns none, and
   any other earns at least 1. A release never costs points before the sponge has wiped anything.
6. Every stroke is a curve that a wrist could make, and the sponge is only rinsed out of frame.
7. While a guess earns any points, no pixel of a frame depends on the answer, its length, or whether
   there is one.
8. The board shows exactly the points that points.csv gives for that frame.
9. The picture's part of each frame of `show` is exactly `film`'s frame, and nothing outside it
   depends on the picture's colors or the regions' names.
10. A round with a teaser opens with it showing, at the full prize, apart from what rule 1 hides.
11. A round keeps its files and printed lines from one version to the next, except as a fix requires.
12. A run never changes another round's files.
13. A margin under a tenth of the picture never delays the first release or makes it cost points.
14. Nothing shows through shapes that together cover a pixel of the picture.

## Other rules
- The program works out the release times, from the ranks and the length of the round. There's no
  sound.
- Frame 0 is all grout, apart from any teaser. The round then has a stage for the margin, and one
  for each rank.
- A teaser may overlap a region, whose pixels keep their grout. It may move the releases, and a small
  prize keeps its marks. The owner has settled all three.
- A teaser's limit of a tenth counts all of its spot that's in the picture, protected or not.
- A teaser's spot has a sharp edge, and the grout along it catches the light as at any wiped place.
- The spot counts toward the margin's bare half, so the margin's stage may have nothing to wipe.
  The strokes are planned with the spot bare, so a teaser can move the release times.
- A spot that's all protected is reported after any mistake within a line.
- The margin has no name, printed line or release. Under a tenth of the picture, it has no turn
  either, and after the first release it's wiped as any other grout is.
- Regions of one rank are released together. A pixel in several regions waits for the most telling.
- A shape is solid wherever it crosses or touches itself. Its edges are smoothed, and a slit in it
  that's under a quarter of a pixel wide may be painted over. A shape that's thinner than a pixel
  can look as much as a pixel thick.
- In a pixel that shapes only cover together, the lowest that shows is taken to run on under the
  others. One that's painted over there adds no color.
- A region holds every pixel that its shape would tint. One that holds none is a mistake in the scene.
- A region with no own pixels is reported only if the scene has no other mistake. Of several, it's
  the first in the file.
- Within a stage, grout counts as less revealing the further it is from what's still protected. The
  colors underneath never affect the strokes.
- Grout within 1.5 sponge radii of a protected region may stay until that region's release, apart
  from what rule 2 needs wiped.
- The sponge is only pressed on a protected region to uncover a less telling one that it can't wipe
  half of from outside, and then with its center on that one. From outside, it keeps about a pixel
  clear, hangs over the frame by up to 0.6 radii, and wipes as far as 0.97 radii from its center.
- Strokes leave a soft edge, but those that only serve rule 2 are firm, and leave a sharp one.
- The sponge's radius is 1/14 of the square root of the picture's area, and at least 3 pixels.
- A wrist's stroke is an arc around a pivot 2.5 to 12 sponge radii away. It turns by at most 120
  degrees, and is at most 11 radii long. It may be just a dab where the sponge is hemmed in.
- Half of the round's time is shared among the stages by their work, and half evenly. The hand goes
  as fast as that takes, so a very short round looks hurried. A round needs a frame for each stage.
- Half of the points drain away with time, and half are lost in equal parts at the releases that
  count. With none that count, they all go with time. They change each second and at those releases.
- A release counts unless the sponge has wiped nothing by the frame before it, which can only be so
  for the first. That one still has its stage, its time and its printed line.
- The points fall as if they had the whole round, but points.csv ends with 0 at the first frame that
  has no grout, even if the sponge is still in view.
- Once the whole picture is clean it stays so: even a loaded sponge leaves no smear on it.
- points.csv names no region. It's written last, so a folder without it holds an unfinished film.
- A run never replaces a file in its folder. If one turns up under a name that it needs, it exits
  with 3. It doesn't notice if frames that it has saved are taken away.
- The same scene and options give the same files.
- A picture's sides are 1 to 65,535 pixels, and it has at most 36,000,000 in all. Coordinates are
  within a million of 0, lengths are at least 0.001, and colors are solid. A comment takes a whole
  line.
- A frame of `show` is as wide as the picture, rounded up to even, and at least 320. The board is an
  eighth of that high, rounded up, and one row more if that makes the frame's height even. The
  picture is at the top, centered, with any odd column on its right, on the board's background.
- A frame that's too large is refused after the scene's mistakes and before the round is planned.
  The message gives each limit that it's over.
- The digits are at least half the board's height, and the same size for any prize. A zero has a
  slash. An answer stays on one line, and is as tall as the digits unless it has to shrink to fit.
- The bar's marks are the releases that count. Marks that are very close together merge.
- The digits are red from three seconds before a marked release until the frame before it.
- The bar spans the whole round without the hold, so it isn't yet full when the answer replaces it.
  The answer comes with the first frame that has no grout, even if the sponge is still in view.
- Every frame's name has as many digits as the last one's, counting the hold, and at least four.
