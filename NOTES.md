# Notes

## Open questions about the spec
- **Who sets a release time?** The spec has the host rank the regions, and no more. So the program
  works the times out from the ranks and the length of the round, and tells the host.
- **Which way do ranks run?** Rank 1 is taken to be the most telling, so it's uncovered last.
- **Is there any sound?** The spec's last line names WAV, but nothing in it makes a sound, so none is
  written.

## What must always hold
1. Nobody sees any pixel of a protected region before its release time.
2. A more telling region is released later than a less telling one.
3. No grout appears or vanishes: each unit is on the picture, in the sponge or rinsed away.
4. The last frame is exactly the clean picture.
5. Waiting never earns a guesser more points, and the clean picture earns none.
6. Every stroke is a curve that a wrist could make, and the sponge is only rinsed out of frame.
