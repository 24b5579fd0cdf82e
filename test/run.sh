#!/bin/sh
# Tries the built program, $PROGRAM, on the examples and at full size. It runs in an empty folder.
set -eu
examples=$(dirname "$0")/../examples

printf 'picture 2 1 blue\nrect 1 0 1 1 red\n' > flag.scene
printf 'P6\n2 1\n255\n\0\0\377\377\0\0' > expected.ppm
"$PROGRAM" preview flag.scene flag.ppm
cmp expected.ppm flag.ppm

"$PROGRAM" --help | grep -q usage

# Films a scene in 21 frames, and checks that they end on the clean picture, for no points.
check_film() {
  "$PROGRAM" film "$1" "$2" --seconds 10 --fps 2 > "$2.summary"
  "$PROGRAM" preview "$1" clean.ppm
  cmp clean.ppm "$2/frame-0020.ppm"
  [ "$(ls "$2" | wc -l)" -eq 22 ]
  [ "$(tail -n 1 "$2/points.csv")" = 10.000,20,0 ]
  grep -q '= 0 on the picture + 0 in the sponge' "$2.summary"
}

check_film "$examples/cat.scene" cat
check_film "$examples/lighthouse.scene" lighthouse

# Painting over the whole lantern changes no file before the frame that the host is told.
{ cat "$examples/lighthouse.scene"; echo 'circle 312 68 44 magenta'; } > repainted.scene
check_film repainted.scene repainted
release=$(sed -n 's/^lantern .* frame //p' lighthouse.summary)
[ "$release" -gt 10 ]
for frame in $(seq -f %04g 0 $((release - 1))); do
  cmp "lighthouse/frame-$frame.ppm" "repainted/frame-$frame.ppm"
done
if cmp -s lighthouse/frame-0020.ppm repainted/frame-0020.ppm; then
  echo 'the repainted lantern never showed'
  exit 1
fi

for size in '1920 1080' '65535 1' '1 65535'; do
  printf 'picture %s teal\ncircle 0 0 500 red\nprotect 1 sun circle 0 0 500\n' "$size" > large.scene
  check_film large.scene large
  rm -r large
done
