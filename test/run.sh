#!/bin/sh
# Tries the built program, $PROGRAM, on the examples and at full size. It runs in an empty folder.
set -eu
examples=$(dirname "$0")/../examples

printf 'picture 2 1 blue\nrect 1 0 1 1 red\n' > flag.scene
printf 'P6\n2 1\n255\n\0\0\377\377\0\0' > expected.ppm
"$PROGRAM" preview flag.scene flag.ppm
cmp expected.ppm flag.ppm

"$PROGRAM" --help | grep -q usage

# Films a scene in 21 frames, and checks that they end on the clean picture, for no points.
check_film() {
  "$PROGRAM" film "$1" "$2" --seconds 10 --fps 2 > "$2.summary"
  "$PROGRAM" preview "$1" clean.ppm
  cmp clean.ppm "$2/frame-0020.ppm"
  [ "$(ls "$2" | wc -l)" -eq 22 ]
  [ "$(tail -n 1 "$2/points.csv")" = 10.000,20,0 ]
  grep -q '= 0 on the picture + 0 in the sponge' "$2.summary"
}

check_film "$examples/cat.scene" cat
check_film "$examples/lighthouse.scene" lighthouse

# Each example's show has the film's points, and ends on its answer.
for name in cat lighthouse; do
  "$PROGRAM" show "$examples/$name.scene" "$name-show" --seconds 10 --fps 2 > "$name-show.summary"
  grep -qx 'the answer is hidden until 10.000 s, frame 20' "$name-show.summary"
  cmp "$name/points.csv" "$name-show/points.csv"
  cmp "$name-show/frame-0020.ppm" "$name-show/frame-0026.ppm"
  [ "$(ls "$name-show" | wc -l)" -eq 28 ]
done

# These sums cover every file and printed line of the examples, so any change to a round shows here.
check_sum() { [ "$(cat "$1.summary" "$1"/* | cksum)" = "$2" ]; }

check_sum cat '511528049 10080826'
check_sum cat-show '4032366364 14580974'
check_sum lighthouse '3445470402 10887209'
check_sum lighthouse-show '736627023 16330557'

# Painting over the whole lantern changes no file before the frame that the host is told.
{ cat "$examples/lighthouse.scene"; echo 'circle 312 68 44 magenta'; } > repainted.scene
check_film repainted.scene repainted
release=$(sed -n 's/^lantern .* frame //p' lighthouse.summary)
[ "$release" -gt 10 ]
for frame in $(seq -f %04g 0 $((release - 1))); do
  cmp "lighthouse/frame-$frame.ppm" "repainted/frame-$frame.ppm"
done
if cmp -s lighthouse/frame-0020.ppm repainted/frame-0020.ppm; then
  echo 'the repainted lantern never showed'
  exit 1
fi

# Regions that are close beside more telling ones, in the shortest rounds that they allow.
cat > face.scene <<END
picture 320 240 skyblue
circle 160 120 70 wheat
circle 135 105 8 black
circle 185 105 8 black
circle 160 125 6 red
line 4 135 150 160 158 185 150 brown
protect 1 eyes rect 120 95 80 20
protect 2 nose circle 160 125 8
protect 3 mouth rect 130 145 60 16
END
"$PROGRAM" film face.scene face --seconds 4 --fps 1 > face.summary
cmp face.summary - <<END
frame-0000.ppm to frame-0004.ppm, at 1 a second
mouth (rank 3) is hidden until 2.000 s, frame 2
nose (rank 2) is hidden until 3.000 s, frame 3
eyes (rank 1) is hidden until 4.000 s, frame 4
grout: 14197331 units spread = 0 on the picture + 0 in the sponge + 14197331 rinsed away
END

# An answer changes nothing in a film.
{ cat face.scene; echo 'answer a face'; } > answered.scene
"$PROGRAM" film answered.scene answered --seconds 4 --fps 1 | cmp face.summary -
diff -r face answered

# A teaser changes frame 0, but not the totals or the last frame.
{ cat "$examples/lighthouse.scene"; echo 'teaser circle 70 62 45'; } > teased.scene
check_film teased.scene teased
[ "$(tail -n 1 teased.summary)" = "$(tail -n 1 lighthouse.summary)" ]
if cmp -s lighthouse/frame-0000.ppm teased/frame-0000.ppm; then
  echo 'the teaser never showed'
  exit 1
fi

cat > gap.scene <<END
picture 320 240 white
rect 156 100 8 40 red
protect 1 left rect 100 80 56 80
protect 1 right rect 164 80 56 80
protect 2 gap rect 156 100 8 40
END
"$PROGRAM" film gap.scene gap --seconds 1 --fps 3 > gap.summary
cmp gap.summary - <<END
frame-0000.ppm to frame-0003.ppm, at 3 a second
gap (rank 2) is hidden until 0.666 s, frame 2
left (rank 1) is hidden until 1.000 s, frame 3
right (rank 1) is hidden until 1.000 s, frame 3
grout: 14197331 units spread = 0 on the picture + 0 in the sponge + 14197331 rinsed away
END

for size in '1920 1080' '65535 1' '1 65535'; do
  printf 'picture %s teal\ncircle 0 0 500 red\nprotect 1 sun circle 0 0 500\n' "$size" > large.scene
  echo 'protect 2 halo circle 0 0 510' >> large.scene
  check_film large.scene large
  rm -r large
done

# The widest and the tallest frames of a show.
for size in '16964 1' '1 65494'; do
  printf 'picture %s teal\nanswer The Hanging Gardens of Babylon\n' "$size" > large.scene
  "$PROGRAM" show large.scene large --seconds 1 --fps 1 --hold 0 --points 1000000000 > show.summary
  grep -Eq ' (16964 by 2122|320 by 65534), ' show.summary
  rm -r large
done

# The largest picture, with the largest teaser. slow/largest.sh films it.
printf 'picture 6000 6000 red\nteaser rect 0 0 6000 600\n' > largest.scene
"$PROGRAM" preview largest.scene largest.ppm
[ "$(wc -c < largest.ppm)" -eq 108000017 ]
rm largest.ppm
