#!/bin/sh
# Times the built program, $PROGRAM, on outlines with many corners. The limits are in seconds of CPU,
# so that a busy machine doesn't matter.
set -eu

# Takes a limit and the program's arguments.
within() {
  limit=$1
  shift
  (ulimit -t "$limit" && "$PROGRAM" "$@" > /dev/null) || {
    echo "$* failed, or took over $limit s"
    exit 1
  }
}

# Takes a column and a row of the 4K image, and the color that they should have.
check_pixel() {
  [ "$(od -An -tx1 -j $((17 + 3 * (3840 * $2 + $1))) -N 3 map.ppm | tr -d ' ')" = "$3" ]
}

# A green oval with a black edge, on sky blue.
for count in 1000 5000; do
  awk -v count=$count 'BEGIN {
    for (i = 0; i <= count; i++) {
      a = i * 6.283185 / count
      p = p sprintf(" %.0f %.0f", 1920 + 1500 * cos(a), 1080 + 850 * sin(a))
    }
    print "picture 3840 2160 skyblue\npolygon" p " green\nline 3" p " black"
    print "protect 1 land polygon" p
  }' > map.scene
  within 5 preview map.scene map.ppm
  check_pixel 1920 1080 008000
  check_pixel 3417 1080 008000
  check_pixel 3420 1080 000000
  check_pixel 1920 230 000000
  check_pixel 3422 1080 87ceeb
  check_pixel 500 300 87ceeb
done
