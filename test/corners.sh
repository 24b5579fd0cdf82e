#!/bin/sh
# Times the built program, $PROGRAM, on outlines with many corners. The limits are in seconds of CPU,
# so that a busy machine doesn't matter.
set -eu

# Takes a limit and the program's arguments.
within() {
  limit=$1
  shift
  (ulimit -t "$limit" && "$PROGRAM" "$@" > /dev/null) || {
    echo "$* failed, or took over $limit s"
    exit 1
  }
}

# Takes a column and a row of the 4K image, and the color that they should have.
check_pixel() {
  [ "$(od -An -tx1 -j $((17 + 3 * (3840 * $2 + $1))) -N 3 map.ppm | tr -d ' ')" = "$3" ]
}

# A green oval with a black edge, on sky blue.
for count in 1000 5000; do
  awk -v count=$count 'BEGIN {
    for (i = 0; i <= count; i++) {
      a = i * 6.283185 / count
      p = p sprintf(" %.0f %.0f", 1920 + 1500 * cos(a), 1080 + 850 * sin(a))
    }
    print "picture 3840 2160 skyblue\npolygon" p " green\nline 3" p " black"
    print "protect 1 land polygon" p
  }' > map.scene
  within 5 preview map.scene map.ppm
  check_pixel 1920 1080 008000
  check_pixel 3417 1080 008000
  check_pixel 3420 1080 000000
  check_pixel 1920 230 000000
  check_pixel 3422 1080 87ceeb
  check_pixel 500 300 87ceeb
done

# Prints a scene that uses an outline of 5,000 corners in every way that a shape can be used. Takes
# the kind of outline, and how many times smaller than 4K the picture is.
scene() {
  awk -v kind="$1" -v shrink="$2" '
    function noise() { seed = (seed * 75 + 74) % 65537; return seed / 65537 }
    function outline(left, top, across, down,    p, i, a, r, x, y) {
      if (kind == "ellipse") {
        return "ellipse " left / shrink " " top / shrink " " across / shrink " " down / shrink
      }
      for (i = 0; i < 5000; i++) {
        a = i * 6.283185 / 5000
        r = 1
        if (kind == "jagged") r = 1 - 0.2 * noise()
        if (kind == "spiky" && i % 2) r = 0.05
        if (kind == "spiral") { a *= 80; r = i / 5000 }
        x = r * cos(a)
        y = r * sin(a)
        if (kind == "comb") { x = i / 2500 - 1; y = 2 * (i % 2) - 1 }
        if (kind == "outsized" && i % 50 == 0) { x *= 600; y *= 600 }
        p = p sprintf(" %.1f %.1f", (left + across * x) / shrink, (top + down * y) / shrink)
      }
      return "polygon" p
    }
    BEGIN {
      land = outline(1920, 1080, 1500, 850)
      edge = land
      sub(/polygon/, "line 3", edge)
      print "picture", 3840 / shrink, 2160 / shrink, "skyblue"
      print land " green\n" edge " black\nprotect 1 land " land
      print "teaser " outline(200, 200, 150, 150)
    }' > "$1.scene"
}

scene ellipse 4
film_limit=$(
  ("$PROGRAM" film ellipse.scene ellipse --seconds 2 --fps 1 > /dev/null && times) |
    awk -F '[ms]' 'NR == 2 { print int(2 * (60 * $1 + $2)) + 3 }'
)

# Any of them previews in seconds, and films in about the ellipses' time.
for kind in smooth jagged spiky spiral comb outsized; do
  scene $kind 1
  within 15 preview $kind.scene map.ppm
  scene $kind 4
  within "$film_limit" film $kind.scene $kind --seconds 2 --fps 1
done
