#!/bin/sh
# Makes README.md's first round with the built program, $PROGRAM, and compares it with that page.
set -eu
project=$(dirname "$0")/..

# Prints README.md's indented lines, from the one that begins with $1 to the end of its block.
block() { sed -n "/^    $1/,/^\$/s/^    //p" "$project/README.md"; }

block '# The first line' | cmp "$project/examples/house.scene" -

mkdir examples tmp
cp "$project/examples/house.scene" examples
ln -s "$PROGRAM" tmp/main
block 'tmp\/main' | sh -e > printed
block 'frame-0000' | cmp printed -
[ -s tmp/house.ppm ]
[ -s tmp/house/points.csv ]
rm -r tmp
