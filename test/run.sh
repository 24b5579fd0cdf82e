#!/bin/sh
# Tries the built program, $PROGRAM, in an empty folder.
set -eu

printf 'picture 2 1 blue\nrect 1 0 1 1 red\n' > flag.scene
printf 'P6\n2 1\n255\n\0\0\377\377\0\0' > expected.ppm
"$PROGRAM" preview flag.scene flag.ppm
cmp expected.ppm flag.ppm

"$PROGRAM" --help | grep -q usage
