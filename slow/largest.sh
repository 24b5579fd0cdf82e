#!/bin/sh
# Films the largest pictures, each with a narrow margin, and shows the largest frame. It takes about
# seven minutes and 4 GB.
#
#     stet build && slow/largest.sh tmp/main
set -eu
program=$1
folder=$(mktemp -d)
trap 'rm -r "$folder"' EXIT

# Takes the picture's size, and the rectangle that's protected.
check_film() {
  printf 'picture %s red\nprotect 1 subject rect %s\n' "$1" "$2" > "$folder/scene"
  "$program" film "$folder/scene" "$folder/round" --seconds 2 --fps 1
  "$program" preview "$folder/scene" "$folder/clean.ppm"
  cmp "$folder/clean.ppm" "$folder/round/frame-0002.ppm"
  if cmp -s "$folder/round/frame-0000.ppm" "$folder/round/frame-0001.ppm"; then
    echo 'the margin had no turn'
    exit 1
  fi

  rm -r "$folder/round"
}

check_film '6000 6000' '300 300 5400 5400'
check_film '65535 549' '0 0 65535 490'

printf 'picture 6000 5250 red\nprotect 1 subject rect 300 300 5400 4650\nanswer red\n' > "$folder/scene"
"$program" show "$folder/scene" "$folder/round" --seconds 2 --fps 1 --hold 1
[ "$(wc -c < "$folder/round/frame-0002.ppm")" -eq 108000017 ]
cmp "$folder/round/frame-0002.ppm" "$folder/round/frame-0003.ppm"
rm -r "$folder/round"

# The largest teaser, which overlaps the subject. Its first 300 rows are all in the margin.
printf 'picture 6000 5250 red\nprotect 1 subject rect 300 300 5400 4650\n' > "$folder/scene"
echo 'teaser rect 0 0 6000 525' >> "$folder/scene"
"$program" show "$folder/scene" "$folder/round" --seconds 2 --fps 1 --hold 0
cmp -n $((3 * 6000 * 300)) "$folder/round/frame-0000.ppm" "$folder/round/frame-0002.ppm"
rm -r "$folder/round"

# A hold that takes the count past 9,999 gives every name a fifth digit.
echo 'picture 1 1 red' > "$folder/scene"
"$program" show "$folder/scene" "$folder/round" --seconds 1 --fps 1000 --hold 9
[ "$(ls "$folder/round" | grep -c '^frame-.....\.ppm$')" -eq 10001 ]
