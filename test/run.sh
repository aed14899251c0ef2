#!/bin/sh
# Runs the built program, $PROGRAM, on a real disk. It starts in an empty folder.
set -eu

# Runs the program, saves what it prints in the files out and err, and checks its exit code.
expect_exit() {
  expected_code=$1
  shift
  code=0
  "$PROGRAM" "$@" > out 2> err || code=$?
  if [ "$code" != "$expected_code" ]; then
    echo "$*: expected exit code $expected_code, but got $code: $(cat err)"
    exit 1
  fi
}

expect_text() {
  grep -qF -- "$2" "$1" || { echo "expected '$2' in $1, but got: $(cat "$1")"; exit 1; }
}

# Writes a JPEG that holds nothing but this Exif time.
picture() {
  printf '\377\330\377\341\0\66Exif\0\0II*\0\10\0\0\0\1\0\62\1\2\0\24\0\0\0\32\0\0\0\0\0\0\0%s\0\377\331' \
    "$2" > "$1"
}

card=cards/creek/march
mkdir -p $card
picture $card/IMG_9999.JPG '2000:01:01 00:00:00'
picture $card/IMG_0001.JPG '2000:01:03 00:00:07'
printf 'camera,card,picture,time\ncreek,march,9999,2026-03-01 10:00\n' > log.csv

expect_exit 0 cards log.csv --out tables
expect_text out 'creek: 2 pictures in 1 stretch, 2 corrected, 2 nights worked'
expect_text tables/pictures.csv 'IMG_0001.JPG,1,2000-01-03 00:00:07,1,anchored,2026-03-03 10:00:07'

# A second run replaces the tables, and the log may come from a pipe.
cat log.csv | expect_exit 0 cards /dev/stdin --out tables --dusk 09:00
expect_text out '1 night worked'

# A pipe mustn't hang the walk, a link mustn't lead it away, and a name needn't be UTF-8.
mkfifo $card/IMG_0002.JPG
ln -s ../../../log.csv $card/IMG_0003.JPG
ln -s .. $card/loop
picture "$card/$(printf 'caf\351')_0004.JPG" '2000:01:04 00:00:00'
expect_exit 1 cards log.csv --out odd
expect_text out '3 pictures in 1 stretch, 3 corrected'
for name in IMG_0002.JPG IMG_0003.JPG loop; do
  expect_text odd/problems.csv "not_followed,creek/march/$name"
done

# Cards whose names differ only in bytes that aren't UTF-8 are still two, and no input is changed.
first=more/creek/$(printf 'caf\350')
second=more/creek/$(printf 'caf\351')
mkdir -p "$first" "$second"
picture "$first/IMG_0001.JPG" '2000:01:01 00:00:00'
picture "$second/IMG_0002.JPG" '2000:01:02 00:00:00'
inputs() { ls -lR --time-style=full-iso more log.csv; cksum more/creek/*/* log.csv; }
inputs > before
expect_exit 1 more log.csv --out apart
expect_text out '2 pictures in 2 stretches'
inputs | cmp - before

expect_exit 0 --help
expect_text out usage
