#!/bin/sh
# Tests the output and exit codes of the built program, $PROGRAM. It runs in an empty folder.
set -eu

# Runs a command, saves what it prints in the files out and err, and checks its exit code.
expect_exit() {
  expected_code=$1
  shift
  code=0
  "$@" > out 2> err || code=$?
  if [ "$code" != "$expected_code" ]; then
    echo "$*: expected exit code $expected_code, but got $code: $(cat err)"
    exit 1
  fi
}

expect_text() {
  grep -qF -- "$2" "$1" || { echo "expected '$2' in $1, but got: $(cat "$1")"; exit 1; }
}

echo 'M50 200 C-20 160 10 60 50 0 C90 60 120 160 50 200 Z' > leaf

expect_exit 0 "$PROGRAM" leaf --fix 50,60,0,0.6 -o leaf.svg
expect_text err 'copy 1: 50,60,0,0.6 (fixed)'
expect_text leaf.svg '<g id="collage"'
expect_text leaf.svg '<g id="ornament"'

# With the default effort, the score is at least 80% of a perfect one.
awk '/^score/ { good = $2 + 0 >= 0.8 * $5 } END { exit !good }' err || { cat err; exit 1; }

# The climbs run on several threads, and still give the same picture each time.
expect_exit 0 "$PROGRAM" leaf --fix 50,60,0,0.6
cmp out leaf.svg

# The defaults are those that the README gives.
expect_exit 0 "$PROGRAM" leaf -o default.svg
expect_exit 0 "$PROGRAM" leaf --copies 5 --shapes 1200 --max-scale 0.7 --rounds 1500 --seed 1
cmp out default.svg

# An old command still gives its old picture and report, byte for byte.
expect_checksum() {
  expected_sum=$1
  shift
  expect_exit 0 "$PROGRAM" "$@"
  cat out err | cksum > sum
  expect_text sum "$expected_sum"
}

expect_checksum '58893413 139387' leaf
expect_checksum '110002471 135313' leaf -n 4 --fix 48,71,4,0.7 --fix 52,71,-4,0.7 --seed 3 --rounds 50

# The README's pictures are what its commands give.
project=$(dirname "$0")/..
expect_exit 0 "$PROGRAM" "$project/outlines/fern.txt" -n 3 --fix 49.7,86,2,0.87 --mirror --shapes 400
cmp out "$project/pictures/fern.svg"
expect_exit 0 "$PROGRAM" "$project/outlines/maple.txt" -n 6 --symmetric --shapes 400
cmp out "$project/pictures/maple.svg"

# The sample maple has a good symmetric fit, and not just by the luck of one seed.
for seed in 1 2 3; do
  expect_exit 0 "$PROGRAM" "$project/outlines/maple.txt" --symmetric -n 6 --seed "$seed"
  awk '/^score/ { good = $2 + 0 >= 7000 } END { exit !good }' err || { cat err; exit 1; }
done

expect_exit 2 "$PROGRAM" missing
expect_text err 'no such file or folder'

cp leaf original
ln -s leaf link
ln leaf hard_link
for name in link hard_link "$PWD/leaf"; do
  expect_exit 2 "$PROGRAM" leaf -o "$name"
  expect_text err 'would overwrite the outline'
  expect_exit 2 "$PROGRAM" "$name" -o leaf
  expect_text err 'would overwrite the outline'
done
cmp leaf original

# Nor is the picture printed onto the outline's end, or over its start.
for name in leaf link hard_link; do
  for redirect in '>>' '1<>'; do
    expect_exit 2 sh -c "\"\$0\" leaf $redirect $name" "$PROGRAM"
    expect_text err 'printing would overwrite the outline'
  done
done
cmp leaf original

# Any other file may be added to, and a pipe isn't a file at all.
"$PROGRAM" leaf 2> err >> appended.svg
cmp appended.svg default.svg
cat leaf | "$PROGRAM" /dev/stdin 2> err | cmp - default.svg

# A plate leaves the picture as it was, and its line ends the report.
expect_exit 0 "$PROGRAM" leaf --plate plate.svg
cmp out default.svg
tail -n 1 err | grep -qx 'plate [0-9]*\.[0-9]x104\.0 mm'
expect_text plate.svg 'height="104mm"'

# Checks that a command wrote its picture to a file, and then refused the plate with this message.
expect_no_plate() {
  picture=$1
  message=$2
  shift 2
  expect_exit 1 "$@"
  expect_text err "couldn't save the plate: $message"
  cmp "$picture" default.svg
  rm "$picture"
}

for name in leaf link hard_link "$PWD/leaf"; do
  expect_no_plate out '--plate would overwrite the outline' "$PROGRAM" leaf --plate "$name"
done
expect_no_plate out '--plate would overwrite the outline' "$PROGRAM" /dev/stdin --plate leaf < leaf
cmp leaf original

# The picture is kept however it's named, even by a link that leads nowhere until it's saved.
ln -s new.svg early_link
replaces='--plate would replace the picture'
expect_no_plate new.svg "$replaces" "$PROGRAM" leaf -o new.svg --plate early_link
expect_no_plate new.svg "$replaces" "$PROGRAM" leaf -o early_link --plate new.svg
expect_no_plate out "$replaces" "$PROGRAM" leaf --plate out
expect_no_plate out "$replaces" "$PROGRAM" leaf --plate /dev/stdout
expect_no_plate out "$replaces" "$PROGRAM" leaf -o /dev/stdout --plate out

mkdir folder
expect_no_plate out '"folder"' "$PROGRAM" leaf --plate folder
expect_no_plate out '"missing/p.svg"' "$PROGRAM" leaf --plate missing/p.svg

# No plate is saved if the picture can't be printed, even a small one that would fit in a buffer.
expect_exit 1 sh -c '"$0" leaf --shapes 7 --plate lost.svg > /dev/full' "$PROGRAM"
expect_text err "couldn't write the picture"
"$PROGRAM" leaf --shapes 50000 --plate lost.svg | true
test ! -e lost.svg

expect_exit 0 "$PROGRAM" --help
expect_text out usage
expect_text out '--plate PATH'
