#!/bin/sh
# Runs the built program, $PROGRAM, on large inputs of each kind.
set -eu

# Runs it with a limit on shapes, and checks that the file has between `least` and that many.
expect_shapes() {
  least=$1
  limit=$2
  shift 2
  "$PROGRAM" "$@" --shapes "$limit" -o out.svg 2> err || { cat err; exit 1; }
  drawn=$(grep -c '<use ' out.svg)
  if [ "$drawn" -lt "$least" ] || [ "$drawn" -gt "$limit" ]; then
    echo "$*: expected $least to $limit shapes, but got $drawn"
    exit 1
  fi
  grep -qx "$drawn shapes drawn" err
}

echo 'M50 200 C-20 160 10 60 50 0 C90 60 120 160 50 200 Z' > leaf
expect_shapes 490000 500000 leaf
expect_shapes 4500 5000 leaf --copies 200 --rounds 100

# Shrinking alone ends this one. It has 11 generations, and the collage's 4 shapes.
expect_shapes 88577 9223372036854775807 leaf --copies 3 \
  --fix 50,50,0,0.5 --fix 50,100,-30,0.5 --fix 50,100,30,0.5
grep -qx '88577 shapes drawn' err

expect_shapes 1190 1200 leaf --fix 9e12,-9e12,9e12,0.999999

# A plate has all of a large ornament, even one that's flung as far as a placement can go.
for fix in 50,60,0,0.6 9e12,-9e12,9e12,0.999999; do
  expect_shapes 490000 500000 leaf --fix "$fix" --rounds 100 --plate plate.svg
  sed -n '/<g id="washes"/,$p' out.svg > ornament
  sed -n '/<g id="washes"/,$p' plate.svg | sed 's/"#outline-[0-9]*"/"#outline"/' | cmp - ornament
  tail -n 1 err | grep -q '^plate .*104\.0'
done

expect_shapes 490000 500000 leaf --mirror --rounds 100

# Twins make many shapes of one size. Dividing the next size here would take 512,612 shapes.
expect_shapes 438692 500000 leaf --symmetric
grep -qx '438692 shapes drawn' err
expect_shapes 4500 5000 leaf --symmetric --copies 201 --rounds 100

# Each of 2,000 fixed copies needs a twin, and has numbers near the limit.
fixes=$(awk 'BEGIN { for (i = 0; i < 2000; i++) print "--fix=-9e12," i ",9000000000007,0.01" }')
expect_shapes 8002 9000 leaf --symmetric --copies 4000 $fixes
grep -qxF 'copy 4000: 9000000000100,1999,-9000000000007,0.01,m (fixed) (twin of 2000)' err

# A traced outline, with 20,000 points.
awk 'BEGIN {
  for (i = 0; i < 20000; i++) {
    angle = i * 6.2831853 / 20000
    radius = 100 + 20 * cos(5 * angle)
    print radius * sin(angle), radius * cos(angle)
  }
}' > traced
expect_shapes 1100 1200 traced --rounds 100

# A 7 MB SVG with many paths in deep groups is refused as quickly as it can be read.
awk 'BEGIN {
  print "<svg>"
  for (i = 0; i < 120000; i++) print "<g transform=\"translate(1)\">"
  for (i = 0; i < 120000; i++) print "<path d=\"M0 0H1V1\"/></g>"
  print "</svg>"
}' > deep.svg
timeout 20 "$PROGRAM" deep.svg 2>&1 | grep -q 'just one <path>'

# So is one whose definition has many uses, all deep inside a hidden group.
awk 'BEGIN {
  print "<svg><defs><path id=\"p\" d=\"M0 0H1V1\"/></defs><g display=\"none\">"
  for (i = 0; i < 120000; i++) print "<g style=\"fill-rule:evenodd\">"
  for (i = 0; i < 120000; i++) print "<use href=\"#p\"/></g>"
  print "</g></svg>"
}' > hidden.svg
timeout 20 "$PROGRAM" hidden.svg 2>&1 | grep -q 'is hidden'

# A path is found under many prefixes, stray end tags and addresses.
awk 'BEGIN {
  print "<s:svg xmlns:s=\"http://www.w3.org/2000/svg\" width=\"5cm\" height=\"50mm\""
  print "viewBox=\"0 0 1 1\" preserveAspectRatio=\"none\"><s:style>"
  for (i = 0; i < 120000; i++) print ".c" i "{background:url(a/*.png)}"
  print "</s:style>"
  for (i = 0; i < 120000; i++) print "<s:g xmlns:p" i "=\"urn:notes\"><p" i ":path/><br></p>"
  print "<s:path d=\"M0 0H1V1H0\"/></s:svg>"
}' > prefixed.svg
timeout 20 "$PROGRAM" prefixed.svg -n 1 --fix 0,0,0,0.5 -o out.svg 2>&1 | grep -q 'score 6400'
