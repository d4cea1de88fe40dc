#!/bin/sh
# Tests the output and exit codes of the built program, $PROGRAM. It runs in an empty folder.
set -eu

# Runs a command, saves what it prints in the files out and err, and checks its exit code.
expect_exit() {
  expected_code=$1
  shift
  code=0
  "$@" > out 2> err || code=$?
  if [ "$code" != "$expected_code" ]; then
    echo "$*: expected exit code $expected_code, but got $code: $(cat err)"
    exit 1
  fi
}

expect_text() {
  grep -qF -- "$2" "$1" || { echo "expected '$2' in $1, but got: $(tail "$1")"; exit 1; }
}

printf 'source s at=0 low=-1 high=1\nslit a at=3 low=-1 high=1\n' > in
echo 'stop b at=4 low=-2 high=2 margin=0' >> in
expect_exit 0 "$PROGRAM" in
expect_text out 'b     PASS     low edge has 1/3 to spare, high edge has 1/3 to spare'

echo 'stop c at=4 low=-2 high=1 margin=0' >> in
expect_exit 1 "$PROGRAM" < in
expect_text out 'c     FAIL     low edge has 1/3 to spare, high edge is 2/3 short'

expect_exit 1 "$PROGRAM" --mm < in
expect_text out 'c     FAIL     low edge has 0.000 to spare, high edge is 0.001 short'
mv out expected
for arguments in '--mm in' 'in --mm'; do
  expect_exit 1 "$PROGRAM" $arguments
  cmp out expected
done

expect_exit 2 "$PROGRAM" missing
expect_text err 'no such file or folder'

expect_exit 0 "$PROGRAM" --help
expect_text out 'screen NAME at=Z'
expect_text out '[slope_low=S slope_high=S]'
expect_text out '[outer_low=Y outer_high=Y margin=D]'
expect_text out '--mm'

# This leaves descriptor 4 as a pipe whose reader has gone, as it has after `| head`.
mkfifo pipe
exec 3<> pipe 4> pipe 3<&-

for argument in in --help; do
  expect_exit 3 sh -c '"$PROGRAM" "$1" >&4' sh "$argument"
  expect_text err 'the output is incomplete'
  if [ -w /dev/full ]; then
    expect_exit 3 sh -c '"$PROGRAM" "$1" > /dev/full' sh "$argument"
    expect_text err 'the output is incomplete'
  fi
done

# A flared horn is the worst case, since every edge stays a side of the polygon. The pinhole at its
# end then cuts off nearly all of the corners at once.
awk 'BEGIN {
  for (z = -50000; z <= 50000; z++) {
    reach = 1e11 + z * z
    printf "%s p%d at=%d low=-%.0f high=%.0f\n", z == -50000 ? "source" : "slit", z, z, reach, reach
  }
  print "slit pinhole at=50000 low=0 high=0"
  print "stop dump at=150000 low=-102500000000 high=102500000001 margin=0"
}' > horn
expect_exit 0 "$PROGRAM" horn
expect_text out 'dump  PASS     low edge has 0 to spare, high edge has 1 to spare'
[ "$(grep -c 'cuts both sides' out)" = 100001 ]

# The same horn has a fan that's wide enough to keep nearly all of its corners, and a body on every
# slit. The beam arrives at the first slit 100,000 um wider than it left the source, so that body
# just catches it.
with_bodies() {
  sed -e '/^source/s/$/ slope_low=-100000000000 slope_high=100000000000/' \
    -e "/^slit/s/\$/ outer_low=-102500100000 outer_high=$1 margin=0/" horn
}

with_bodies 102500100000 > caught
expect_exit 0 "$PROGRAM" caught
[ "$(grep -c PASS out)" = 100002 ]

expect_exit 0 "$PROGRAM" --mm caught
expect_text out 'low edge has 92500000.000 to spare, high edge has 92500000.001 to spare'
[ "$(grep -c PASS out)" = 100002 ]

with_bodies 102500099999 > spilled
expect_exit 1 "$PROGRAM" spilled
expect_text out 'p-49999  FAIL     low edge has 0 to spare, high edge is 1 short'
[ "$(grep -c 'FAIL     the beam may spill around p-49999$' out)" = 100001 ]
[ "$(grep -c '[0-9]  *the beam may spill around p-49999$' out)" = 100001 ]

# Only the first slit keeps its body.
sed '3,$s/ outer_low=.*//' caught > unchecked
expect_exit 0 "$PROGRAM" unchecked
[ "$(grep -c UNCHECKED out)" = 100000 ]
