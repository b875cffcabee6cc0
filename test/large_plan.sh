#!/bin/sh
# Runs the built program, $PROGRAM, for the load plans of the heaviest trailer with 1 axle and with
# 50,000. Either would take billions of steps if the kilograms were counted out.
set -eu
. "$(dirname "$0")/limits.inc"

# Plans for $1 axles, which each weigh 1 kg and are built for $2 kg. Each wheel locks at 9 N, in
# all three systems. So the advised 42,133,629,164 N takes 2,340,757,176 kg.
plan() {
  code=0
  awk -v axles="$1" -v design="$2" 'BEGIN {
    wheel = "{\"drag_newtons\":0,\"runs\":[{\"systems\":[\"main\",\"backup\",\"parking\"]," \
      "\"readings\":[{\"bar\":1,\"newtons\":1}],\"lock\":{\"bar\":2,\"newtons\":9}}]}"
    axle = "{\"weight_kg\":1,\"design_kg\":" design ",\"left\":" wheel ",\"right\":" wheel "}"
    printf "{\"trailer\":{\"design_kg\":4294967295,\"axles\":[%s", axle
    for (count = 2; count <= axles; count++) printf ",%s", axle
    print "]}}"
  }' | "$PROGRAM" limits /dev/stdin --plan > out || code=$?
  if [ "$code" != 3 ]; then
    echo "expected exit code 3, but got $code"
    exit 1
  fi
}

expect_line() {
  if ! grep -qxF "$1" out; then
    echo "expected '$1' in a plan that ends with this:"
    tail -n 5 out
    exit 1
  fi
}

write_limits 90 0 '{}'
plan 1 4294967295
expect_line "trailer axle 1: load to 2,340,757,176 kg (add 2,340,757,175 kg)"
expect_line "trailer main: forecast pass, 42,133,629,168 N of 37,920,266,248 N"

# That's 46,815 kg for each axle, and one more for the first 7,176. They're built for the most that
# so many can be.
plan 50000 171798
expect_line "trailer axle 7176: load to 46,816 kg (add 46,815 kg)"
expect_line "trailer axle 7177: load to 46,815 kg (add 46,814 kg)"
expect_line "trailer: add 2,340,707,176 kg in all"
expect_line "trailer parking: forecast pass, 42,133,629,168 N of 37,920,266,248 N"

# In blocks of 100,000 kg, the trailer has room to round up only the first 36,743 axles.
write_limits 90 0 '{}' 100000
plan 50000 171798
expect_line "trailer axle 36743: load to 100,001 kg (add 100,000 kg)"
expect_line "trailer axle 36744: load to 46,815 kg (add 46,814 kg). \
The last 46,814 kg is part of a block, as a whole one would overload"
