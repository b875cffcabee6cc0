#!/bin/sh
# Runs the built program, $PROGRAM, on a trailer with 2.2 million axles, whose wheels all earn the
# largest lockup credit. The sheet is about 500 MB, so it's piped and never saved.
set -eu
. "$(dirname "$0")/limits.inc"

write_limits 100 0 '{"credit":100}'

# Judges a trailer that's built for $1 kg, on axles that are built for $2 kg. Expects the exit code
# $3 and a line that matches $4.
expect_answer() {
  code=0
  awk -v trailer="$1" -v design="$2" 'BEGIN {
    wheel = "{\"drag_newtons\":0,\"runs\":[{\"systems\":[\"main\"]," \
      "\"readings\":[{\"bar\":1,\"newtons\":9}],\"lock\":{\"bar\":2,\"newtons\":39}}]}"
    axle = "{\"weight_kg\":4,\"design_kg\":" design ",\"left\":" wheel ",\"right\":" wheel "}"
    printf "{\"trailer\":{\"design_kg\":%s,\"axles\":[%s", trailer, axle
    for (count = 2; count <= 2200000; count++) printf ",%s", axle
    print "]}}"
  }' | "$PROGRAM" limits /dev/stdin > out 2>&1 || code=$?
  if [ "$code" != "$3" ] || ! grep -q "$4" out; then
    echo "expected exit code $3 and '$4', but got $code and this:"
    head -n 5 out
    exit 1
  fi
}

expect_answer 1 4294967295 2 "design_kg.*is more than twice its vehicle's design weight"
expect_answer 2199999 2 2 "trailer.design_kg.*is less than half"

# Now every figure is on its limit. It fails for having no backup or parking brake.
expect_answer 2200000 2 1 "^trailer main  *pass .* 171,600,000 N"
