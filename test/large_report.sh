#!/bin/sh
# Runs the built program, $PROGRAM, on sheets far larger than any real one, with the largest numbers
# that a sheet can hold.
set -eu
. "$(dirname "$0")/limits.inc"

write_limits 100 65 '{"credit":100}'

# Writes a sheet with $1 axles and $2 readings a wheel. Each axle is built for $3 kg and weighs
# $4 kg. Each wheel gives $5 N, but the last right one gives nothing.
write_sheet() {
  awk -v axles="$1" -v steps="$2" -v design="$3" -v weight="$4" -v force="$5" '
    function wheel(newtons,  step) {
      printf "{\"drag_newtons\":0,\"runs\":[{\"systems\":[\"main\",\"backup\",\"parking\"],"
      printf "\"readings\":["
      for (step = 1; step <= steps; step++)
        printf "%s{\"bar\":%d,\"newtons\":%s}", (step > 1 ? "," : ""), step, newtons
      printf "]}]}"
    }
    BEGIN {
      printf "{\"truck\":{\"design_kg\":4294967295,\"axles\":["
      for (axle = 1; axle <= axles; axle++) {
        printf "%s{\"weight_kg\":%s,\"design_kg\":%s,\"left\":",
          (axle > 1 ? "," : ""), weight, design
        wheel(force)
        printf ",\"right\":"
        wheel(axle == axles ? "0" : force)
        printf "}"
      }
      print "]}}"
    }' > sheet
}

# Expects a fail that names this wheel first.
expect_fail() {
  code=0
  "$PROGRAM" limits sheet > out || code=$?
  first=$(sed -n '/^Wheels that need/{n;p;}' out)
  if [ "$code" != 1 ] || [ "$first" != "$1" ]; then
    echo "expected exit code 1 and '$1', but got $code and '$first'"
    exit 1
  fi
}

# The axles can be built for twice the truck's weight in all, so these figures are on their limits.
write_sheet 50000 2 171798 343596 3370676
expect_fail "truck axle 50000 right"

write_sheet 1 200000 4294967295 4294967295 4294967295
expect_fail "truck axle 1 right"

# Both wheels now give nothing until they lock, and only the estimate shows that the right one lags.
lock() { echo "],\"lock\":{\"bar\":$1,\"newtons\":4294967295}}]}"; }
sed -e 's/"newtons":4294967295/"newtons":0/g' \
  -e "s/]}]},\"right\"/$(lock 200001),\"right\"/" \
  -e "s/]}]}}]}}\$/$(lock 200002)}]}}/" sheet > locked
mv locked sheet
expect_fail "truck axle 1 right"
grep -q "main brake is an estimated 50.0% out of balance at 200001.00 bar" out
