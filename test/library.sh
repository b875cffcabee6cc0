#!/bin/sh
# Adds the library to a project of its own, as a user would, and judges the example there.
set -eu

library=$(cd "$(dirname "$0")/.." && pwd)
stet new user tool empty > /dev/null
cd user
stet add "$library" workshop/brakes
cp "$library/examples/light-trailer.json" "$library/examples/limits.json" src/

cat > src/main.stet <<'END'
import workshop/brakes { Limits, Sheet }

const sheet_json: [u8] = embed "light-trailer.json"
const limits_json: [u8] = embed "limits.json"

fn main() {
  report = brakes.judge(Sheet.read(sheet_json), Limits.read(limits_json))
  first: brakes.WheelId = report.attention[0].wheel
  Console.print("{report.verdict.name} {first.vehicle.name} {first.axle} {first.side.name}")
}
END

printed=$(stet run src/main.stet)
if [ "$printed" != "retest trailer 1 left" ]; then
  echo "expected 'retest trailer 1 left', but got '$printed'"
  exit 1
fi
