#!/bin/sh
# Adds the library to a project of its own, as a user would, and judges and plans the example there.
set -eu

library=$(cd "$(dirname "$0")/.." && pwd)
stet new user tool empty > /dev/null
cd user
stet add "$library" workshop/brakes
cp "$library/examples/light-trailer.json" "$library/examples/limits.json" src/

cat > src/main.stet <<'END'
import workshop/brakes { Limits, Sheet }

const sheet_json: [u8] = embed "light-trailer.json"
const limits_json: [u8] = embed "limits.json"

fn main() {
  readings = Sheet.read(sheet_json)
  supplied = Limits.read(limits_json)
  report = brakes.judge(readings, supplied)
  first: brakes.WheelId = report.attention[0].wheel
  Console.print("{report.verdict.name} {first.vehicle.name} {first.axle} {first.side.name}")

  planned: brakes.VehiclePlan = brakes.plan(readings, supplied).vehicles[0]
  axle: brakes.AxlePlan = planned.axles[0]
  main_brake: brakes.Forecast = planned.forecasts[0]
  Console.print("{planned.vehicle.name} {axle.axle} {axle.planned_kg} {main_brake.outcome.name}")
}
END

printed=$(stet run src/main.stet)
expected="retest trailer 1 left
trailer 1 6500 pass_on_locks"
if [ "$printed" != "$expected" ]; then
  echo "expected '$expected', but got '$printed'"
  exit 1
fi
