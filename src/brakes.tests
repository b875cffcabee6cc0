import ./drawn { DrawnLimits, DrawnSheet }
import ./findings { Issue, Limited, Shortfall }
import ./fixtures { axle_of, even_axle, locking, turning, usual_limits, vehicle_of }
import ./limits { Floor, LockupRule, SystemLimits }
import ./sheet { Axle, Wheel }
import ./units

// The usual limits, with no backup or parking brake required.
fn main_only() -> Limits {
  nothing = Floor { fail_below: 0, advise_below: 0 }
  optional = SystemLimits { ..usual_limits().backup, truck: nothing, trailer: nothing }
  Limits { ..usual_limits(), backup: optional, parking: optional }
}

fn judge_truck(axles: List<Axle>) -> Report {
  judge(Sheet { truck: vehicle_of(axles) }, main_only())
}

// Each wheel that's named, with its verdict, in order.
fn Report.ranking(self) -> List<Text> {
  @attention.map(each => "{each.wheel.axle} {each.wheel.side.name} {each.verdict.name}")
}

fn Report.issues(self) -> List<Issue> {
  @attention.flat_map(each => each.findings.map(finding => finding.issue))
}

test "a sound truck passes, and no wheel is named" {
  report = judge_truck([even_axle(turning([35_000])), even_axle(turning([20_000]))])
  expect report.verdict == :pass and report.attention.is_empty()
}

test "a strong truck doesn't make up for its trailer" {
  truck = vehicle_of([even_axle(turning([90_000]))])
  trailer = vehicle_of([even_axle(turning([20_000]))])
  report = judge(Sheet { truck, trailer }, main_only())
  expect report.verdict == :fail
  expect report.attention.map(each => each.wheel.vehicle) == [:trailer, :trailer]
}

test "a missing system fails, though there's no wheel to name" {
  report = judge(Sheet { truck: vehicle_of([even_axle(turning([30_000]))]) }, usual_limits())
  expect report.verdict == :fail and report.attention.is_empty()
}

test "the wheels under their share are named, with the weakest first" {
  front = axle_of(turning([24_525]), turning([22_000]))
  rear = axle_of(turning([20_000]), turning([21_000]))
  report = judge_truck([front, rear])
  expect report.ranking() == ["2 left fail", "2 right fail", "1 right fail"]
  expect report.issues()[0]
    == :weak(Shortfall { system: :main, newtons: 20_000, needed_newtons: 24_525 })
}

test "an advisory names the wheels under their share of the advised force" {
  report = judge_truck([axle_of(turning([27_000]), turning([25_000]))])
  expect report.verdict == :advisory and report.ranking() == ["1 right advisory"]
}

test "a retest names a weak wheel ahead of those that only need load" {
  front = even_axle(locking([3000, 6000]), weight_kg: 2000)
  report = judge_truck([front, axle_of(turning([25_000]), turning([22_000]))])
  expect report.verdict == :retest
  expect report.ranking() == ["2 right retest", "1 left retest", "1 right retest"]
  expect report.issues()[1] == :locked_early(Limited { system: :main, newtons: 6000 })
}

test "a system that fails still names the wheels that need load, after those at fault" {
  front = even_axle(locking([3000, 6000]), weight_kg: 2000)
  report = judge_truck([front, even_axle(turning([10_000]))])
  expect report.systems[0].verdict == :fail
  expect report.ranking() == ["2 left fail", "2 right fail", "1 left retest", "1 right retest"]
  weak = Issue.weak(Shortfall { system: :main, newtons: 10_000, needed_newtons: 24_525 })
  early = Issue.locked_early(Limited { system: :main, newtons: 6000 })
  expect report.issues() == [weak, weak, early, early]
}

test "a wheel that locks under a full load is slipping, and not weak" {
  report = judge_truck([even_axle(locking([9000, 12_000])), even_axle(turning([25_000]))])
  expect report.verdict == :fail and report.issues().size == 2
  expect report.issues().all(issue => issue is :slipping(_))
}

test "strong brakes on one axle don't excuse another's balance" {
  report = judge_truck([even_axle(turning([90_000])), axle_of(turning([20_000]), turning([9000]))])
  expect report.systems.all(system => system.verdict == :pass)
  expect report.verdict == :fail and report.ranking() == ["2 right fail"]
}

test "a real defect outranks a retest, and its wheel is named once" {
  front = even_axle(locking([3000, 6000]), weight_kg: 2000)
  report = judge_truck([front, axle_of(turning([30_000]), turning([15_000]))])
  expect report.verdict == :fail
  expect report.ranking() == ["2 right fail", "1 left retest", "1 right retest"]
  expect report.attention[0].findings.map(finding => finding.verdict) == [:fail, :retest]
}

test "a dragging wheel fails a strong truck, and is ranked by how far out it is" {
  var front = even_axle(turning([90_000]))
  front.left.drag_newtons = 4000
  front.right.drag_newtons = 20_000
  report = judge_truck([front, axle_of(turning([20_000]), turning([10_000]))])
  expect report.ranking() == ["1 right fail", "2 right fail", "1 left fail"]
}

test "other wheels' force or locks don't carry an axle that hardly brakes" {
  // 5% of 10 t is 4,905 N.
  good = each(even_axle(turning([60_000])), even_axle(locking([5000, 20_000])))
  expect judge_truck([good, good, even_axle(turning([4905]))]).verdict == :pass

  report = judge_truck([good, good, even_axle(turning([4904]))])
  expect report.ranking() == ["3 left fail", "3 right fail"]
  expect report.issues().all(issue => issue is :little_effort(_))
}

test "a wheel that locks with hardly any force gets an advisory, and isn't called weak" {
  report = judge_truck([even_axle(locking([2000, 2500]))])
  expect report.verdict == :advisory and report.issues().all(issue => issue is :slipping(_))
}

test "too little load doesn't hide an axle that hardly brakes" {
  // A full test takes 6.5 t, and 5% of that is 3,188.25 N.
  weight_kg = units.Kilograms(each(2000, 6499, 6500))
  good = even_axle(turning([60_000]))
  expect judge_truck([good, even_axle(turning([3189]), weight_kg)]).verdict == :pass

  report = judge_truck([good, even_axle(turning([each(1000, 2100, 3188)]), weight_kg)])
  expect report.ranking() == ["2 left fail", "2 right fail"]
  expect report.issues()[0] is :little_effort(short) and short.needed_newtons == 3189
}

test "a stopped wheel still owes the least effort of a full test" {
  (newtons, outcome) = each((3189, Verdict.retest), (3188, Verdict.fail))
  forces: List<units.Newtons> = [2000, units.Newtons(newtons)]
  expect judge_truck([axle_of(locking(forces), turning(forces), weight_kg: 2000)]).verdict
    == outcome
}

test "an axle isn't retested for its balance if more load couldn't change its readings" {
  // These brakes meet the least effort, but don't reach the force at which wheels are compared.
  good = even_axle(turning([60_000]))
  small = Axle { ..even_axle(turning([1900]), units.Kilograms(each(1000, 3000))), design_kg: 3000 }
  expect judge_truck([good, small]).ranking() == ["2 left advisory", "2 right advisory"]
}

test "a truck that's at its design weight isn't sent for more load" {
  // As on most trucks, the axles are built to carry more than the whole vehicle may weigh.
  front = Axle { ..even_axle(locking([5000, 18_000]), weight_kg: 6900), design_kg: 7100 }
  rear = Axle { ..even_axle(turning([6000, 24_000]), weight_kg: 11_100), design_kg: 11_500 }
  report = judge(Sheet { truck: Vehicle { design_kg: 18_000, axles: [front, rear] } }, main_only())
  expect report.verdict == :fail and report.ranking() == ["2 left fail", "2 right fail"]
}

test "a wheel that slips is named with the force that it gave, and not with its credit" {
  limits = Limits { ..main_only(), lockup: LockupRule { credit: 30 } }  // That's 14,715 N.
  truck = vehicle_of([axle_of(locking([5000, 12_000]), locking([5000, 6000]))])
  report = judge(Sheet { truck }, limits)
  expect report.issues() == [
    :slipping(Shortfall { system: :main, newtons: 6000, needed_newtons: 24_525 }),
    :slipping(Shortfall { system: :main, newtons: 12_000, needed_newtons: 24_525 }),
  ]
  expect report.ranking() == ["1 right fail", "1 left fail"]
}

test "each force that a finding gives for a wheel was entered for it, unless it's an estimate" (
  drawn: DrawnSheet,
  rules: DrawnLimits,
) {
  readings = drawn.build()
  lockup = each(rules.lockup, LockupRule { credit: 10 })  // Few drawn credits leave a wheel short.
  limits = Limits { ..rules.build(), lockup }
  for finding in judge(readings, limits).attention.flat_map(each => each.findings) {
    vehicle = readings.vehicle(finding.wheel.vehicle) else panic("a named wheel is on the sheet")
    wheel = vehicle.axles[finding.wheel.axle - 1].wheel(finding.wheel.side)
    match finding.issue {
      :weak(short) | :little_effort(short) | :slipping(short) =>
        expect wheel.gave(short.newtons, short.system)
      :locked_early(limited) | :held_back(limited) | :stopped_early(limited) =>
        expect wheel.gave(limited.newtons, limited.system)
      :imbalance(lag) => expect lag.is_estimate or wheel.gave(lag.newtons, lag.system)
      :drag(found) => expect found.newtons == wheel.drag_newtons
      :balance_unknown(_) => {}
    }
  }
}

fn Wheel.gave(self, newtons: Int, system: System) -> Bool {
  run = @run(system) else return false
  run.readings.any(each => each.newtons == newtons)
    or (run.lock is some(lock) and lock.newtons == newtons)
}
