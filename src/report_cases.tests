// Whole sheets from the workshop, and their reports under the example's limits.
import json
import ./brakes { Report }
import ./verdict { Verdict }
import ./wording { report_text }
import ./workshop { TypedRun, axle, front, gives, locks, one_lock, point, rear, trailer, truck }

// The lines of the report that name wheels.
fn Report.wheel_lines(self) -> Text { report_text(self).cut_text("worst first:\n").1 else "" }

// Whether more load could help a system whose wheels locked.

// The truck's front main brakes keep turning, and its rear ones lock.
fn locked_rear(front_kg: Int, front_newtons: Int, rear_kg: Int, rear_newtons: Int) -> Report {
  truck([front(front_kg, gives(front_newtons)), rear(rear_kg, locks(rear_newtons))]).report()
}

fn both_sides(number: Int, finding: Str) -> Text {
  "truck axle {number} left\n  {finding}\ntruck axle {number} right\n  {finding}\n"
}

fn slipping_rear(force: Str) -> Text {
  both_sides(
    2,
    "fail: main brake locked, with only {force} of 27,294 N. Check the tyre and the rollers",
  )
}

fn weak_front() -> Text {
  both_sides(1, "fail: main brake is weak: 10,000 N, where its share is 16,852 N")
}

test "a hopeless truck isn't sent for one more kilogram" {
  report = locked_rear(7000, 10_000, 10_999, 10_000)
  expect report.verdict == :fail
    and report.wheel_lines() == slipping_rear("10,000 N") + weak_front()
  expect report.systems[0].wheels.all(each => not each.needs_load)
  expect report_text(report) == report_text(locked_rear(7000, 10_000, 11_000, 10_000))
}

test "a locked axle could take what its vehicle lacks" {
  // The rear could weigh 11,000 kg, where each wheel's best is 22,000 N.
  retest = locked_rear(7000, 22_145, 10_000, 20_000)
  expect retest.verdict == :retest
  expect retest.wheel_lines()
    == both_sides(2, "retest: main brake locked at 20,000 N. Load this axle")

  report = locked_rear(7000, 22_144, 10_000, 20_000)
  expect report.verdict == :fail and report.wheel_lines() == slipping_rear("20,000 N")
}

test "a locked axle can't take more than it's built for" {
  // The rear could weigh 11,500 kg, where each wheel's best is 23,000 N.
  expect locked_rear(5000, 21_145, 10_000, 20_000).verdict == :retest
  expect locked_rear(5000, 21_144, 10_000, 20_000).verdict == :fail
}

test "a locked wheel isn't blamed if its best is over its share" {
  report = locked_rear(7000, 10_000, 8000, 24_000)
  expect report.verdict == :fail and report.systems[0].efficiency == 38.5
  expect report.wheel_lines() == weak_front()
}

// An imbalance that only an estimate shows.

// The trailer has one axle, whose main brakes lock before any reading.
fn unread_locks(weight_kg: Int, right_newtons: Int) -> Report {
  parking = TypedRun { systems: [:parking], lock: point(0, 5100) }
  (left, right) = (TypedRun { lock: point(1, 5200) }, TypedRun { lock: point(1.5, right_newtons) })
  trailer(8000, [axle(weight_kg, 8000, [left, parking]).with_right([right, parking])]).report()
}

test "an estimate gets a light axle a retest, and fails any other" {
  (weight_kg, outcome) = each((1600, Verdict.retest), (5199, Verdict.retest), (5200, Verdict.fail))
  report = unread_locks(weight_kg, 5200)
  expect report.verdict == outcome
  expect report.wheel_lines().starts_with(
    "trailer axle 1 right\n  {outcome.name}: main brake is an estimated 33.4% out of balance at "
      + "1.00 bar: about 3,467 N against 5,200 N. Read it at that pressure to be sure\n"
  )
}

test "a light axle fails if even a wheel's highest force is past the limit" {
  expect unread_locks(1600, 3640).verdict == :retest
  expect unread_locks(1600, 3639).verdict == :fail
}

// A test that stopped at the first lock.

const left_needs_load =
  "trailer axle 1 left\n  retest: main brake locked at 5,200 N. Load this axle\n"

fn stopped_at(force: Str) -> Text {
  "  retest: main brake gave {force} when the opposite lock stopped the test. Load this axle\n"
}

test "a light axle is retested if its test stopped at the first lock" {
  report = trailer(8000, [one_lock(each(1600, 5199), [point(2, 5200)])]).report()
  expect report.verdict == :retest and report.systems[0].counted_newtons == 10_400
  expect report.wheel_lines() == left_needs_load + "trailer axle 1 right\n" + stopped_at("5,200 N")
  expect json.encode(report)
    .contains(`"issue":{"kind":"stopped_early","system":"main","newtons":5200}`)
  expect json.encode(report)
    .contains(`"ending":"stopped","measured_newtons":5200,"counted_newtons":5200,"needs_load":true`)
}

test "a wheel is still weak if its axle isn't light, or if it was taken past the opposite lock" {
  tested = each(
    one_lock(5200, [point(2, 5200)]),
    one_lock(1600, [point(2, 5200), point(6, 5200)]),
    one_lock(1600, [point(2.01, 5200)]),
  )

  report = trailer(8000, [tested]).report()
  expect report.verdict == :fail
  expect report.wheel_lines().contains(
    "trailer axle 1 right\n  fail: main brake is weak: 5,200 N, where its share is 17,658 N\n"
  )
}

test "a stopped wheel still fails for balance, and isn't called weak" {
  report = trailer(8000, [one_lock(1600, [point(2, 3500)])]).report()
  expect report.verdict == :fail and report.systems[0].verdict == :retest
  expect report.wheel_lines()
    == "trailer axle 1 right\n"
      + "  fail: main brake is 32.7% out of balance at 2.00 bar: 3,500 N against 5,200 N\n"
      + stopped_at("3,500 N")
      + left_needs_load
}
