// The quantities that readings and limits are given in. They're whole numbers or exact decimals, so
// a reading that's right on a limit is always judged the same way.

pub type Newtons = u32
pub type Kilograms = u32 where it >= 1

pub type Hundredths = Decimal(2)
pub type Bar = Hundredths where it >= 0, "can't be negative"

pub type Tenths = Decimal(1)
pub type Percent = Tenths where 0 <= it <= 100

// A kilogram weighs 9.81 N, and a Percent counts in thousandths. So a force and a percentage of a
// weight are compared in units of 1/100,000 N.
const gravity = 981
const scale = 100_000

// Returns the smallest whole force that reaches `percent` of a weight.
pub fn least_force(percent: Percent, weight: Kilograms) -> Int {
  claim (result - 1) * 100_000 < percent.units * weight * 981 <= result * 100_000

  (percent.units * weight * gravity).ceil_div(scale)
}

// The same, for one of the two wheels that share an axle's weight.
pub fn least_wheel_force(percent: Percent, axle_weight: Kilograms) -> Int {
  least_force(percent, axle_weight).ceil_div(2)
}

// Returns the largest whole force that doesn't exceed `percent` of a weight.
pub fn most_force(percent: Percent, weight: Kilograms) -> Int {
  claim result * 100_000 <= percent.units * weight * 981 < (result + 1) * 100_000

  percent.units * weight * gravity / scale
}

// Returns a force as a percentage of a weight. It rounds down, so that a force that's short of a
// limit never appears to meet it.
pub fn efficiency(force: Int, weight: Kilograms) -> Tenths {
  require force >= 0 and i128(force) * scale <= i128(Int.max_value()) * gravity * weight

  Tenths.units(
    force.mul_div(scale, gravity * Int(weight), :down) else panic("a force is too large")
  )
}

expect efficiency(4905, 1000) == 50 and efficiency(4904, 1000) == 49.9
expect least_force(50, 1000) == 4905
expect least_force(22.5, 1001) == 2210  // It's 2209.46 N.
expect most_force(22.5, 1001) == 2209
