// The quantities that readings and limits are given in. All arithmetic on them is exact.

pub type Newtons = u32
pub type Kilograms = u32 where it >= 1

pub type Hundredths = Decimal(2)
pub type Bar = Hundredths where it >= 0, "can't be negative"
