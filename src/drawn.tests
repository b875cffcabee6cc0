// Turns generated values into sheets and limits that are close to real ones, so that the rules'
// cases come up often.
import ./limits { Ceiling, Floor, Limits, LockupRule, SystemLimits }
import ./sheet { Axle, Reading, Run, Sheet, System, Vehicle, Wheel }
import ./units { Bar, Kilograms, Newtons, Percent }

// Forces are drawn close together as often as not, so that some axles are in balance.
pub type Level = Int where 0 <= it <= 12
pub type Steps = Int where 0 <= it <= 3
pub type Layout = main_only | shared | separate | backup_only | parking_only
pub data DrawnRun { nudges: [Steps; 3], locks_after: Steps?, lock_delay: Steps }
pub data DrawnWheel { layout: Layout, main: DrawnRun, other: DrawnRun, drag: Level }
pub data DrawnAxle { power: Level, load: Level, sensing: Bool, left: DrawnWheel, right: DrawnWheel }
pub type DrawnAxles = List<DrawnAxle> where 1 <= it.size <= 3
pub type DrawnSheet = truck(DrawnAxles) | trailer(DrawnAxles) | both(DrawnAxles, DrawnAxles)

fn Layout.has_parking(self) -> Bool { self is :shared | :separate | :parking_only }

// The readings are at 2, 4 and 6 bar. A lock comes between two of those, or at one of them.
// A sheet can't have a force that's more than its axle's weight, which is `most`.
fn build_run(drawn: DrawnRun, power: Level, most: Int, systems: List<System>) -> Run {
  forces = List.filled_by(3, i => {
    Newtons(min((i + 1) * (12 - power) * (1100 - 130 * drawn.nudges[i]), most))
  })

  readings = List.filled_by(3, i => Reading { bar: Bar(2 * i + 2), newtons: forces[i] })
  after = drawn.locks_after else return Run { systems, readings }
  step = min(Int(after), 2)
  bar = Bar(Bar.units(200 * step + 50 + 50 * drawn.lock_delay))
  Run { systems, readings: copy readings[..step], lock: Reading { bar, newtons: forces[step] } }
}

// A wheel gets a parking run if the opposite one has one, since a sheet is refused otherwise.
fn build_wheel(drawn: DrawnWheel, opposite: Layout, power: Level, most: Int) -> Wheel {
  main = build_run(drawn.main, power, most, [:main])
  parking = build_run(drawn.other, power, most, [:parking])
  var runs: List<Run> = match drawn.layout {
    :main_only => [main]
    :shared => [build_run(drawn.main, power, most, [:backup, :main, :parking])]
    :separate => [build_run(drawn.other, power, most, [:parking, :backup]), main]
    :backup_only => [build_run(drawn.main, power, most, [:main, :backup])]
    :parking_only => [main, parking]
  }

  if opposite.has_parking() and not drawn.layout.has_parking() { runs.push(parking) }
  Wheel { drag_newtons: Newtons(20 * drawn.drag * drawn.drag), runs }
}

fn build_axle(drawn: DrawnAxle, design_kg: Kilograms) -> Axle {
  weight_kg = Kilograms(1500 + 700 * drawn.load)
  most = Int(weight_kg) * 981 / 100
  Axle {
    weight_kg,
    design_kg,
    load_sensing: drawn.sensing,
    left: build_wheel(drawn.left, drawn.right.layout, drawn.power, most),
    right: build_wheel(drawn.right, drawn.left.layout, drawn.power, most),
  }
}

fn build_vehicle(drawn: [DrawnAxle]) -> Vehicle {
  axles = List.filled_by(drawn.size, i => build_axle(drawn[i], Kilograms(7100 + 1400 * i)))
  Vehicle { design_kg: Kilograms(7000 * axles.size), axles }
}

pub fn DrawnSheet.build(self) -> Sheet {
  match self {
    :truck(axles) => Sheet { truck: build_vehicle(axles) }
    :trailer(axles) => Sheet { trailer: build_vehicle(axles) }
    :both(truck, trailer) => Sheet { truck: build_vehicle(truck), trailer: build_vehicle(trailer) }
  }
}

// Each limit is drawn by itself, so that one which is used in another's place gives a wrong answer.
pub data DrawnBand { low: Level, width: Steps }
pub data DrawnSystem { truck: DrawnBand, trailer: DrawnBand, imbalance: DrawnBand, effort: Level }

pub data DrawnLimits {
  main: DrawnSystem,
  backup: DrawnSystem,
  parking: DrawnSystem,
  light_below: Percent,
  grip: Level,
  lockup: LockupRule,
  balance_from: Level,
  drag: DrawnBand,
}

pub type BlockWeight = Int where 1 <= it <= 3000

fn tenths(count: Int) -> Percent { Percent(Percent.units(count)) }

fn DrawnBand.floor(self) -> Floor {
  Floor { fail_below: tenths(65 * @low), advise_below: tenths(65 * (@low + @width)) }
}

fn DrawnBand.ceiling(self, step: Int) -> Ceiling {
  Ceiling { advise_above: tenths(step * @low), fail_above: tenths(step * (@low + @width)) }
}

fn DrawnSystem.build(self) -> SystemLimits {
  SystemLimits {
    truck: @truck.floor(),
    trailer: @trailer.floor(),
    imbalance: @imbalance.ceiling(45),
    least_effort: tenths(25 * @effort),
  }
}

pub fn DrawnLimits.build(self) -> Limits {
  Limits {
    main: @main.build(),
    backup: @backup.build(),
    parking: @parking.build(),
    light_below: @light_below,
    grip: tenths(1000 - 80 * @grip),
    lockup: @lockup,
    balance_from_newtons: Newtons(1100 * @balance_from),
    drag: @drag.ceiling(6),
  }
}
