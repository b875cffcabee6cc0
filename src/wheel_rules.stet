// How one wheel's run ended, in terms of the sheet. The claims on strength, balance, effort and the
// plan all use these terms. They're kept apart from the code that they check.
import ./limits { Limits }
import ./sheet { Axle, Side, System }

pub spec fn is_braked(axle: Axle, side: Side, system: System) -> Bool {
  axle.wheel(side).run(system) is not none
}

pub spec fn has_lock(axle: Axle, side: Side, system: System) -> Bool {
  axle.wheel(side).run(system) is some(run) and run.lock is not none
}

// The wheel's own lock, or a valve on a light axle, ended its run. So its brake had more to give.
pub spec fn is_cut_short(axle: Axle, side: Side, system: System, limits: Limits) -> Bool {
  run = axle.wheel(side).run(system) else return false
  run.lock is not none or (axle.load_sensing and run.systems.has(:main) and limits.is_light(axle))
}

// On a light axle, the wheel wasn't cut short, but it wasn't read past the pressure at which the
// opposite one locked. A lock at 0 bar is a spring brake's, and stops nothing.
pub spec fn is_stopped(axle: Axle, side: Side, system: System, limits: Limits) -> Bool {
  last = axle.wheel(side).run(system)?.readings.last() else return false
  lock = axle.wheel(side.opposite).run(system)?.lock else return false
  limits.is_light(axle)
    and not is_cut_short(axle, side, system, limits)
    and 0 < lock.bar == last.bar
}

// The wheel was cut short or stopped, so it may give more under more load. Any other wheel would
// read the same at any load.
pub spec fn is_limited(axle: Axle, side: Side, system: System, limits: Limits) -> Bool {
  is_cut_short(axle, side, system, limits) or is_stopped(axle, side, system, limits)
}
