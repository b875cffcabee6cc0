// What the claims about a sheet mean. This is kept apart from the code that it checks.
part of sheet

pub spec fn Sheet.axles(self, role: Role) -> [Axle] {
  if @vehicle(role) is some(vehicle) { vehicle.axles } else { [] }
}

// Returns none if the sheet has no such wheel.
pub spec fn Sheet.axle_of(self, wheel: WheelId) -> Axle? {
  @axles(wheel.vehicle).get(wheel.axle - 1)
}

pub spec fn has_each_step(run: Run, other: Run) -> Bool {
  every step in 0..other.readings.size {
    if step < run.readings.size {
      run.readings[step].bar == other.readings[step].bar
    } else {
      run.lock is some(lock) and lock.bar <= other.readings[step].bar
    }
  }
}

// Together, the axles are built to carry the vehicle, and no more than twice its weight. None
// weighs more than twice what it's built for. No force is more than its whole axle's weight.
pub spec fn is_believable(vehicle: Vehicle) -> Bool {
  carried_kg = vehicle.axles.sum(axle => Int(axle.design_kg))
  vehicle.design_kg <= carried_kg <= 2 * vehicle.design_kg and every axle in vehicle.axles {
    axle.design_kg <= 2 * vehicle.design_kg
      and axle.weight_kg <= 2 * axle.design_kg
      and has_believable_forces(axle)
  }
}

pub spec fn has_believable_forces(axle: Axle) -> Bool {
  is_within(axle.left, axle.weight_kg) and is_within(axle.right, axle.weight_kg)
}

spec fn is_within(wheel: Wheel, weight_kg: Int) -> Bool {
  100 * wheel.drag_newtons <= 981 * weight_kg and every run in wheel.runs {
    (every reading in run.readings { 100 * reading.newtons <= 981 * weight_kg })
      and if run.lock is some(lock) { 100 * lock.newtons <= 981 * weight_kg }
  }
}
