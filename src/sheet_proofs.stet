// What holds of every sheet, since none can be built without its checks.
part of sheet

pub proof fn pressures_rise(run: Run) {
  claim every i in 0..run.readings.size, j in 0..i { run.readings[j].bar < run.readings[i].bar }
  claim if run.lock is some(lock) {
    every reading in run.readings { reading.bar < lock.bar }
  }
}

// This holds however the sheet was made.
pub proof fn every_sheet_is_believable(sheet: Sheet, role: Role) {
  claim if sheet.vehicle(role) is some(vehicle) { is_believable(vehicle) }
}

// So a wheel can't escape the balance test of its main or parking brake by having no run.
pub proof fn only_a_backup_is_one_sided(axle: Axle, system: System) {
  claim system == :backup or (axle.left.run(system) is none) == (axle.right.run(system) is none)
}
