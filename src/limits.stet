// The limits that the caller supplies. None of the numbers is built in.
import json { Json }
import ./sheet { Role, System }
import ./units { Percent }

pub data Limits { main: SystemLimits, backup: SystemLimits, parking: SystemLimits }

pub data SystemLimits {
  truck: Floor,    // the force of all of the system's wheels, against the vehicle's design weight
  trailer: Floor,  // the same
}

// A value that's exactly on a limit is within it.
pub data Floor { fail_below: Percent, advise_below: Percent }
  where fail_below <= advise_below, "has advise_below under fail_below"

pub Limits is Json

// Reads limits from JSON. An unknown field is refused, so that a misspelled limit isn't ignored.
pub fn Limits.read(source: [u8]) -> Limits { json.decode_strict<Limits>(source) }

pub fn Limits.for_system(self, system: System) -> SystemLimits {
  match system {
    :main => @main
    :backup => @backup
    :parking => @parking
  }
}

pub fn Limits.strength(self, role: Role, system: System) -> Floor {
  match role {
    :truck => @for_system(system).truck
    :trailer => @for_system(system).trailer
  }
}
