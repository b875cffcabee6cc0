// The workshop's truck and trailers, as a mechanic types them. Nothing is checked until a sheet is
// read, so these can also write one that's refused.
import json { Json }
import ./brakes { Report }
import ./fixtures { usual_limits }
import ./sheet { Sheet, System }
import ./units { Hundredths }

pub data TypedSheet { truck: TypedVehicle? = none, trailer: TypedVehicle? = none }
pub data TypedVehicle { design_kg: Int, axles: List<TypedAxle> }

pub data TypedAxle {
  weight_kg: Int,
  design_kg: Int,
  load_sensing: Bool = false,
  left: TypedWheel,
  right: TypedWheel,
}

pub data TypedWheel { drag_newtons: Int = 100, runs: List<TypedRun> }

pub data TypedRun {
  systems: List<System> = [:main],
  readings: List<TypedReading> = [],
  lock: TypedReading? = none,
}

pub data TypedReading { bar: Hundredths, newtons: Int }

pub TypedSheet is Json

pub fn TypedSheet.source(self) -> Text { json.encode(self) }
pub fn TypedSheet.read(self) -> Sheet { Sheet.read(@source()) }

// Judges the sheet under the example's limits.
pub fn TypedSheet.report(self) -> Report { brakes.judge(@read(), usual_limits()) }

// Returns where and why the sheet is refused, or "accepted".
pub fn TypedSheet.refusal(self) -> Text {
  _ = @read() catch e { return "{e.path}: {e.reason}" }
  "accepted"
}

pub fn point(bar: Hundredths, newtons: Int) -> TypedReading { TypedReading { bar, newtons } }

// A main brake that gives this force at 6 bar, still turning.
pub fn gives(newtons: Int) -> TypedRun {
  TypedRun { readings: [point(1, 3000), point(6, newtons)] }
}

// A main brake that locks with this force.
pub fn locks(newtons: Int, bar: Hundredths = 4) -> TypedRun {
  TypedRun { readings: [point(1, 3000)], lock: point(bar, newtons) }
}

pub fn parking_brake(newtons: Int = 9000) -> TypedRun {
  TypedRun { systems: [:parking], readings: [point(0, newtons)] }
}

// The truck's parking brake, which is its backup too.
pub fn spring_brake() -> TypedRun {
  TypedRun { ..parking_brake(26_000), systems: [:backup, :parking] }
}

// Both wheels have these runs.
pub fn axle(weight_kg: Int, design_kg: Int, runs: List<TypedRun>) -> TypedAxle {
  TypedAxle { weight_kg, design_kg, left: TypedWheel { runs }, right: TypedWheel { runs } }
}

pub fn TypedAxle.with_right(self, runs: List<TypedRun>) -> TypedAxle {
  TypedAxle { ..self, right: TypedWheel { ..@right, runs } }
}

pub fn TypedAxle.with_valve(self) -> TypedAxle { TypedAxle { ..self, load_sensing: true } }

pub fn TypedAxle.with_drag(self, drag_newtons: Int) -> TypedAxle {
  TypedAxle {
    ..self,
    left: TypedWheel { ..@left, drag_newtons },
    right: TypedWheel { ..@right, drag_newtons },
  }
}

pub fn truck(axles: List<TypedAxle>, design_kg: Int = 18_000) -> TypedSheet {
  TypedSheet { truck: TypedVehicle { design_kg, axles } }
}

pub fn front(weight_kg: Int, main: TypedRun) -> TypedAxle { axle(weight_kg, 7100, [main]) }

pub fn rear(weight_kg: Int, main: TypedRun) -> TypedAxle {
  axle(weight_kg, 11_500, [main, spring_brake()])
}

pub fn trailer(design_kg: Int, axles: List<TypedAxle>) -> TypedSheet {
  TypedSheet { trailer: TypedVehicle { design_kg, axles } }
}

pub fn trailer_axle(weight_kg: Int, main: TypedRun) -> TypedAxle {
  axle(weight_kg, 8000, [main, parking_brake()])
}

// A trailer's axle whose left main brake locks with 5,200 N at 2 bar. The right one has these
// readings after the one at 1 bar.
pub fn one_lock(weight_kg: Int, later: List<TypedReading>) -> TypedAxle {
  right = TypedRun { readings: [point(1, 3000)] + later }
  trailer_axle(weight_kg, locks(5200, bar: 2)).with_right([right, parking_brake()])
}
