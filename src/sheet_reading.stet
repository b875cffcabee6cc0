// Reads a sheet from JSON, and says where any mistake is.
part of sheet

pub Sheet is Json

// A sheet whose figures haven't been checked against each other. A `where` on the sheet can't say
// which figure is wrong, so it's read as this first.
data Entered is Json { truck: Vehicle? = none, trailer: Vehicle? = none }
  where truck is not none or trailer is not none, "needs a truck or a trailer"

// An unknown field is refused, since a misspelled "lock" would otherwise turn a locked wheel into a
// weak one.
pub fn Sheet.read(source: [u8]) -> Sheet fails json.Error {
  Entered { truck, trailer } = take json.decode_strict<Entered>(source)
  if first_slip(truck, trailer) is some(slip) {
    fail json.Error { path: "{slip.path}", reason: slip.reason }.with_logged_path(slip.path)
  }

  Sheet { truck, trailer }
}
