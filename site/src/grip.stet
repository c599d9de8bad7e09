import ./vector { Vector }

// A mouse button, a finger or a key that's being held down on the sheet.
pub data Grip { id: Int, start: Vector, at: Vector, seconds: F64 = 0.0 }
