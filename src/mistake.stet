// A mistake in one of the technician's files. Whoever read the file adds its name.

// `line` is none if the mistake is in the file as a whole.
pub data Mistake { line: Int? = none, message: Text }
