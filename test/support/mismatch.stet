// How an audit or a script says that a result is wrong.

pub data Mismatch { message: Text }

pub fn ensure(holds: Bool, message: Str) {
  if not holds { fail Mismatch { message } }
}
