import error

// A 400 that names the field at fault, as the library's own do.
pub fn bad_field(field: Str, take reason: error.Sentence) -> error.Error {
  error.with_field(error.bad_request(reason), field)
}
