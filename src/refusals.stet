// The refusals that more than one module makes.
import error

// A 400 that says which field of the request is at fault.
pub fn invalid(field: Str, take reason: error.Sentence) -> error.Error {
  error.with_field(error.bad_request(reason), field)
}
