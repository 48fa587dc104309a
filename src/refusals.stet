// Refusals that several routes give.
import error

pub fn bad_field(field: Str, take reason: error.Sentence) -> error.Error {
  error.with_field(error.bad_request(reason), field)
}
