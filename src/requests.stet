// What the routes have in common.
import error

pub fn bad_field(field: Str, why: error.Sentence) -> error.Error {
  error.with_field(error.bad_request(why), field)
}
