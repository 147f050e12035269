// Refusing a body whose fields have the right types, but don't make sense.
import error

// Fails with a 400 that names the field, unless `is_valid`.
pub fn check(is_valid: Bool, field: Str, take reason: error.Sentence) {
  claim succeeds == is_valid

  if not is_valid { fail error.with_field(error.bad_request(reason), field) }
}
