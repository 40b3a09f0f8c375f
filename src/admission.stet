// Who may make an account.
import settings { Secret }
import sha256
import system
import ./refusal { Refusal }

// With no code, anyone may join.
pub type Admission { join_code: Secret? }

pub fn Admission.from_settings() -> Admission {
  // `settings` takes an empty variable for an unset one, which would open the service to everyone.
  if not Env.names().has("JOIN_CODE") { return Admission { join_code: none } }

  if settings.secret("JOIN_CODE") is some(code) and code.expose().char_count() >= 16 {
    return Admission { join_code: code }
  }

  fail settings.invalid("JOIN_CODE", "must have at least 16 characters")
}

pub spec fn Admission.admits(self, sent: Str?) -> Bool {
  match @join_code {
    some(code) => sent is some(text) and text == code.expose()
    none => true
  }
}

pub fn Admission.permit_joining(self, sent: Str?) {
  claim succeeds == @admits(sent)

  code = @join_code else return
  is_right = sent is some(text) and sha256.constant_time_eq(text, code.expose())
  if not is_right { fail Refusal.wrong_join_code.error() }
}
