// Who may sign up. That's anyone, unless the server was started with FEDERATION_CODE.
import settings
import sha256

const min_code_chars = 16

pub type Federation { code: settings.Secret? }

pub fn Federation.from_settings() -> Federation {
  // `settings` takes an empty variable for an unset one, which would open sign-ups by accident.
  is_set = Env.names().has("FEDERATION_CODE")
  code = settings.secret("FEDERATION_CODE")
  if is_set and (code?.expose().char_count() else 0) < min_code_chars {
    fail settings.invalid("FEDERATION_CODE", "must have at least {min_code_chars} characters")
  }

  Federation { code }
}

pub fn Federation.admits(self, given: Str?) -> Bool {
  claim result == match @code {
    none => true
    some(code) => given is some(text) and text.bytes == code.expose().bytes
  }

  code = @code else return true
  given is some(text) and sha256.constant_time_eq(text, code.expose())
}
