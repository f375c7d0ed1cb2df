// The operator's JOIN_CODE, which keeps strangers from signing up.
import error
import settings
import sha256
import server/account
import server/http { Request }

// If there's no code, anyone may sign up.
pub type JoinCode { secret: settings.Secret? }

pub fn from_settings() -> JoinCode {
  // `settings` takes an empty variable for one that's unset, which would let everyone in.
  is_set = Env.get_hidden("JOIN_CODE") is not none
  secret = settings.secret("JOIN_CODE")
  is_long_enough = secret is some(code) and code.expose().exact_bytes().size >= 16
  if is_set and not is_long_enough {
    fail settings.invalid("JOIN_CODE", "must be at least 16 bytes")
  }

  JoinCode { secret }
}

fn required() -> List<u8>? {
  settings.Given<JoinCode>.get().secret?.expose().exact_bytes()
}

// Fails unless the request has the code, or none is set.
pub fn check(request: Request) {
  code = required() else return

  // A body that can't be read has no code either, and gets the same answer.
  sent = account.text_in(request, "code") catch _ { fail bad_code() }
  if not sha256.constant_time_eq(sent, code) { fail bad_code() }
}

fn bad_code() -> error.Error {
  error.forbidden("Send this server's join code.", code: "bad_code")
}
