// The code that it takes to make an account, if JOIN_CODE is set.
import error
import settings
import sha256
import server/account
import server/http { Request }
import server/members
import server/rate

// Only the code's hash is kept, so no page, reply or log can show the code.
pub type JoinCode { hash: [u8; 32]? }

// Fails if JOIN_CODE is empty, since whoever set it didn't mean to leave sign-up open.
pub fn from_settings() -> JoinCode {
  // `settings.secret` would take an empty variable for one that's unset.
  code = Env.get("JOIN_CODE") else return JoinCode { hash: none }
  if code.is_empty() {
    fail settings.invalid("JOIN_CODE", "is empty. Give a code, or unset it to let anyone join")
  }

  JoinCode { hash: sha256.sha256(code) }
}

// main has to provide the code, through `settings.Given`.
pub fn is_needed() -> Bool { settings.Given<JoinCode>.get().hash is not none }

// server/members doesn't count a sign-up that's refused, so guesses are counted here, at its rate.
const hourly_sign_ups = members.Options {}.max_hourly_sign_ups_per_ip

const attempts = rate.Rate {
  name: "join_code",
  n: hourly_sign_ups,
  per: 1h,
  burst: hourly_sign_ups,
}

// Fails with 403 if a code is needed and the request lacks it. Call this before reading the name,
// so that a stranger can't learn whether it's taken.
pub fn check(request: Request) {
  claim if succeeds {
    any settings.Given<JoinCode>.get() returned code {
      code.hash is none or any account.text_if_sent(asked, field) returned some(sent) {
        identical(asked, request) and field == "join_code" and code.hash == sha256.sha256(sent)
      }
    }
  }

  expected = settings.Given<JoinCode>.get().hash else return

  // The right code counts too, or a guesser who's over the limit could still tell it from the rest.
  rate.enforce(attempts, "{request.source()}")

  // A code that can't be read, as in a body of the wrong type, counts as missing.
  sent = account.text_if_sent(request, "join_code") catch error.Error { status: 400 | 415, .. } {
    none
  }

  if sent is some(text) and sha256.constant_time_eq(sha256.sha256(text), expected) { return }
  fail error.forbidden("the join code is missing or wrong", code: "bad_join_code")
}
