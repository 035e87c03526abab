// The code that keeps strangers from joining, if the server was started with one.
import error
import settings
import sha256
import server/account
import server/http { Request }
import server/rate

// Only the code's hash is kept, so nothing can show or log it, and a comparison hides its length.
pub type JoinCode { hash: [u8; 32]? }

// This doesn't use `settings.secret`, which takes empty for unset, and so would let anyone in.
pub fn JoinCode.from_env() -> JoinCode {
  code = Env.get("JOIN_CODE") else return JoinCode { hash: none }
  if code.is_empty() {
    fail settings.invalid("JOIN_CODE", "can't be empty. To let anyone join, leave it unset")
  }

  JoinCode { hash: sha256.sha256(code) }
}

const guesses = rate.Rate { name: "join_code_guesses", n: 30, per: 1h, burst: 30 }

// Fails unless this request may join. Each address has a limited number of wrong guesses. After
// those even the right code is refused, or the reply would still tell right from wrong.
pub fn JoinCode.check(self, request: Request) {
  hash = @hash else return
  sent = account.text_if_sent(request, "code") catch error.Error { status: 400, .. } { none }
  code = sent else fail bad_code()

  source = "{request.source()}"
  receipt = rate.try_charge(guesses, source, 1) else fail rate.over_limit_error(guesses, source)
  if not sha256.constant_time_eq(sha256.sha256(code), hash) {
    rate.commit(take receipt)
    fail bad_code()
  }

  rate.refund(guesses, take receipt)
}

fn bad_code() -> error.Error {
  error.forbidden("the join code is missing or wrong", code: "bad_code")
}
