// The datagrams. A request is `check TOKEN CUSTOMER RELEASE`, and its reply is one line.
import sha256
import time
import ./days { Day }
import ./ledger { Ledger, Question }
import ./standing { Verdict }

pub const max_request_size = 1024

pub type TokenHash = [u8; 32]

type Refusal = bad_request | bad_token | bad_customer | bad_release

fn parse_check(request: [u8], token_hash: TokenHash) -> Question fails Refusal {
  [_, token, customer, release] = request.words().list()[..] else fail :bad_request
  if not sha256.constant_time_eq(sha256.sha256(token), token_hash) { fail :bad_token }
  Question {
    customer: customer.to_u64() else fail :bad_customer,
    release: (time.Date.parse(release) else fail :bad_release).day_number(),
  }
}

fn date(day: Day) -> time.Date { time.Date.from_day_number(day) }

// A reply repeats its question, since datagrams can arrive in any order.
fn reply_line(question: Question, verdict: Verdict) -> Text {
  asked = "customer={question.customer} release={date(question.release)}"
  match verdict {
    :allow(edition, basis, through) =>
      "allow {asked} edition={edition} reason={basis} expires={date(through)}\n"
    :allow_forever(edition) => "allow {asked} edition={edition} reason=paid_year expires=never\n"
    :deny(denial) => "deny {asked} edition=none reason={denial} expires=none\n"
  }
}

// Returns none for a datagram that isn't a check. If those were answered, one forged datagram could
// set two servers trading errors forever.
pub fn respond(request: [u8], token_hash: TokenHash, ledger: Ledger, today: Day) -> Text? {
  command = try request.words().first()
  if command != "check" { return none }
  question = parse_check(request, token_hash) catch refusal { return "error {refusal}\n" }
  reply_line(question, ledger.verdict(question, today))
}
