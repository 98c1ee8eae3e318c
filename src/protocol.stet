// The datagrams. A request is `check TOKEN CUSTOMER RELEASE`, and its reply is one line.
import sha256
import time
import ./both_files { BothFiles }
import ./days { Day }
import ./events_by_customer { Question }
import ./standing { Verdict }

pub const max_request_size = 1024

pub type TokenHash = [u8; 32]

type Refusal = bad_request | bad_token | bad_customer | bad_release

pub spec fn has_token(request: [u8], token_hash: TokenHash) -> Bool {
  request.word_list().get(1) is some(word) and sha256.sha256(word) == token_hash
}

// Whether the request is a well-formed check, with the token, that asks this question.
spec fn asks(request: [u8], token_hash: TokenHash, question: Question) -> Bool {
  request.word_list() is [command, _, customer, release]
    and command == "check"
    and has_token(request, token_hash)
    and customer.to_u64() == question.customer
    and time.Date.parse(release) is some(released)
    and released.day_number() == question.release
}

fn parse_check(request: [u8], token_hash: TokenHash) -> Question fails Refusal {
  [_, token, customer, release] = request.words().list()[..] else fail :bad_request
  if not sha256.constant_time_eq(sha256.sha256(token), token_hash) { fail :bad_token }
  Question {
    customer: customer.to_u64() else fail :bad_customer,
    release: (time.Date.parse(release) else fail :bad_release).day_number(),
  }
}

fn date(day: Day) -> time.Date { time.Date.from_day_number(day) }

// A reply repeats its question, since datagrams can arrive in any order.
fn reply_line(question: Question, verdict: Verdict) -> Text {
  claim result.starts_with(if verdict is :deny(_) { "deny " } else { "allow " })

  asked = "customer={question.customer} release={date(question.release)}"
  match verdict {
    :allow(edition, basis, through) =>
      "allow {asked} edition={edition} reason={basis} expires={date(through)}\n"
    :allow_forever(edition) => "allow {asked} edition={edition} reason=paid_year expires=never\n"
    :deny(denial) => "deny {asked} edition=none reason={denial} expires=none\n"
  }
}

// Returns none for a datagram that isn't a check. If those were answered, one forged datagram could
// set two servers trading errors forever.
pub fn respond(request: [u8], token_hash: TokenHash, known: BothFiles, today: Day) -> Text? {
  claim never panics
  claim every question: Question {
    if asks(request, token_hash, question) {
      result == reply_line(question, known.verdict(question, today))
    }
  }

  claim has_token(request, token_hash)
    or result is none | some("error bad_request\n") | some("error bad_token\n")

  command = try request.words().first()
  if command != "check" { return none }
  question = parse_check(request, token_hash) catch refusal { return "error {refusal}\n" }
  reply_line(question, known.verdict(question, today))
}

// Without the token, a reply doesn't depend on anyone's events, on the date or on what the token
// is.
pub proof fn strangers_learn_nothing(
  request: [u8],
  token_hashes: (TokenHash, TokenHash),
  known: (BothFiles, BothFiles),
  todays: (Day, Day),
) {
  require not has_token(request, token_hashes.0), not has_token(request, token_hashes.1)

  claim respond(request, token_hashes.0, known.0, todays.0)
    == respond(request, token_hashes.1, known.1, todays.1)
}
