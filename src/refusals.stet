// How a refused request is answered.
import error
import json
import server/http { Request, Response }
import ./faults { Fault }

// A 409 whose message has names that the caller chose, and so isn't logged.
pub fn explained(take code: error.Sentence, message: Str) -> error.Error {
  refusal = error.conflict(code: code)
  error.with_sentence(refusal, `{message}`, [("message", message)])
}

pub fn of_fault(fault: Fault) -> error.Error { explained("unsound_pages", fault.text()) }
pub fn does_not_apply(problem: Str) -> error.Error { explained("does_not_apply", problem) }

pub fn wrong_status(take reason: error.Sentence) -> error.Error {
  error.conflict(reason, code: "wrong_status")
}

pub fn over_quota(take limit: error.Sentence) -> error.Error {
  error.conflict(limit, code: "over_quota")
}

// A Sentence can hold a number, but not the text that `Int.with_commas` returns.
pub fn with_commas(count: Size) -> error.Sentence {
  claim terminates

  if count < 1_000 { return "{count}" }

  // allow(deep-input): each call takes three digits off a number that has at most 17.
  "{with_commas(count / 1_000)},{count / 100 % 10}{count / 10 % 10}{count % 10}"
}

test "a count has a comma between its thousands" (count: Size) {
  expect "{with_commas(count)}" == count.with_commas()
}

pub fn respond(request: Request, failure: error.Error) -> Response {
  some((_, [("message", message)])) =
    failure.sentence() else return http.coded_errors(request, failure)

  http.json(409, json.object().put("error", failure.client_code()).put("message", message).finish())
}
