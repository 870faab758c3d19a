// Refuses a merge with a list of its clashes.
//
// The handler has to fail, or its reply would be kept under the request's idempotency key, and sent
// again after the clashes were settled. But an error has no room for a list. So `refuse_if_any`
// attaches the whole reply to one, and `send_refusal` takes it off again.
import error
import json { Json }
import server/http
import ../rules/people { Clash, ClashCode }

data Refusal is Json { error: Text, code: ClashCode, clashes: List<Clash> }

const attachment_name: Str = "clashes"

// Only call this from a route whose errors go to `send_refusal`.
pub fn refuse_if_any(clashes: [Clash]) {
  first = clashes.first() else return
  named = first.application_ids.map(id => "{Int(id)}").join(" and ")
  reason = match first.code {
    :names_differ => "applications {named} have one contact, but different names"
    :two_offers => "applications {named} are one candidate's, and each has an offer"
  }

  reply = json.encode(Refusal { error: reason, code: first.code, clashes })
  conflict = error.conflict("applications clash")
  fail error.with_attachment(conflict, attachment_name, reply.into_bytes())
}

// Any other failure is passed on.
pub fn send_refusal(_request: http.Request, failure: error.Error) -> http.Response {
  [(name, reply)] = failure.attachments() else fail failure
  if name != attachment_name { fail failure }
  http.json(failure.status, reply.utf8_lossy())
}
