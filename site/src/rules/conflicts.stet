// When a change to the review has left a form out of date, so that saving it would undo that
// change.
import ./review { Review }

// What a form is editing. A claim and its decision go by the claim's id.
pub type Subject = terms | request(Int) | new_request | decision(Int)

pub table Conflict | deed: Str {
  deal_replaced    | "replaced the deal or its ledger"
  terms_changed    | "changed the terms"
  claim_changed    | "changed the claim"
  claim_removed    | "removed the claim"
  decision_changed | "changed the decision"
}

pub fn between(before: Review, after: Review, subject: Subject) -> Conflict? {
  match subject {
    :terms => if after.terms != before.terms { :terms_changed } else { none }
    :request(id) => over_claim(before, after, id)
    :new_request => none
    :decision(id) => over_claim(before, after, id)
      else if after.rulings.get(id) != before.rulings.get(id) { :decision_changed } else { none }
  }
}

// An id can be used again, so the whole claim is compared.
fn over_claim(before: Review, after: Review, id: Int) -> Conflict? {
  request = try before.requests.first_where(it => it.id == id)
  if after.requests.has(request) { return none }
  if after.requests.any(it => it.id == id) { :claim_changed } else { :claim_removed }
}
