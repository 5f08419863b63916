// Everything about a deal but its ledger: the terms, the seller's claims and the analyst's work.
import json { Json }
import time { YearMonth }
import ./money { Amount, Multiple }
import ./requests { Request }
import ./settlement { Ruling }

pub type Currency = usd | eur | gbp | cad | aud | chf | inr
pub Currency is Json

pub data Terms {
  company: Text,
  reported: Amount,
  multiple: Multiple,
  year_end: YearMonth,
  currency: Currency,
}

pub Terms is Json

// The maps are keyed by the claims' ids.
pub data Review {
  terms: Terms,
  requests: List<Request>,
  rulings: Map<Int, Ruling> = Map(),
  notes: Map<Int, Text> = Map(),
  // The references of the evidence that the analyst has judged to be unrelated.
  set_aside: Map<Int, Set<Text>> = Map(),
}

pub Review is Json

pub fn Review.next_id(self) -> Int { (@requests.map(request => request.id).max() else 0) + 1 }

// Replaces the claim that has this id, or else adds it to the end of the queue.
pub fn Review.put(edit self, request: Request) {
  if @requests.find_where(other => other.id == request.id) is some(at) {
    @requests[at] = request
  } else {
    @requests.push(request)
  }
}

// Its id may be used again, so nothing can be left under it.
pub fn Review.remove(edit self, id: Int) {
  @requests.retain(request => request.id != id)
  @rulings.swap_remove(id)
  @notes.swap_remove(id)
  @set_aside.swap_remove(id)
}

pub fn Review.count_as_evidence(edit self, id: Int, references: [Text], is_counted: Bool) {
  edit set_aside = @set_aside.get_or_insert(id, Set())
  for reference in references {
    if is_counted { set_aside.swap_remove(reference) } else { set_aside.add(reference) }
  }
}
