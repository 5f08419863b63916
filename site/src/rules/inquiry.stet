// The part of the dossiers that no decision changes. It's slow to work out for a large ledger, so
// the page keeps it. Each stage holds what it was made from, and so can't be used with other claims
// or other books.
import ./books { Books }
import ./citations { Citations }
import ./evidence { Evidence, gather }
import ./groups { Grouping }
import ./history { History, Period }
import ./originals { TracedQueue }
import ./requests { Request }

pub type Search {
  pub readonly books: Frozen<Books>,
  pub readonly requests: List<Request>,
  pub readonly citations: List<Frozen<Citations>>,
  pub readonly evidence: List<Frozen<Evidence>>,
  pub readonly groupings: List<Frozen<Grouping>>,
  pub readonly periods: List<Period>,
}
  claim @periods == history.periods(@books.value)
  claim @citations.size == @requests.size and every at, request in @requests {
    @citations[at].value == Citations(request, @requests, @books.value)
  }
  claim @evidence.size == @requests.size and @groupings.size == @requests.size
  claim every at, request in @requests {
    @evidence[at].value == gather(request, TracedQueue(@requests, @books.value))
  }
  claim every at, request in @requests {
    @groupings[at].value == Grouping(request, @evidence[at].value, @books.value)
  }

pub fn Search.new(books: Frozen<Books>, requests: [Request]) -> Search {
  claim identical(result.books.value, books.value) and identical(result.requests, requests)

  citations = requests.map(request => Frozen.of(Citations(request, requests, books.value)))
  queue = TracedQueue(requests, books.value)
  evidence = requests.map(request => Frozen.of(gather(request, queue)))
  groupings = List.filled_by(
    requests.size,
    at => Frozen.of(Grouping(requests[at], evidence[at].value, books.value)),
  )
  Search { books, requests, citations, evidence, groupings, periods: history.periods(books.value) }
}

// A search, added up without the evidence that the analyst has set aside.
pub type Inquiry {
  pub readonly search: Search,
  // It's keyed by the claims' ids.
  set_aside: Map<Int, Set<Text>>,
  pub readonly histories: List<History>,
}
  claim @histories.size == @search.requests.size
  claim every at, request in @search.requests {
    @histories[at] == History(
      @search.evidence[at].value,
      @search.groupings[at].weights(listed_for(request.id, @set_aside)),
      @search.books.value,
      @search.periods,
    )
  }

pub fn Inquiry.new(search: Search, set_aside: Map<Int, Set<Text>>) -> Inquiry {
  claim identical(result.search, search)
  claim every id: Int {
    identical(result.set_aside_for(id), set_aside.get(id) else Set())
  }

  histories = List.filled_by(search.requests.size, at => {
    listed = listed_for(search.requests[at].id, set_aside)
    weights = search.groupings[at].weights(listed)
    History(search.evidence[at].value, weights, search.books.value, search.periods)
  })

  Inquiry { search, set_aside, histories }
}

pub fn Inquiry.set_aside_for(self, id: Int) -> Set<Text> { listed_for(id, @set_aside) }

fn listed_for(id: Int, set_aside: Map<Int, Set<Text>>) -> Set<Text> { set_aside.get(id) else Set() }
