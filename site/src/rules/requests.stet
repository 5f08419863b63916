// What the seller asks for. The page calls these claims, but in Stet that word is taken.
import json { Json }
import ./bills { Bills, is_bill, is_line_of }
import ./books { Books }
import ./credits { Credit, Refund }
import ./ledger { Entry, Ledger }
import ./likeness { Line }
import ./money { Money, Positive }

pub data Request {
  key id: Int,
  title: Text,
  reason: Text,
  asked: Positive,
  // The ledger entries that the seller cites, some of which may not exist. A saved claim can also
  // cite whole bills, so it's itemized before the rules are given it.
  references: Set<Text>,
}

pub Request is Json

// The page gives each claim an id of its own, and refuses a saved review that doesn't.
pub spec fn have_own_ids(requests: [Request]) -> Bool {
  every later in 0..requests.size {
    every earlier in 0..later { requests[earlier].id != requests[later].id }
  }
}

pub fn are_ids_distinct(requests: [Request]) -> Bool {
  claim result == have_own_ids(requests)

  Set.of(requests.map(request => request.id)).size == requests.size
}

// The same claims, with each bill's lines in place of its reference.
pub fn itemize(requests: [Request], bills: Bills) -> List<Request> {
  claim result.size == requests.size and every at, it in result {
    identical(it, Request { ..requests[at], references: it.references })
  }

  claim if bills.lines.is_empty() {
    every at, it in result { it.references.keys() == requests[at].references.keys() }
  }

  requests.map(it => Request { ..it, references: bills.itemize(it.references) })
}

// A claim cites every line of the bills that it gives, whatever else it gives, and nothing more.
pub proof fn cites_whole_bills(requests: [Request], ledger: Ledger) {
  require Bills(ledger) returns _
  require itemize(requests, Bills(ledger)) returns _

  claim every at, it in itemize(requests, Bills(ledger)) {
    every name: Text {
      it.references.has(name) == any given in requests[at].references {
        if is_bill(given, ledger) { is_line_of(given, name, ledger) } else { name == given }
      }
    }
  }
}

// With no bills in the ledger, the rules are given the claims just as they were written.
pub proof fn no_bills_no_change(requests: [Request], ledger: Ledger) {
  require Bills(ledger) returns _
  require itemize(requests, Bills(ledger)) returns _
  require every _, entry in ledger.entries { entry.bill is none }

  claim identical(itemize(requests, Bills(ledger)), requests)

  maps_go_by_entries()
  prove Bills(ledger).lines.is_empty()
  prove every at, it in itemize(requests, Bills(ledger)) {
    it.references.keys() == requests[at].references.keys()
  }

  prove every at, it in itemize(requests, Bills(ledger)) { identical(it, requests[at]) }
}

pub fn Request.cites(self, entry: Entry) -> Bool { @references.has(entry.reference) }

pub fn Request.cited(self, books: Books) -> List<Entry> {
  claim every reference in @references {
    if books.ledger.entries.get(reference) is some(entry) { result.has(entry) }
  }

  claim every entry in result {
    @cites(entry) and books.ledger.entries.get(entry.reference) == entry
  }

  @references.keys().filter_map(reference => books.ledger.entries.get(reference))
}

// Only those of the priced year.
pub fn Request.cited_costs(self, books: Books) -> List<Line> {
  claim every reference in @references {
    if books.priced_amount(reference) > 0 {
      any line in result { books.ledger.entries.get(reference) == line.entry }
    }
  }

  claim every line in result {
    @cites(line.entry)
      and books.ledger.entries.get(line.entry.reference) == line.entry
      and books.priced_amount(line.entry.reference) > 0
  }

  lines = @references.keys().filter_map(reference => books.line(reference))
  lines.filter(line => line.entry.amount > 0 and books.is_priced(line.entry))
}

// The priced year's credits that the seller cites, as a positive sum. It leaves out what the books
// have already taken off this claim's own costs.
pub fn Request.credits(self, books: Books) -> Money {
  claim result >= 0
  claim result == @exact_credits(books)

  var total: Money = 0
  references = @references.keys()
  for at, reference in references {
    invariant total
      == references[..at].sum(it => max(-books.priced_amount(it), 0) - @already_off(it, books))

    if books.credits.by_reference.get(reference) is some(credit) and books.is_priced(credit.entry) {
      total += -credit.entry.amount - @off_own_costs(credit)
    }
  }

  total
}

pub spec fn Request.exact_credits(self, books: Books) -> Money {
  @references.keys().sum(it => max(-books.priced_amount(it), 0) - @already_off(it, books))
}

// How much of a credit of the priced year has come off the costs that this claim cites.
pub spec fn Request.already_off(self, reference: Str, books: Books) -> Money {
  credit = books.credits.by_reference.get(reference) else return 0
  if books.priced_amount(reference) < 0 { @off_cited(credit.refunds) } else { 0 }
}

pub spec fn Request.off_cited(self, refunds: [Refund]) -> Money {
  refunds.sum(it => if @references.has(it.cost) { it.amount } else { 0 })
}

// The credits that it cites or has from a move. Those of the priced year are off its limit in full.
pub fn Request.own_credits(self, move_credits: Set<Text>, books: Books) -> List<Credit> {
  books.credits.by_reference
    .filter((reference, _) => @references.has(reference) or move_credits.has(reference))
    .values()
}

// Where a credit's money goes, as one claim sees it.
pub data Split {
  // What's already off the claim's booked cost, and so off its limit.
  netted: Money = 0,
  // What came off the other costs that it names.
  elsewhere: Money = 0,
  // What lowers only the suggestion. Nothing else can be set aside.
  advisory: Money = 0,
}

// `is_move_credit` says that the credit comes off the limit as a move.
pub fn Request.split(self, credit: Credit, is_move_credit: Bool, books: Books) -> Split {
  // No part of a credit is lost, or counted twice.
  claim result.netted + result.elsewhere + result.advisory == -credit.entry.amount
  claim result.netted >= 0 and result.elsewhere >= 0 and result.advisory >= 0

  // Money that has come off any cost, cited or not, doesn't lower the suggestion as well.
  claim result.advisory + credit.refunds.sum(it => it.amount) <= -credit.entry.amount

  whole: Money = -credit.entry.amount
  if is_move_credit or (@cites(credit.entry) and books.is_priced(credit.entry)) {
    return Split { netted: whole }
  }

  netted = @off_own_costs(credit)
  used = credit.refunds.sum(refund => refund.amount)
  Split { netted, elsewhere: used - netted, advisory: whole - used }
}

pub fn Request.off_own_costs(self, credit: Credit) -> Money {
  credit.refunds.sum(refund => if @references.has(refund.cost) { refund.amount } else { 0 })
}

// The references that both claims cite.
pub fn Request.shared_with(self, other: Request) -> List<Text> {
  @references.keys().filter(reference => other.references.has(reference))
}
