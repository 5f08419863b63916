// Finds the ledger's references in the memos of its credits.
import unicode
import ./bills { Bills }
import ./ledger { Entry, Ledger }

// Any other reference, such as 1042, can be in a memo by chance. A line goes by its bill's, since
// the digits of its place were never in the books.
pub fn is_distinctive(cost: Entry) -> Bool {
  reference = cost.bill else cost.reference
  reference.chars.any(unicode.is_letter) and reference.chars.any(unicode.is_digit)
}

// What's needed to find a ledger's references, and its bills'. Their ASCII letters are capitals
// already, so `by_folded` has only those with other characters.
pub type Index { bills: Bills, longest: Int, by_folded: Map<Text, Text> }

pub fn Index.new(ledger: Ledger) -> Index {
  bills = Bills(ledger)
  references = ledger.entries.keys() + bills.lines.keys()
  Index {
    bills,
    longest: references.map(it => it.size).max() else 0,
    by_folded: Map.of(
      references.filter(it => not it.is_ascii()),
      it => (unicode.fold_simple(it), it),
    ),
  }
}

fn Index.look_up(self, text: Str, ledger: Ledger) -> Text? {
  if ledger.entries.has(text) or @bills.lines.has(text) { return text }
  if text.is_ascii() { return none }
  @by_folded.get(unicode.fold_simple(text))
}

pub spec fn named_by(credit: Entry, ledger: Ledger) -> [Entry] {
  costs_in(credit, ledger, Index(ledger))
}

// The costs that a credit's memo names, in its order.
pub fn costs_in(credit: Entry, ledger: Ledger, index: Index) -> List<Entry> {
  claim every cost in result {
    ledger.entries.get(cost.reference) == cost and cost.amount > 0
  }

  names = index.bills.itemize(references_in_memo(credit, ledger, index))
  names.keys().filter_map(name => ledger.entries.get(name)).filter(entry => entry.amount > 0)
}

// A reference can have spaces and punctuation of its own, so the memo isn't split at those. Where
// several fit, as AP-7 and AP-7/B do, the longest is the one that's meant, unless it's the credit's
// own. A reversal is often numbered after its cost, as in REV-AP-7. The credit's own bill comes
// last, so that a journal which quotes its number still comes off the invoice that it names.
fn references_in_memo(credit: Entry, ledger: Ledger, index: Index) -> Set<Text> {
  text = credit.memo.upper_ascii()
  edges = word_edges(text)
  var references = Set<Text>(), read_to = 0, quotes_own_bill = false
  for at, start in edges {
    if start < read_to { continue }

    var found: Text? = none, is_own_bill = false
    for end in edges[at + 1..] {
      if end - start > index.longest { break }
      reference = index.look_up(text[start..end], ledger) else continue
      if reference == credit.reference { continue }
      is_own_bill = reference == credit.bill
      if is_own_bill { continue }
      found = reference
      read_to = end
    }

    if found is some(reference) { references.add(reference) }
    if is_own_bill { quotes_own_bill = true }
  }

  if quotes_own_bill and credit.bill is some(bill) { references.add(bill) }
  references
}

// Where a reference can start or end. That's not inside a word, or a number such as 1042.50 or 7-1.
fn word_edges(text: Str) -> List<Int> {
  var edges = List<Int>(), is_after_word = false
  for (at, char) in unicode.char_indices(text) {
    is_word = unicode.is_word_char(char) or joins_digits(text, at)
    if not (is_after_word and is_word) { edges.push(at) }
    is_after_word = is_word
  }

  edges.push(text.size)
  edges
}

fn joins_digits(text: Str, at: Int) -> Bool {
  0 < at < text.size - 1
    and text[at] is '.' | '-'
    and text[at - 1].is_digit()
    and text[at + 1].is_digit()
}
