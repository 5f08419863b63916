// Finds the ledger's references in the memos of its credits.
import unicode
import ./ledger { Entry, Ledger }

// Any other reference, such as 1042, can be in a memo by chance.
pub fn is_distinctive(reference: Str) -> Bool {
  reference.chars.any(unicode.is_letter) and reference.chars.any(unicode.is_digit)
}

pub fn longest_reference(ledger: Ledger) -> Int {
  ledger.entries.map((reference, _) => reference.size).max() else 0
}

pub spec fn named_by(credit: Entry, ledger: Ledger) -> [Entry] {
  costs_in(credit.memo, ledger, longest_reference(ledger))
}

// The costs that a memo names, in its order. `longest` is the ledger's `longest_reference`.
// A reference can have spaces and punctuation of its own, so the memo isn't split at those. Where
// several fit, as AP-7 and AP-7/B do, the longest is the one that's meant.
pub fn costs_in(memo: Str, ledger: Ledger, longest: Int) -> List<Entry> {
  claim every cost in result {
    ledger.entries.get(cost.reference) == cost and cost.amount > 0
  }

  text = memo.upper_ascii()
  edges = word_edges(text)
  var costs = List<Entry>(), read_to = 0
  for at, start in edges {
    if start < read_to { continue }

    var found: Entry? = none
    for end in edges[at + 1..] {
      if end - start > longest { break }
      if ledger.entries.get(text[start..end]) is some(entry) {
        found = entry
        read_to = end
      }
    }

    if found is some(entry) and entry.amount > 0 and not costs.has(entry) { costs.push(entry) }
  }

  costs
}

// Where a reference can start or end. That's not inside a word, or a number such as 1042.50 or 7-1.
fn word_edges(text: Str) -> List<Int> {
  var edges = List<Int>(), is_after_word = false
  for (at, char) in unicode.char_indices(text) {
    is_word = unicode.is_word_char(char) or joins_digits(text, at)
    if not (is_after_word and is_word) { edges.push(at) }
    is_after_word = is_word
  }

  edges.push(text.size)
  edges
}

fn joins_digits(text: Str, at: Int) -> Bool {
  0 < at < text.size - 1
    and text[at] is '.' | '-'
    and text[at - 1].is_digit()
    and text[at + 1].is_digit()
}
