// Reads the seller's claims from a CSV file.
import unicode
import ../rules/money { Money, Positive }
import ../rules/requests { Request, have_own_ids }
import ./cells { DecimalMark, read_amount }
import ./sheet { BadRow, Column, Row, Sheet, amount_in }

const title_column = Column {
  names: ["claim", "title", "adjustment", "add-back", "description"],
  is_required: true,
}

const asked_column = Column { names: ["amount", "claimed", "amount claimed"], is_required: true }

const cited_column = Column {
  names: ["entries", "references", "reference", "refs", "ref"],
  is_required: true,
}

const reason_column = Column { names: ["reason", "rationale", "explanation", "notes"] }

pub fn read_requests(text: Str) -> List<Request> {
  claim if succeeds { have_own_ids(result) }

  sheet = Sheet.read(text, [title_column, asked_column, cited_column])
  mark = sheet.decimal_mark([asked_column])

  var requests = List<Request>()
  sheet.read_each(row => {
    invariant every at, it in requests { it.id == at + 1 }

    title = sheet.cell(row, title_column)
    references = split_references(sheet.cell(row, cited_column))
    if references.is_empty() and is_total_of(requests, sheet, row, mark) { return }
    if title.is_empty() { fail BadRow { reason: "has no title for its claim" } }
    asked = Positive.of(amount_in(sheet.cell(row, asked_column), mark))
      else fail BadRow { reason: "claims an amount that isn't above zero" }
    requests.push(Request {
      id: requests.size + 1,
      title,
      reason: sheet.cell(row, reason_column),
      asked,
      references,
    })
  })

  requests
}

// A claim's title can begin like a total, as in "Total loss of van", so then its amount decides.
fn is_total_of(above: [Request], sheet: Sheet, row: Row, mark: DecimalMark) -> Bool {
  title = sheet.cell(row, title_column)
  if title.lower_ascii() is "total" | "totals" { return true }
  label = if title.is_empty() { row.cells.join(" ") } else { title }
  first_word(label).lower_ascii() is "total" | "totals"
    and read_amount(sheet.cell(row, asked_column), mark: mark) is some(amount)
    and amount == above.sum(request => Money(request.asked))
}

fn first_word(text: Str) -> Str {
  (_, rest) = unicode.split_prefix_where(text, char => not unicode.is_word_char(char))
  unicode.split_prefix_where(rest, unicode.is_word_char).0
}

fn split_references(cell: Str) -> Set<Text> {
  parts = cell.split_in(ascii_set(";,|\n")).map(part => unicode.trim(part).upper_ascii())
  Set.of(parts.filter(part => not part.is_empty()))
}
