// The deal that's open, and everything that follows from it. It's saved in the browser as it
// changes.
import json { Json }
import page
import storage
import extra/undo
import ./rules/books { Books }
import ./rules/dossier { assess }
import ./rules/inquiry { Inquiry, Search }
import ./rules/ledger { Ledger }
import ./rules/money { Money }
import ./rules/requests { Request, are_ids_distinct, have_own_ids, itemize }
import ./rules/review { Review, Terms }
import ./sample/sample

// A ledger can be large, so it's saved once, under a key of its own. The sample's has no key.
data Saved { review: Review, ledger_key: Text? = none }
Saved is Json

fn read_saved(text: Str) -> Saved? {
  claim if result is some(it) { have_own_ids(it.review.requests) }

  saved = try json.try_decode<Saved>(text)
  if are_ids_distinct(saved.review.requests) { saved } else { none }
}

live store = storage.slot(
  "deal",
  Saved { review: sample.sample_review() },
  from_text: read_saved,
  on.outside_change: hear_other_tab(),
)

live ledgers = storage.records<Ledger>("ledgers")

// Each ledger that's loaded gets a new key, so this also tells one deal from the next.
pub live ledger_key = @store.value.ledger_key

pub live review = @store.value.review

pub live ledger = if @ledger_key is some(key) {
  @ledgers.all.get(key) else Ledger()
} else {
  sample.sample_ledger()
}

pub live is_sample = @ledger_key is none
pub live is_unreadable = @store.is_unreadable
pub live is_loading = @ledgers.is_loading
pub live has_ledger = not @ledger.entries.is_empty()
pub live has_work = not @is_sample or @review != sample.sample_review()

// Each part of the review is a value of its own, so that a change redoes only the work that depends
// on it. In particular, a decision doesn't search the ledger again.
pub live terms = @review.terms
pub live requests = @review.requests
pub live notes = @review.notes
live year_end = @terms.year_end
live reported = @terms.reported
live rulings = @review.rulings
live sent_back = @review.sent_back
live set_aside = @review.set_aside

pub live books = Frozen.of(Books(@ledger, @year_end))
pub live itemized_requests = itemize(@requests, @books.bills)
live search = Search(@books, @itemized_requests)
live inquiry = Inquiry(@search, @set_aside)
live assessment = assess(@inquiry, @reported, @rulings, @sent_back)
pub live bridge = @assessment.bridge
pub live dossiers = @assessment.dossiers

var steps = undo.History<Review>.new(max_steps: 200)

// The claim whose note was the last thing to change. Typing a note is one step to undo.
var last_noted: Int? = none

// How many times another tab's change has reached this one.
pub var changes_heard = 0

pub live can_undo = @steps.can_undo()
pub live can_redo = @steps.can_redo()

// A tab that's been asleep may not have heard of another's work yet, so this comes before anything
// is saved.
pub fn read_again() { @store.read_again() }

// Reads the deal again, and returns false if the one that this tab was showing has been replaced.
fn catch_up() -> Bool {
  shown = copy @ledger_key
  read_again()
  @ledger_key == shown
}

pub fn undo_step() {
  if not catch_up() { return }
  var review_now = copy @review
  if @steps.undo(edit review_now) { save(review_now) }
}

pub fn redo_step() {
  if not catch_up() { return }
  var review_now = copy @review
  if @steps.redo(edit review_now) { save(review_now) }
}

fn hear_other_tab() {
  @changes_heard += 1
  forget_steps()
}

fn forget_steps() {
  @steps.clear()
  @last_noted = none
}

fn save(next: Review) {
  @last_noted = none
  @store.change(saved => saved.review = copy next)
}

fn change(make_change: fn(edit Review)) {
  if not catch_up() { return }
  var next = copy @review
  make_change(edit next)
  if next == @review { return }
  @steps.record(@review)
  save(next)
}

pub fn allow(id: Int, amount: Money) { change(it => it.allow(id, amount, @books.value)) }

pub fn reopen(id: Int) { change(it => it.reopen(id, @books.value)) }

pub fn put_request(request: Request) { change(it => it.put(request)) }

pub fn remove_request(id: Int) { change(it => it.remove(id)) }

pub fn count_as_evidence(id: Int, references: [Text], is_counted: Bool) {
  change(it => it.count_as_evidence(id, references, is_counted))
}

pub fn write_note(id: Int, note: Str) {
  if not catch_up() { return }
  if @last_noted != id { @steps.record(@review) }
  @store.change(saved => saved.review.notes[id] = note)
  @last_noted = id
}

// With no ledger, it's the sample's.
pub fn start(next: Review, next_ledger: Ledger?) {
  @store.set(Saved { review: next, ledger_key: keep_only(next_ledger) })
  forget_steps()
}

pub fn change_terms(next: Terms, next_ledger: Ledger?) {
  if not catch_up() { return }
  change(it => it.terms = copy next)
  if next_ledger is not none { start(@review, next_ledger) }
}

// Saves a ledger in place of any other, and returns its key.
fn keep_only(next: Ledger?) -> Text? {
  for key in @ledgers.all.keys() { @ledgers.remove(key) }
  new_key = Text(page.uuid())
  @ledgers.set(new_key, try next)
  new_key
}
