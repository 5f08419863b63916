// The deal that's open, and everything that follows from it. It's saved in the browser as it
// changes.
import json { Json }
import storage
import extra/undo
import ./rules/allowance
import ./rules/books { Books }
import ./rules/bridge { Bridge }
import ./rules/dossier
import ./rules/evidence { gather }
import ./rules/history
import ./rules/money { Money }
import ./rules/review { Review }
import ./sample/sample

data Saved { review: Review }
Saved is Json

live store =
  storage.slot("deal", Saved { review: sample.sample_review() }, on.outside_change: forget_steps())

pub live review = @store.value.review
pub live ledger = sample.sample_ledger()

// Searching the ledger is the slow part, so it depends on nothing that a decision changes.
pub live terms = @review.terms
live year_end = @terms.year_end
pub live requests = @review.requests
pub live books = Books(@ledger, @year_end)
pub live periods = history.periods(@books)
live evidence = @requests.map(request => gather(request, @requests, @books))

pub live bridge = Bridge(@terms.reported, @books, @requests, @review.rulings)
pub live dossiers = dossier.compile(@review, @books, @periods, @bridge, @evidence)

var steps = undo.History<Review>.new(max_steps: 200)

// The claim whose note was the last thing to change. Typing a note is one step to undo.
var last_noted: Int? = none

pub live can_undo = @steps.can_undo()
pub live can_redo = @steps.can_redo()

pub fn undo_step() {
  var review_now = copy @review
  if @steps.undo(edit review_now) { save(review_now) }
}

pub fn redo_step() {
  var review_now = copy @review
  if @steps.redo(edit review_now) { save(review_now) }
}

fn forget_steps() {
  @steps.clear()
  @last_noted = none
}

fn save(next: Review) {
  @last_noted = none
  @store.change(saved => saved.review = copy next)
}

fn change(make_change: fn(edit Review)) {
  var next = copy @review
  make_change(edit next)
  if next == @review { return }
  @steps.record(@review)
  save(next)
}

// Does nothing if the books can't bear the amount.
pub fn allow(id: Int, amount: Money) {
  request = @requests.first_where(it => it.id == id) else return
  ruling = allowance.spread(amount, request, @books, @bridge.outcomes_except(id)) else return
  change(it => it.rulings[id] = copy ruling)
}

pub fn reopen(id: Int) { change(it => it.rulings.swap_remove(id)) }

pub fn count_as_evidence(id: Int, references: [Text], is_counted: Bool) {
  change(it => it.count_as_evidence(id, references, is_counted))
}

pub fn write_note(id: Int, note: Str) {
  if @last_noted != id { @steps.record(@review) }
  @store.change(saved => saved.review.notes[id] = note)
  @last_noted = id
}
