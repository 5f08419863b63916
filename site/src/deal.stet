// The deal that's open, and everything that follows from it.
import ./rules/books { Books }
import ./rules/bridge { Bridge }
import ./rules/dossier
import ./rules/evidence { gather }
import ./rules/history
import ./sample/sample

pub var review = sample.sample_review()
pub live ledger = sample.sample_ledger()

// Searching the ledger is the slow part, so it depends on nothing that a decision changes.
pub live terms = @review.terms
live year_end = @terms.year_end
live requests = @review.requests
pub live books = Books(@ledger, @year_end)
pub live periods = history.periods(@books)
live evidence = @requests.map(request => gather(request, @requests, @books))

pub live bridge = Bridge(@terms.reported, @books, @requests, @review.rulings)
pub live dossiers = dossier.compile(@review, @books, @periods, @bridge, @evidence)
