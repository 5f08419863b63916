// A whole deal in one file, to keep or to hand to a colleague.
import json { Json }
import ../rules/ledger { Ledger }
import ../rules/requests { have_own_ids }
import ../rules/review { Review }

pub data Backup { review: Review, ledger: Ledger }
pub Backup is Json { is_saved = true }

pub fn write(backup: Backup) -> Text { json.encode(backup) }

// The rulings needn't be checked here, since only those that fit the books will count.
pub fn read(text: Str) -> Backup? {
  claim if result is some(it) { have_own_ids(it.review.requests) }

  backup = try json.try_decode<Backup>(text)
  ids = Set.of(backup.review.requests.map(request => request.id))
  if ids.size < backup.review.requests.size or backup.ledger.entries.is_empty() { return none }
  backup
}
