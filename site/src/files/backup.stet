// A whole deal in one file, to keep or to hand to a colleague.
import json { Json }
import ../rules/ledger { Ledger }
import ../rules/requests { are_ids_distinct, have_own_ids }
import ../rules/review { Review }

pub data Backup { review: Review, ledger: Ledger }
pub Backup is Json { is_saved = true }

pub fn write(backup: Backup) -> Text { json.encode(backup) }

// The rulings needn't be checked here, since only those that fit the books will count.
pub fn read(text: Str) -> Backup? {
  claim if result is some(it) { have_own_ids(it.review.requests) }

  backup = try json.try_decode<Backup>(text)
  if not are_ids_distinct(backup.review.requests) or backup.ledger.entries.is_empty() {
    return none
  }

  backup
}
