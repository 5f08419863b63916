// Costs that a journal has moved to another account, which the ledger then has under two
// references.
import ./books { Books }
import ./ledger { Entry }
import ./likeness { is_same_name }

// README.md's rule for a move.
pub spec fn is_move(credit: Entry, cost: Entry, books: Books) -> Bool {
  are_opposite(credit, cost, books)
    and cost.date == credit.date
    and not is_same_name(cost.account, credit.account)
}

pub spec fn is_original(credit: Entry, cost: Entry, books: Books) -> Bool {
  are_opposite(credit, cost, books)
    and cost.date <= credit.date
    and is_same_name(cost.account, credit.account)
}

spec fn are_opposite(credit: Entry, cost: Entry, books: Books) -> Bool {
  books.is_priced(credit)
    and books.is_priced(cost)
    and cost.amount > 0
    and credit.amount == -cost.amount
}
