// Puts a claim's similar costs into groups, and tells the routine ones from the real evidence.
import time { Date }
import ./books { Books }
import ./evidence { Evidence, Match }
import ./ledger { Entry }
import ./likeness { Heading, Line, Profile }
import ./money { Money }
import ./requests { Request }
import ./years

const routine_months = 6

pub type Mark = plain | unusually_large | routine

pub data GroupId { heading: Heading, mark: Mark }

// The totals include any costs that are set aside.
pub data Group {
  key id: GroupId,
  earliest: Entry,
  references: List<Text>,
  by_year: Map<Int, Money>,
  in_other_years: Money,
}

// How many of its entries count as evidence.
pub fn Group.counted(self, set_aside: Set<Text>) -> Int {
  @references.count(reference => not set_aside.has(reference))
}

// The matches that are in this group.
pub fn Group.select(self, matches: [Match]) -> List<Match> {
  own = Set.of(@references)
  matches.filter(found => own.has(found.entry.reference))
}

// `routine` has the references of the costs in the routine groups.
pub data Grouping { groups: List<Group>, routine: Set<Text> }

// If no group has two entries, a table of them would only repeat the lists.
pub fn Grouping.has_table(self) -> Bool { @groups.any(group => group.references.size >= 2) }

// It isn't told what's been set aside, so that can't change a group or its mark.
pub fn Grouping.new(request: Request, evidence: Evidence, books: Books) -> Grouping {
  similar = evidence.recurrences.map(it => line_of(it.entry, books))
    + evidence.neighbors.map(it => line_of(it.entry, books))
  cited = evidence.cited.filter(entry => entry.amount > 0).map(entry => line_of(entry, books))
  wordings = Set.of(cited.map(line => line.heading.wording))
  profile = Profile(request.title, evidence.cited)

  var groups = List<Group>(), routine = Set<Text>()
  for heading, costs in similar.group_by(line => line.heading) {
    is_like_claim = wordings.has(heading.wording) or profile.is_same_kind(costs[0])
    is_routine = not is_like_claim and is_regular(costs, books)
    largest = costs.filter(it => books.is_priced(it.entry)).map(it => it.entry.amount).max() else 0
    for mark, part in costs.group_by(it => mark_of(it.entry, is_routine, largest)) {
      group = add_up(GroupId { heading, mark }, part, books)
      if mark == :routine { routine.extend(group.references) }
      groups.push(group)
    }
  }

  groups.sort_by(it => (it.id.mark == :routine, -it.in_other_years, it.earliest.date))
  Grouping { groups, routine }
}

fn line_of(entry: Entry, books: Books) -> Line {
  books.line(entry.reference) else panic("the evidence is from these books")
}

fn is_regular(costs: [Line], books: Books) -> Bool {
  end = books.year_end
  var months = Map<Int, Set<Int>>()
  for cost in costs {
    months.get_or_insert(books.year_of(cost.entry), Set()).add(years.month_of(cost.entry.date, end))
  }

  months.any((year, seen) => year == end.year and seen.size >= routine_months)
    and months.any((year, seen) => year != end.year and seen.size >= routine_months)
}

// `largest` is the group's largest cost of the priced year.
fn mark_of(cost: Entry, is_routine: Bool, largest: Money) -> Mark {
  if not is_routine {
    :plain
  } else if cost.amount > largest * 2 {
    :unusually_large
  } else {
    :routine
  }
}

fn add_up(id: GroupId, costs: [Line], books: Books) -> Group {
  earliest = costs.min_by(it => it.entry.date) else panic("no group is empty")
  var by_year = Map<Int, Money>()
  for cost in costs {
    by_year.get_or_insert(books.year_of(cost.entry), 0) += cost.entry.amount
  }

  Group {
    id,
    earliest: earliest.entry,
    references: costs.map(it => it.entry.reference),
    in_other_years: by_year.values().sum() - (by_year.get(books.year_end.year) else 0),
    by_year,
  }
}
