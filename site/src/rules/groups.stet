// Puts a claim's similar costs into groups, and tells the routine ones from the real evidence.
import ./books { Books }
import ./evidence { Evidence, Match }
import ./ledger { Entry }
import ./likeness { Heading, Line, Profile, has_claims_topic, wording_of }
import ./money { Money }
import ./requests { Request }
import ./weights { Weights }

part proofs/groups

const routine_months = 6

pub type Mark = plain | unusually_large | routine

pub data GroupId { heading: Heading, mark: Mark }

// The totals include any costs that are set aside.
pub data Group {
  key id: GroupId,
  earliest: Entry,
  references: List<Text>,
  by_year: Map<Int, Money>,
  in_other_years: Money,
}

// How many of its entries count as evidence.
pub fn Group.counted(self, set_aside: Set<Text>) -> Int {
  @references.count(reference => not set_aside.has(reference))
}

// The matches that are in this group.
pub fn Group.select(self, matches: [Match]) -> List<Match> {
  own = Set.of(@references)
  matches.filter(found => own.has(found.entry.reference))
}

// `routine` has the references of the costs in the routine groups.
pub data Grouping { groups: List<Group>, routine: Set<Text> }

pub fn Grouping.weights(self, set_aside: Set<Text>) -> Weights {
  claim identical(result.set_aside, set_aside) and identical(result.routine, @routine)

  Weights { set_aside, routine: @routine }
}

// If no group has two entries, a table of them would only repeat the lists.
pub fn Grouping.has_table(self) -> Bool { @groups.any(group => group.references.size >= 2) }

// It isn't told what's been set aside, so that can't change a group or its mark.
pub fn Grouping.new(request: Request, evidence: Evidence, books: Books) -> Grouping {
  // Every similar cost is in exactly one group, and nothing else is in any.
  claim every reference: Text {
    result.groups.count(it => it.references.has(reference))
      == Int(evidence.lists_similar(reference))
  }

  // The costs that are treated as routine are just those of the groups that are marked so.
  claim every reference: Text {
    result.routine.has(reference)
      == any it in result.groups { it.id.mark == :routine and it.references.has(reference) }
  }

  // Each cost is under its own heading, with the mark that the rule gives it.
  spec costs = similar_lines(evidence, books)
  claim result.groups.all_distinct(it => it.id)
  claim every cost in costs {
    any it in result.groups {
      it.references.has(cost.entry.reference)
        and it.id.heading == cost.heading
        and it.id.mark == rightful_mark(cost, costs, request.title, evidence.traced_entries, books)
    }
  }

  placed = place(similar_lines(evidence, books), request.title, evidence.traced_entries, books)
  unsorted = collect(placed, books)
  groups = in_table_order(unsorted)
  proof order_keeps_groups(groups, unsorted, placed)

  prove every reference: Text {
    groups.count(it => it.references.has(reference)) == Int(evidence.lists_similar(reference))
  } by {
    has_one_group(reference, groups, placed)
  }

  Grouping { routine: routine_references(groups), groups }
}

// README.md's rule, for one of the `similar` costs of a claim that has this title and cites these
// entries.
spec fn rightful_mark(
  cost: Line,
  similar: [Line],
  title: Str,
  cited: [Entry],
  books: Books,
) -> Mark {
  opaque

  fellows = similar.filter(it => it.heading == cost.heading)
  is_like_claim =
    is_cited_wording(cost.heading.wording, cited) or has_claims_topic(cost.entry, title, cited)
  if is_like_claim or not is_monthly(fellows, books) { return :plain }
  is_usual = any it in fellows {
    books.is_priced(it.entry) and cost.entry.amount <= it.entry.amount * 2
  }

  if is_usual { :routine } else { :unusually_large }
}

spec fn is_cited_wording(wording: Str, cited: [Entry]) -> Bool {
  opaque
  any it in cited { it.amount > 0 and wording_of(it.memo) == wording }
}

spec fn is_monthly(costs: [Line], books: Books) -> Bool {
  opaque
  months_with(costs, books.year_end.year, books) >= 6 and any it in costs {
    not books.is_priced(it.entry) and months_with(costs, books.year_of(it.entry), books) >= 6
  }
}

spec fn months_with(costs: [Line], year: Int, books: Books) -> Int {
  range_list(0, 12).count(month => any it in costs { books.month_of(it.entry) == (year, month) })
}

// A similar cost, and the group that it belongs in.
data Placed { entry: Entry, id: GroupId }

fn place(similar: [Line], title: Str, cited: [Entry], books: Books) -> List<Placed> {
  claim result.size == similar.size
  claim every at, cost in similar {
    result[at].entry == cost.entry
      and result[at].id == GroupId {
        heading: cost.heading,
        mark: rightful_mark(cost, similar, title, cited, books),
      }
  }

  largest = largest_by_heading(similar, books)
  profile = Profile(title, cited)
  wordings = wordings_of(cited)
  prove every cost in similar {
    mark_of(cost, largest, profile, wordings) == rightful_mark(cost, similar, title, cited, books)
  } by {
    mark_follows_rule(cost, similar, largest, profile, wordings, books)
  }

  similar.map(cost => Placed {
    entry: cost.entry,
    id: GroupId { heading: cost.heading, mark: mark_of(cost, largest, profile, wordings) },
  })
}

fn wordings_of(cited: [Entry]) -> Set<Text> {
  claim every wording: Text { result.has(wording) == is_cited_wording(wording, cited) }

  Set.of(cited.filter(it => it.amount > 0).map(it => wording_of(it.memo)))
}

fn collect(costs: [Placed], books: Books) -> List<Group> {
  claim are_groups_of(result, costs)

  by_id = costs.group_by(cost => cost.id)
  groups = by_id.map((id, members) => add_up(id, members, books))
  prove every it in groups {
    it.references == costs.filter(cost => cost.id == it.id).map(cost => cost.entry.reference)
  }

  prove every it in groups { has_just_its_own(it, costs) }

  groups
}

fn in_table_order(groups: [Group]) -> List<Group> {
  claim is_permutation(result, groups)

  groups.sorted_by(it => (it.id.mark == :routine, -it.in_other_years, it.earliest.date))
}

fn routine_references(groups: [Group]) -> Set<Text> {
  claim every reference: Text {
    result.has(reference)
      == any it in groups { it.id.mark == :routine and it.references.has(reference) }
  }

  var routine = Set<Text>()
  for group in groups {
    if group.id.mark == :routine { routine.extend(group.references) }
  }

  routine
}

fn similar_lines(evidence: Evidence, books: Books) -> List<Line> {
  claim every it in result {
    books.line(it.entry.reference) is some(line) and identical(line, it)
  }

  claim every reference: Text {
    evidence.lists_similar(reference) == any it in result { it.entry.reference == reference }
  }

  evidence.recurrences.map(it => line_of(it.entry, books))
    + evidence.neighbors.map(it => line_of(it.entry, books))
}

fn line_of(entry: Entry, books: Books) -> Line {
  claim result.entry.reference == entry.reference
  claim books.line(entry.reference) is some(line) and identical(line, result)

  books.line(entry.reference) else panic("the evidence is from these books")
}

// The largest cost of the priced year, for each heading whose costs come often enough to be
// routine.
fn largest_by_heading(similar: [Line], books: Books) -> Map<Heading, Money> {
  claim every cost in similar {
    is_largest_if_monthly(
      result.get(cost.heading),
      similar.filter(it => it.heading == cost.heading),
      books,
    )
  }

  var largest = Map<Heading, Money>()
  by_heading = similar.group_by(line => line.heading)
  for heading, costs in by_heading {
    invariant every key, fellows in by_heading {
      if _rest.has(key) {
        not largest.has(key)
      } else {
        is_largest_if_monthly(largest.get(key), fellows, books)
      }
    }

    if largest_if_regular(costs, books) is some(amount) { largest[heading] = amount }
  }

  largest
}

fn largest_if_regular(costs: [Line], books: Books) -> Money? {
  claim is_largest_if_monthly(result, costs, books)

  if not is_regular(costs, books) { return none }
  largest = costs.filter(it => books.is_priced(it.entry)).max_by(it => it.entry.amount)
    else panic("a regular group has costs in the priced year")
  largest.entry.amount
}

fn is_regular(costs: [Line], books: Books) -> Bool {
  claim result == is_monthly(costs, books)

  months = Set.of(costs.map(it => books.month_of(it.entry)))
  prove every year: Int {
    count_months(year, months) == months_with(costs, year, books)
  }

  is_busy(books.year_end.year, months)
    and months.any(((year, _)) => year != books.year_end.year and is_busy(year, months))
}

fn is_busy(year: Int, months: Set<(Int, Int)>) -> Bool {
  claim result == (count_months(year, months) >= 6)

  var count = 0
  for month in 0..12 {
    if months.has((year, month)) { count += 1 }
  }

  count >= routine_months
}

// `wordings` are those of the costs that the claim cites.
fn mark_of(
  cost: Line,
  largest: Map<Heading, Money>,
  profile: Profile,
  wordings: Set<Text>,
) -> Mark {
  usual = largest.get(cost.heading) else return :plain
  if wordings.has(cost.heading.wording) or profile.is_same_kind(cost) { return :plain }
  if cost.entry.amount > usual * 2 { :unusually_large } else { :routine }
}

fn add_up(id: GroupId, costs: [Placed], books: Books) -> Group {
  claim result.id == id and result.references == costs.map(it => it.entry.reference)

  earliest = costs.min_by(it => it.entry.date) else panic("no group is empty")
  var by_year = Map<Int, Money>()
  for cost in costs {
    by_year.get_or_insert(books.year_of(cost.entry), 0) += cost.entry.amount
  }

  Group {
    id,
    earliest: earliest.entry,
    references: costs.map(it => it.entry.reference),
    in_other_years: by_year.values().sum() - (by_year.get(books.year_end.year) else 0),
    by_year,
  }
}
