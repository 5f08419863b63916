part of groups

spec fn are_groups_of(groups: [Group], costs: [Placed]) -> Bool {
  groups.all_distinct(it => it.id)
    and (every cost in costs {
      any it in groups { it.id == cost.id }
    })
    and every it in groups { has_just_its_own(it, costs) }
}

spec fn has_just_its_own(group: Group, costs: [Placed]) -> Bool {
  opaque
  every reference: Text {
    group.references.has(reference)
      == any cost in costs { cost.id == group.id and cost.entry.reference == reference }
  }
}

spec fn is_largest_if_monthly(largest: Money?, costs: [Line], books: Books) -> Bool {
  opaque
  if largest is some(amount) {
    is_monthly(costs, books)
      and (any it in costs { books.is_priced(it.entry) and it.entry.amount == amount })
      and every it in costs {
        if books.is_priced(it.entry) { it.entry.amount <= amount }
      }
  } else {
    not is_monthly(costs, books)
  }
}

spec fn count_months(year: Int, months: Set<(Int, Int)>) -> Int {
  range_list(0, 12).count(month => months.has((year, month)))
}

proof fn mark_follows_rule(
  cost: Line,
  similar: [Line],
  largest: Map<Heading, Money>,
  profile: Profile,
  wordings: Set<Text>,
  books: Books,
) {
  spec fellows = similar.filter(it => it.heading == cost.heading)

  require is_largest_if_monthly(largest.get(cost.heading), fellows, books)
  require wordings.has(cost.heading.wording)
    == is_cited_wording(cost.heading.wording, profile.cited)

  claim mark_of(cost, largest, profile, wordings)
    == rightful_mark(cost, similar, profile.title, profile.cited, books)
}

proof fn order_keeps_groups(sorted: [Group], groups: [Group], costs: [Placed]) {
  require is_permutation(sorted, groups) and are_groups_of(groups, costs)

  claim are_groups_of(sorted, costs)
}

// Two costs with one reference are the same line of the ledger, and so have the same group.
proof fn has_one_group(reference: Text, groups: [Group], costs: [Placed]) {
  require are_groups_of(groups, costs)
  require every a in costs {
    every b in costs {
      if a.entry.reference == b.entry.reference { a.id == b.id }
    }
  }

  claim groups.count(it => it.references.has(reference))
    == Int(any cost in costs { cost.entry.reference == reference })

  if costs.first_where(it => it.entry.reference == reference) is some(cost) {
    prove every it in groups { it.references.has(reference) == (it.id == cost.id) }
  }
}
