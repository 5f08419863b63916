part of groups

proof fn mark_follows_rule(
  cost: Line,
  similar: [Line],
  largest: Map<Heading, Money>,
  profile: Profile,
  wordings: Set<Text>,
  books: Books,
) {
  spec fellows = similar.filter(it => it.heading == cost.heading)

  require is_largest_if_monthly(largest.get(cost.heading), fellows, books)
  require wordings.has(cost.heading.wording)
    == is_cited_wording(cost.heading.wording, profile.cited)

  claim mark_of(cost, largest, profile, wordings)
    == rightful_mark(cost, similar, profile.title, profile.cited, books)
}

proof fn order_keeps_groups(sorted: [Group], groups: [Group], costs: [Placed]) {
  require is_permutation(sorted, groups) and are_groups_of(groups, costs)

  claim are_groups_of(sorted, costs)
}

// Two costs with one reference are the same line of the ledger, and so have the same group.
proof fn has_one_group(reference: Text, groups: [Group], costs: [Placed]) {
  require are_groups_of(groups, costs)
  require every a in costs {
    every b in costs {
      if a.entry.reference == b.entry.reference { a.id == b.id }
    }
  }

  claim groups.count(it => it.references.has(reference))
    == Int(any cost in costs { cost.entry.reference == reference })

  if costs.first_where(it => it.entry.reference == reference) is some(cost) {
    prove every it in groups { it.references.has(reference) == (it.id == cost.id) }
    at = groups.find_where(it => it.id == cost.id) else return
    proof count_differs_at(groups, at, it => it.references.has(reference), _ => false)
  } else {
    prove every it in groups { not it.references.has(reference) }
  }
}
